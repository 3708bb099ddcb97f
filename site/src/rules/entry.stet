// What a bill of materials says of one box.
import json { Json }
import ./names { TwinKey, twin_key_of }

// `offers` are spelled as in the file, whatever the policy calls them.
pub data Entry is Json {
  name: Text,
  version: Text = "",
  holder: Text = "",
  offers: List<Text> = [],
}

pub fn Entry.heading(self) -> Text { "{@name.trim()} {@version.trim()}".trim() }

// This is the `twin_key` of a box with the entry's name and version.
pub fn Entry.key(self) -> TwinKey { twin_key_of(@heading()) }
