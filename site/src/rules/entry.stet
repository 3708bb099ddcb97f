// What a bill of materials says of one box, and the record of that which the box keeps.
import json { Json }
import ./names { TwinKey, twin_key_of }
import ./wires { ComponentId }

// `offers` are spelled as in the file, whatever the policy calls them.
pub data Entry is Json {
  name: Text,
  version: Text = "",
  holder: Text = "",
  offers: List<Text> = [],
}

pub fn Entry.heading(self) -> Text { "{@name.trim()} {@version.trim()}".trim() }

// This is the `twin_key` of a box with the entry's name and version.
pub fn Entry.key(self) -> TwinKey { twin_key_of(@heading()) }

// The product whose import brought a box, and what its last file said. Wherever the box says
// something else, the reviewer has corrected it.
pub data Imported is Json { product: ComponentId, entry: Entry }
