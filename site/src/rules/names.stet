// When two names are the same. There are two rules, and they're meant to differ. A stray space
// inside a name mustn't get a component past the check for twins, but everywhere else it makes a
// new name.
import unicode

// This is the rule for licenses, duties, waivers, Find and a file's product. Capitals don't count,
// nor spaces at either end, but those inside a name do. Saved waivers hold these keys, so a change
// here changes what they cover.
pub fn name_key_of(name: Str) -> Text { unicode.name_key(name) }

pub fn is_same_name(a: Str, b: Str) -> Bool { name_key_of(a) == name_key_of(b) }

// Boxes or entries with the same key are twins. It's made from a name and a version.
pub type TwinKey = distinct Text

// This is the rule for twins. Capitals don't count, any run
// of spaces is one plain space, and those at either end are none. `unicode.words` would split at
// U+FEFF too, which has no width.
pub fn twin_key_of(heading: Str) -> TwinKey {
  folded = unicode.name_key(heading)
  words = unicode.split_where(folded, char => char.is_space()).filter(word => not word.is_empty())
  TwinKey(words.join(" "))
}

// All the versions of a component have the same key. It's made from the name alone, by the rule for
// twins.
pub type UpgradeKey = distinct Text

pub fn upgrade_key_of(name: Str) -> UpgradeKey { UpgradeKey(Text(twin_key_of(name))) }
