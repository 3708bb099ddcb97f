// When two names are the same. There are two rules, and they're meant to differ. A stray space
// inside a name mustn't get a component past the check for twins, but everywhere else it makes a
// new name.
import unicode

// This is the rule for licenses, duties, waivers, Find and a file's product. Capitals don't count,
// nor spaces at either end, but those inside a name do. Saved waivers hold these keys, so a change
// here changes what they cover.
pub fn name_key_of(name: Str) -> Text { unicode.name_key(name) }

pub fn is_same_name(a: Str, b: Str) -> Bool { name_key_of(a) == name_key_of(b) }

// This is the rule for twins, among boxes and among a file's entries. Capitals don't count, any run
// of spaces is one plain space, and those at either end are none. `unicode.words` would split at
// U+FEFF too, which has no width.
pub fn twin_key_of(heading: Str) -> Text {
  folded = unicode.name_key(heading)
  unicode.split_where(folded, char => char.is_space()).filter(word => not word.is_empty()).join(" ")
}
