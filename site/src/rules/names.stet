import unicode

// Two headings with the same key are twins. Capitals don't count, any run of spaces is one plain
// space, and those at either end are none. `unicode.words` would split at U+FEFF too, which has no
// width.
pub fn twin_key_of(heading: Str) -> Text {
  folded = unicode.name_key(heading)
  unicode.split_where(folded, char => char.is_space()).filter(word => not word.is_empty()).join(" ")
}
