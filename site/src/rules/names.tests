test "capitals and spaces at either end count for neither rule" {
  other = each("PANELRY ui", " Panelry UI\u{A0}")
  expect is_same_name("Panelry UI", other) and twin_key_of("Panelry UI") == twin_key_of(other)
}

test "only twins ignore the kind and number of the spaces inside a name" {
  other = each("Panelry  UI", "Panelry\u{A0}UI")
  expect not is_same_name("Panelry UI", other) and twin_key_of("Panelry UI") == twin_key_of(other)
}
