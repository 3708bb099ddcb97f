test "any text comes back as it was" (pieces: List<(Text, Int)>) {
  breaks: List<Text> = ["", "\n", "\n\n", "\n  ", "\r\n", "\n  License: "]
  once = pieces.map(((piece, gap)) => piece + breaks[gap.floor_mod(6)]).join("")
  text = once.repeat(each(1, 3))
  expect json.decode<Packed>(json.encode(Packed.of(text))).text() == text
}

expect json.try_decode<Packed>(`{"passages":["a"],"order":[0,1]}`) is none
