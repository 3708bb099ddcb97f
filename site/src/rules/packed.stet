// Keeps a report in little room. Its notices repeat a license's wording for every component, and
// this has each passage once, with the order that they come in.
import json { Json }

pub type Packed { passages: List<Text>, order: List<Int> }
  claim every at in @order { 0 <= at < @passages.size }

pub Packed is Json

pub spec fn Packed.spelled(self) -> [u8] { @order.map(at => @passages[at]).join("\n") }

pub fn Packed.text(self) -> Text {
  claim result == @spelled()

  @order.map(at => @passages[at][..]).join("\n")
}

pub fn Packed.of(text: Str) -> Packed {
  // Any text comes back exactly, so two reports that differ are never taken for the same.
  claim result.spelled() == text

  all = passages_of(text)
  var places = Map<Text, Int>(), passages = List<Text>(), order = List<Int>()
  for i, passage in all {
    invariant every known, at in places { 0 <= at < passages.size and passages[at] == known }
    invariant order.size == i and every j in 0..i {
      0 <= order[j] < passages.size and passages[order[j]] == all[j]
    }

    if not places.has(passage) {
      places[passage] = passages.size
      passages.push(passage)
    }

    order.push(places[passage])
  }

  Packed { passages, order }
}

fn passages_of(text: Str) -> List<Text> {
  claim result.join("\n") == text

  lines = text.split('\n').list()
  var passages = List<Text>(), start = 0
  for at in 1..lines.size {
    invariant 0 <= start < at and passages.is_empty() == (start == 0)
    invariant passages.join("\n") == lines[..start].join("\n")

    if starts_passage(lines[at], lines[start]) {
      proof joins_in_two(lines[..at], start)
      passages.push(lines[start..at].join("\n"))
      start = at
    }
  }

  proof joins_in_two(lines, start)
  passages.push(lines[start..].join("\n"))
  passages
}

// A paragraph starts at the margin, and an entry's license and wording are a passage of their own.
// `opening` is the first line of the passage so far. Only the size depends on this.
fn starts_passage(line: Str, opening: Str) -> Bool {
  license = "  License: "
  not line.starts_with(" ") or (line.starts_with(license) and not opening.starts_with(license))
}

proof fn joins_in_two(lines: [[u8]], at: Int) {
  require 0 <= at < lines.size
  claim if at > 0 {
    lines.join("\n") == lines[..at].join("\n") + "\n" + lines[at..].join("\n")
  }

  if at < lines.size - 1 { joins_in_two(lines[..lines.size - 1], at) }
}
