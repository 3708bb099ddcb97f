import json
import ./approval { Status, approve, verdict_on }
import ./helpers { add_wired, headings_in, lone_app, third_party }
import ./imports/releases { file_of, take_in }

// Every character that Unicode calls white space.
const spaces: List<Text> = "\t\n\u{B}\u{C}\r \u{85}\u{A0}\u{1680}\u{2000}\u{2001}\u{2002}\u{2003}\u{2004}\u{2005}\u{2006}\u{2007}\u{2008}\u{2009}\u{200A}\u{2028}\u{2029}\u{202F}\u{205F}\u{3000}".chars.list()
  .map(it => "{it}")

type Space = Int where 0 <= it < 25
type Gap = [Space?; 2]

// The name "ab" and the version "12", with a gap before, inside and after each.
data Spelling { name: [Gap; 3], version: [Gap; 3] }

fn spaced(first: Str, second: Str, gaps: [Gap]) -> Text {
  runs = gaps.map(gap => gap.filter_map(at => spaces[try at]).join(""))
  "{runs[0]}{first}{runs[1]}{second}{runs[2]}"
}

fn Spelling.texts(self) -> (Text, Text) { (spaced("a", "b", @name), spaced("1", "2", @version)) }

// All that tells two spellings apart is whether the name and the version are each in two words.
fn Spelling.shape(self) -> (Bool, Bool) { (@name[1] != [none, none], @version[1] != [none, none]) }

fn entry(name: Str, version: Str) -> Text {
  "\{\"name\": {json.quote(name)}, \"version\": {json.quote(version)}}"
}

test "the form, the review and imports all take any run of spaces for one plain space" (
  first: Spelling,
  second: Spelling,
) {
  is_same = first.shape() == second.shape()
  (a, b) = (first.texts(), second.texts())
  var one_drawn = lone_app()
  add_wired(edit one_drawn, third_party(a.0, version: a.1), :linked, "App")

  var drawn = copy one_drawn
  id = add_wired(edit drawn, third_party(b.0, version: b.1), :linked, "App")
  expect drawn.diagram.is_drawn_twice(id) == is_same
  expect approve(edit drawn, 1, Moment.epoch()) == not is_same
  expect headings_in(drawn, 1).has("{b.0.trim()} {b.1.trim()}")

  // The entry is skipped for my box, and merged with another entry.
  take_in(edit one_drawn, file_of("App", "", [entry(b.0, b.1)]))
  var listed = lone_app()
  take_in(edit listed, file_of("App", "", [entry(a.0, a.1), entry(b.0, b.1)]))
  for work in [one_drawn, listed] {
    expect work.diagram.components.size == if is_same { 2 } else { 3 }
  }
}

test "a zero-width character or a look-alike letter makes a different name" {
  var work = lone_app()
  for name in ["a b", each("a\u{200B} b", "a\u{FEFF}b", "a b\u{2060}", "\u{430} b")] {
    add_wired(edit work, third_party(name, version: "1"), :linked, "App")
  }

  expect verdict_on(work, 1).status == :ready
}

test "an imported file's entries that differ only in their spaces make one box" {
  var work = lone_app()
  take_in(edit work, file_of("App", "", [entry("a b", "1"), entry("a  b", "1")]))
  expect work.diagram.components.size == 2
}

test "a box is upgraded whatever its name's spaces, even in work from before they were ignored" {
  var work = lone_app()
  take_in(edit work, file_of("App", "", [entry("a\u{A0}b", "1")]))
  if each(false, true) {
    work.diagram.revise(1, it => it.last_listed = Map.of_pairs([("a\u{A0}b 1", "a\u{A0}b")]))
  }

  name = each("a\u{A0}b", "a  b")
  take_in(edit work, file_of("App", "", [entry(name, "2")]))
  expect work.diagram.components.keys() == [1, 2] and headings_in(work, 1)[1] == "{name} 2"
}
