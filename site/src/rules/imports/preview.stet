// Says what an import would do. It compares the diagram with the one that the import makes, so it
// can't promise one thing while the import does another.
import ../diagram { Component, Diagram }
import ../entry { Entry }
import ../report { describe_path }
import ../wires { ComponentId, Wire }
import ../workspace { Workspace }
import ./bill { Bill, Refusal }
import ./importing { Outcome, import_bill }
import ./licenses { license_keys }

// These are in the order that they're shown, with what needs a look first and the long lists last.
pub table Topic | label: Str                       | is_change: Bool           | is_warning: Bool {
  lost          | "Corrections that you'd lose"    | true                      | true
  differing     | "Skipped, with licenses that differ from your box's" | false | true
  lacking       | "Licenses that the policy lacks" | false                     | true
  product       | "Product"                        | true                      | false
  upgraded      | "Upgraded"                       | true                      | false
  relicensed    | "Relicensed"                     | true                      | false
  reworded      | "New name or copyright"          | true                      | false
  removed       | "Removed"                        | true                      | false
  handed_over   | "Kept as your own"               | true                      | false
  skipped       | "Skipped"                        | false                     | false
  added         | "Added"                          | true                      | false
  wires_changed | "Wires changed"                  | true                      | false
  wires_removed | "Wires removed"                  | true                      | false
  wires_added   | "Wires added"                    | true                      | false
}

// `title` is the product's name and its new version.
pub type Preview { pub readonly title: Text, lines: Map<Topic, List<Text>> = Map() }

pub fn Preview.topics(self) -> List<Topic> { Topic.all.filter(topic => @lines.has(topic)) }

pub fn Preview.lines_on(self, topic: Topic) -> List<Text> { @lines.get(topic) else [] }

pub fn Preview.changes_nothing(self) -> Bool { not @topics().any(topic => topic.is_change) }

fn Preview.note(edit self, topic: Topic, line: Str) { @lines.get_or_insert(topic, []).push(line) }

pub fn preview_of(before: Workspace, bill: Bill) -> Preview fails Refusal {
  var after = copy before
  outcome = import_bill(edit after, bill)
  var preview = Preview { title: after.diagram.components[outcome.product].heading() }
  preview.compare_boxes(before.diagram, after.diagram, outcome.product)
  preview.compare_wires(before.diagram, after.diagram)
  preview.note_skipped(bill, outcome, after.diagram)
  preview.note_lacking(outcome, after)
  preview
}

fn Preview.compare_boxes(edit self, before: Diagram, after: Diagram, product: ComponentId) {
  for id, box in after.components {
    if before.components.has(id) { continue }
    what = if id == product {
      "as a new product"
    } else {
      "under {licenses_text(box.offers.keys())}"
    }

    @note(:added, "{box.heading()}, {what}")
  }

  if before.components.get(product) is some(was) {
    version = after.components[product].version
    if version != was.version {
      @note(:product, "{was.title()}: version {shown(was.version)} → {shown(version)}")
    }
  }

  for id, was in before.components {
    if was.imported is some(last) and last.product == product and id != product {
      @compare_box(was, last.entry, after.components.get(id))
    }
  }
}

// `last` is what the last file said of the box.
fn Preview.compare_box(edit self, was: Component, last: Entry, after: read Component?) {
  @note_lost(was, last, after)
  box = after else return @note(:removed, was.heading())
  entry =
    box.imported?.entry else return @note(:handed_over, "{box.heading()}, which you've put to use")

  if entry.key() != last.key() {
    @note(:upgraded, "{box.title()} {shown(last.version)} → {shown(entry.version)}")
  } else if (box.name, box.version) != (was.name, was.version) {
    @note(:reworded, "{was.heading()} → {box.heading()}")
  }

  if box.holder != was.holder {
    @note(:reworded, "{box.heading()}: copyright {shown(was.holder)} → {shown(box.holder)}")
  }

  (had, has) = (was.offers.keys(), box.offers.keys())
  if has != had and license_keys(entry.offers) != license_keys(last.offers) {
    @note(:relicensed, "{box.heading()}: {licenses_text(had)} → {licenses_text(has)}")
  }
}

// A correction is lost when its box goes, or comes to say something else.
fn Preview.note_lost(edit self, was: Component, last: Entry, after: read Component?) {
  var lost = List<Text>()
  if was.name != last.name and after?.name != was.name { lost.push("name, {shown(was.name)}") }
  if was.version != last.version and after?.version != was.version {
    lost.push("version, {shown(was.version)}")
  }

  if was.holder != last.holder and after?.holder != was.holder {
    lost.push("copyright, {shown(was.holder)}")
  }

  mine = license_keys(was.offers.keys())
  if mine != license_keys(last.offers) and after.map(it => license_keys(it.offers.keys())) != mine {
    lost.push("license, {shown(was.offers.keys().join(" or "))}")
  }

  if was.origin != :third_party and after is none { lost.push("mark, {was.origin.label}") }
  for correction in lost { @note(:lost, "{was.heading()}: your {correction}") }
}

fn Preview.compare_wires(edit self, before: Diagram, after: Diagram) {
  var fresh = Map.of(after.wires, wire => ((wire.from, wire.to), wire))
  for was in before.wires {
    kind = fresh.swap_remove((was.from, was.to))?.kind
    if kind == was.kind { continue }
    words = describe_path([was], before)
    match kind {
      some(now) => @note(:wires_changed, "{words} → {now.label}")
      none => @note(:wires_removed, words)
    }

    if was.imported_as != was.kind { @note(:lost, "{words}: your kind of wire, {was.kind.label}") }
  }

  for wire in after.wires {
    if fresh.has((wire.from, wire.to)) { @note(:wires_added, describe_path([wire], after)) }
  }
}

fn Preview.note_skipped(edit self, bill: Bill, outcome: Outcome, diagram: Diagram) {
  for key, id in outcome.skipped {
    (entry, mine) = (bill.parts[key].entry, diagram.components[id].offers.keys())
    why = if id == outcome.product { "is the product itself" } else { "you've already drawn" }
    @note(:skipped, "{entry.heading()}, which {why}")
    if Set.of(license_keys(entry.offers)) != Set.of(license_keys(mine)) {
      @note(
        :differing,
        "{entry.heading()}: the file has {licenses_text(entry.offers)}, and your box keeps {licenses_text(mine)}",
      )
    }
  }
}

fn Preview.note_lacking(edit self, outcome: Outcome, work: Workspace) {
  var offering = Map<Text, List<Text>>()
  for _, id in outcome.boxes {
    box = work.diagram.components[id]
    for name in box.offers {
      if not work.policy.licenses.has(name) { offering.get_or_insert(name, []).push(box.heading()) }
    }
  }

  for name, boxes in offering { @note(:lacking, "“{name}”, for {summary_of(boxes)}") }
}

const most_named = 3

fn summary_of(boxes: [Text]) -> Text {
  count = boxes.size.with_noun("component", "components")
  if boxes.size <= most_named { return "{count}: {boxes.join(", ")}" }
  "{count}, including {boxes[..most_named].join(", ")}"
}

fn licenses_text(offers: [Text]) -> Text {
  if offers.is_empty() { "no license" } else { offers.join(" or ") }
}

fn shown(text: Str) -> Text {
  if text.is_blank() { "(none)" } else { text }
}
