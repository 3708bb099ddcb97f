// Compares histories of waivers and edits with a plain model of README.md's rules for waivers.
import json
import ./approval { verdict_on }
import ./diagram { Component, Decisions, Diagram }
import ./policy { Clash, Conflict }
import ./report { notices_text, report_text }
import ./review { review_of }
import ./sample { keep_secret, publish_source, sample }
import ./waiving { take_back, waive }
import ./wires { Kind, Wire }
import ./workspace { Workspace }

table Spelling | text: Str | same_as: Str {
  lower        | "a"       | "a"
  upper        | "A"       | "a"
  other        | "b"       | "b"
  blank        | ""        | ""
}

// Under the sample's policy, only Longreach's Publish source crosses a network.
table Offer  | text: Str {
  commonwell | "Commonwell"
  longreach  | "Longreach"
  strongbox  | "Strongbox"
}

type Product = Int where 1 <= it <= 2
type Slot = Int where 0 <= it <= 2

// Each part is wired straight into both products, which both refuse Publish source.
data Part { name: Spelling, version: Spelling, offer: Offer, kind: Kind }

type Step =
  | put(Slot, Part)
  | rename(Slot, Spelling)
  | upgrade(Slot, Spelling)
  | rewire(Slot, Kind)
  | give(Product, is_clash: Bool)
  | withdraw(Product, is_clash: Bool)

type Label = (Text, Text, Offer)

data Model { parts: [Part; 3], waivers: Map<(Int, Bool), (Text, List<Label>)> = Map() }

fn Part.publishes(self) -> Bool {
  match @offer {
    :commonwell => @kind is :copied | :linked
    :longreach => @kind != :build
    :strongbox => false
  }
}

fn Part.is_secret(self) -> Bool { @offer == :strongbox and @kind is :copied | :linked }

fn Model.has_conflict(self, is_clash: Bool) -> Bool {
  @parts.any(it => it.publishes()) and (not is_clash or @parts.any(it => it.is_secret()))
}

fn Model.behind(self, is_clash: Bool) -> List<Label> {
  parts = @parts.filter(it => it.publishes() or (is_clash and it.is_secret()))
  parts.map(it => ("{it.name.same_as}", "{it.version.same_as}", it.offer))
}

// Each box with no name uses up the label that covers it.
fn Model.reason_for(self, product: Int, is_clash: Bool) -> Text? {
  if not @has_conflict(is_clash) { return none }
  (reason, labels) = try @waivers.get((product, is_clash))
  var left = copy labels
  for label in @behind(is_clash) {
    at = try left.find(label)
    if label.0 == "" { left.remove(at) }
  }

  reason
}

fn Model.blocks(self, product: Int, is_clash: Bool) -> Bool {
  @has_conflict(is_clash) and @reason_for(product, is_clash) is none
}

fn conflict_of(is_clash: Bool) -> Conflict {
  if is_clash {
    :clash(Clash { first: publish_source, second: keep_secret })
  } else {
    :refused(publish_source)
  }
}

fn draw(edit work: Workspace, parts: [Part]) {
  for slot, part in parts {
    work.diagram.revise(slot + 3, it => {
      it = Component { ..it, name: part.name.text, version: part.version.text }
      it.offers = Set.of(["{part.offer.text}"])
    })

    for to in 1..=2 {
      work.diagram.connect(Wire { from: slot + 3, to, kind: part.kind })
    }
  }
}

fn two_products() -> Workspace {
  var diagram = Diagram()
  decisions = Decisions { refused: Set.of([publish_source]) }
  for name in ["P", "Q"] {
    _ = diagram.add(Component { name, origin: :product, decisions })
  }

  for _ in 0..3 {
    _ = diagram.add(Component { name: "", origin: :third_party })
  }

  Workspace { diagram, policy: sample().policy }
}

fn expect_agreement(work: Workspace, model: Model, product: Int) {
  var unwaived = two_products()
  draw(edit unwaived, model.parts)
  (verdict, plain) = (verdict_on(work, product), review_of(unwaived, product))
  (review, report) = (verdict.review, report_text(verdict.review, work))
  blocking = [false, true].filter(it => model.blocks(product, it))
  reasons = [false, true].filter_map(it => model.reason_for(product, it))

  expect review.conflicts == blocking.map(it => conflict_of(it))
  expect review.waived.map(it => it.reason) == reasons
  expect (verdict.status == :blocked) == (not blocking.is_empty() or not plain.twins.is_empty())
  expect review.obligations == plain.obligations
  expect notices_text(review, work) == notices_text(plain, unwaived)
  expect report.lines().filter_map(line => line.strip_prefix("  Reason: ").map(it => "{it}"))
    == reasons
  expect (report == report_text(plain, unwaived)) == reasons.is_empty()
}

test "waivers hold just when a plain model says that they do" (
  parts: [Part; 3],
  steps: [Step; 12],
) {
  var work = two_products(), model = Model { parts }
  draw(edit work, parts)

  // The first steps give the edits something to act on.
  all_steps: List<Step> = [:give(1, false), :give(1, true)]
  for number, step in all_steps + steps {
    match step {
      :put(slot, part) => model.parts[slot] = part
      :rename(slot, name) => model.parts[slot].name = name
      :upgrade(slot, version) => model.parts[slot].version = version
      :rewire(slot, kind) => model.parts[slot].kind = kind
      :give(product, is_clash) => {
        (blocks, reason) = (model.blocks(product, is_clash), "Letter {number}")
        expect waive(edit work, product, conflict_of(is_clash), reason) == blocks
        if blocks {
          model.waivers[(product, is_clash)] = (reason, model.behind(is_clash))
        }
      }
      :withdraw(product, is_clash) => {
        take_back(edit work, product, conflict_of(is_clash))
        _ = model.waivers.swap_remove((product, is_clash))
      }
    }

    draw(edit work, model.parts)
    work = json.decode_strict<Workspace>(json.encode(work))
    for product in 1..=2 { expect_agreement(work, model, product) }
  }
}
