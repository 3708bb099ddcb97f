// A review in words, for the page and for the files that a product team is given.
import ./diagram { Diagram }
import ./notices { Notice }
import ./policy { Conflict, DutyId, Policy }
import ./report_spec
import ./review { Review, Waived, duties_in }
import ./stops { unknown_but_unshipped }
import ./wires { ComponentId, Wire }
import ./workspace { Workspace }

// For example, "inkjson is copied into Imaging Core, which is linked into Trail Camera".
pub fn describe_path(path: [Wire], diagram: Diagram) -> Text {
  claim result == report_spec.route(path, diagram)

  first = path.first() else return ""
  steps = path.map(wire => "{wire.kind.phrase} {diagram.title_of(wire.to)}")
  "{diagram.title_of(first.from)} is {steps.join(", which is ")}"
}

pub fn describe_conflict(conflict: Conflict, policy: Policy) -> Text {
  claim result == report_spec.conflict_line(conflict, policy)

  match conflict {
    :refused(duty) => "“{policy.duties[duty].name}” is owed, but this product refuses it."
    :clash(clash) => "“{policy.duties[clash.first].name}” and “{policy.duties[clash.second].name}” can't both be met."
  }
}

pub fn describe_unknown(work: Workspace, product: ComponentId, id: ComponentId) -> Text {
  claim result == report_spec.unknown_line(work, product, id)

  title = work.diagram.title_of(id)
  license = work.license_in_use(product, id) else return "{title} has no license on record."
  "{title} is under {license}, which isn't in the policy."
}

pub fn describe_mismarked(id: ComponentId, diagram: Diagram) -> Text {
  claim result == report_spec.mismarked_line(id, diagram)

  component = diagram.components[id]
  licenses = component.offers.keys().map(name => "“{name}”").join(", ")
  "{component.title()} is marked {component.origin.label}, but has {licenses} on record."
}

pub fn describe_twins(boxes: [ComponentId], diagram: Diagram) -> Text {
  claim result == report_spec.twins_line(boxes, diagram)

  "{diagram.components[boxes[0]].heading()} ships as {boxes.size} separate boxes."
}

pub fn notices_text(review: Review, work: Workspace) -> Text {
  claim result == report_spec.all_notices(review, work)

  title = "Notices for {work.diagram.title_of(review.product)}"
  section(title, review.notices.map(notice => notice_text(notice)))
}

fn notice_text(notice: Notice) -> Text {
  claim result == report_spec.entry(notice)

  lines: List<Text> = [
    notice.heading,
    notice.copyright,
    "License: {notice.license}",
    notice.wording,
  ]
  lines.filter(line => not line.is_empty()).join("\n")
}

// This is what a reviewer approves, so it has everything that an approval depends on.
pub fn report_text(review: Review, work: Workspace) -> Text {
  claim result == report_spec.whole_report(review, work)

  problems = review.unknown.map(id => describe_unknown(work, review.product, id))
    + review.mismarked.map(id => describe_mismarked(id, work.diagram))
    + review.twins.values().map(boxes => describe_twins(boxes, work.diagram))
    + review.conflicts.map(conflict => describe_conflict(conflict, work.policy))
  cautions =
    unknown_but_unshipped(review, work).map(id => describe_unknown(work, review.product, id))
  [
    section("Problems", problems) + waived_text(review.waived, work.policy),
    section("Unknown, but not shipped", cautions),
    section("Duties", duty_texts(review, work)),
    notices_text(review, work),
  ].join("\n")
}

// With nothing waived this is empty, so that approvals from before there were waivers stand.
fn waived_text(waived: [Waived], policy: Policy) -> Text {
  claim result == report_spec.all_waived(waived, policy)

  if waived.is_empty() { return "" }
  paragraphs = waived.map(it => "{describe_conflict(it.conflict, policy)}\nReason: {it.reason}")
  "\n{section("Waived", paragraphs)}"
}

fn duty_texts(review: Review, work: Workspace) -> List<Text> {
  claim result == report_spec.all_duties(review, work)

  duties_in(review.obligations, work).map(id => duty_text(id, review, work))
}

fn duty_text(id: DutyId, review: Review, work: Workspace) -> Text {
  claim result == report_spec.duty_paragraph(id, review, work)

  duty = work.policy.duties[id]
  reasons = review.obligations_for(id)
    .map(owed => "\nUnder {owed.license}: {describe_path(owed.path, work.diagram)}.")
  "{duty.name}. {duty.task}{reasons.join("")}"
}

// Only a paragraph's first line is at the margin, so that a line break in a name, a task or a
// license's wording can't pass for the start of another entry.
fn section(title: Str, paragraphs: [Text]) -> Text {
  claim result == report_spec.titled(title, paragraphs)

  heading = title.replace("\n", " ")
  indented = paragraphs.map(paragraph => paragraph.replace("\n", "\n  "))
  body = if indented.is_empty() { "None." } else { indented.join("\n\n") }
  "{heading}\n{"=".repeat(heading.char_count())}\n\n{body}\n"
}
