// What the notices and the report have to say, for the claims in report.stet. It's written apart
// from the code there, so that one slip can't change both.
import ./diagram { Diagram }
import ./notices { Notice }
import ./obligations { Obligation }
import ./policy { Conflict, DutyId, Policy }
import ./review { Review, Waived }
import ./stops { unknown_but_unshipped }
import ./wires { ComponentId, Wire }
import ./workspace { Workspace }

pub spec fn whole_report(review: Review, work: Workspace) -> [u8] {
  duties = titled("Duties", all_duties(review, work))
  all_problems(review, work) + "\n" + duties + "\n" + all_notices(review, work)
}

pub spec fn all_problems(review: Review, work: Workspace) -> [u8] {
  all_blocking(review, work)
    + all_waived(review.waived, work.policy)
    + "\n"
    + all_cautions(review, work)
}

pub spec fn all_blocking(review: Review, work: Workspace) -> [u8] {
  problems = review.unknown.map(id => unknown_line(work, review.product, id))
    + review.mismarked.map(id => mismarked_line(id, work.diagram))
    + review.twins.values().map(boxes => twins_line(boxes, work.diagram))
    + review.conflicts.map(conflict => conflict_line(conflict, work.policy))
  titled("Problems", problems)
}

pub spec fn all_cautions(review: Review, work: Workspace) -> [u8] {
  cautions = unknown_but_unshipped(review, work).map(id => unknown_line(work, review.product, id))
  titled("Unknown, but not shipped", cautions)
}

// A paragraph for each waived conflict, and no section at all if there's none.
pub spec fn all_waived(waived: [Waived], policy: Policy) -> [u8] {
  if waived.size == 0 { return "" }
  "\n" + titled("Waived", waived.map(it => waived_paragraph(it.conflict, it.reason, policy)))
}

pub spec fn waived_paragraph(conflict: Conflict, reason: [u8], policy: Policy) -> [u8] {
  conflict_line(conflict, policy) + "\nReason: " + reason
}

pub spec fn unknown_line(work: Workspace, product: ComponentId, id: ComponentId) -> [u8] {
  name = name_of(id, work.diagram)
  license = work.license_in_use(product, id) else return name + " has no license on record."
  name + " is under " + license + ", which isn't in the policy."
}

// The box, its mark and every one of its licenses.
pub spec fn mismarked_line(id: ComponentId, diagram: Diagram) -> [u8] {
  component = diagram.components.get(id) else return ""
  licenses = component.offers.keys().map(name => "“" + name + "”").join(", ")
  mark = " is marked " + component.origin.label
  name_of(id, diagram) + mark + ", but has " + licenses + " on record."
}

// The name and version as the first box has them, and how many boxes there are.
pub spec fn twins_line(boxes: [ComponentId], diagram: Diagram) -> [u8] {
  id = boxes.first() else return ""
  component = diagram.components.get(id) else return ""
  heading = (name_of(id, diagram) + " " + component.version.trim()).trim()
  heading + " ships as {boxes.size} separate boxes."
}

pub spec fn conflict_line(conflict: Conflict, policy: Policy) -> [u8] {
  match conflict {
    :refused(duty) => quoted(duty, policy) + " is owed, but this product refuses it."
    :clash(it) =>
      quoted(it.first, policy) + " and " + quoted(it.second, policy) + " can't both be met."
  }
}

spec fn quoted(id: DutyId, policy: Policy) -> [u8] {
  duty = policy.duties.get(id) else return ""
  "“" + duty.name + "”"
}

// One paragraph for each duty that's owed, and none for any other.
pub spec fn all_duties(review: Review, work: Workspace) -> [[u8]] {
  owed = work.policy.duties.keys().filter(id => review.obligations.any(it => it.duty == id))
  owed.map(id => duty_paragraph(id, review, work))
}

// The duty's name and task, and then a line for every one of its sources.
pub spec fn duty_paragraph(id: DutyId, review: Review, work: Workspace) -> [u8] {
  duty = work.policy.duties.get(id) else return ""
  sources = review.obligations.filter(owed => owed.duty == id)
  duty.name + ". " + duty.task + sources.map(owed => source_line(owed, work.diagram)).join("")
}

pub spec fn source_line(owed: Obligation, diagram: Diagram) -> [u8] {
  "\nUnder " + owed.license + ": " + route(owed.path, diagram) + "."
}

// Where the path starts, and then each wire's kind and where it leads.
pub spec fn route(path: [Wire], diagram: Diagram) -> [u8] {
  if path.is_empty() { return "" }
  hops = path.map(wire => wire.kind.phrase + " " + name_of(wire.to, diagram))
  name_of(path[0].from, diagram) + " is " + hops.join(", which is ")
}

pub spec fn name_of(id: ComponentId, diagram: Diagram) -> [u8] {
  component = diagram.components.get(id) else return ""
  if component.name.is_blank() { "Unnamed" } else { component.name.trim() }
}

// One entry for each of the review's notices, and nothing else.
pub spec fn all_notices(review: Review, work: Workspace) -> [u8] {
  titled(
    "Notices for " + name_of(review.product, work.diagram),
    review.notices.map(notice => entry(notice)),
  )
}

pub spec fn entry(notice: Notice) -> [u8] {
  heading: [u8] = if notice.heading == "" { "" } else { notice.heading + "\n" }
  copyright: [u8] = if notice.copyright == "" { "" } else { notice.copyright + "\n" }
  wording: [u8] = if notice.wording == "" { "" } else { "\n" + notice.wording }
  heading + copyright + "License: " + notice.license + wording
}

pub spec fn titled(title: [u8], paragraphs: [[u8]]) -> [u8] {
  body: [u8] = if paragraphs.is_empty() {
    "None."
  } else {
    paragraphs.map(it => hanging(it)).join("\n\n")
  }

  underlined(title) + "\n\n" + body + "\n"
}

pub spec fn underlined(title: [u8]) -> [u8] {
  line = title.replace("\n", " ")
  line + "\n" + "=".repeat(line.char_count())
}

pub spec fn hanging(paragraph: [u8]) -> [u8] { paragraph.replace("\n", "\n  ") }
