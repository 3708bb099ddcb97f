// Proves that a team can find all that it ships and owes in the text that it's handed. This starts
// from the diagram and the policy, so it would catch a gap that report_spec.stet shared with the
// code.
import ./notices { Notice, is_faithful, ships_in }
import ./obligations { Obligation, is_justified, is_owed }
import ./policy { Conflict, DutyId }
import ./report { notices_text, report_text }
import ./report_spec {
  all_duties, all_notices, duty_paragraph, entry, hanging, source_line, titled, underlined,
  all_problems, name_of, all_blocking, all_cautions, waived_paragraph,
}
import ./review { Review, Waived, review_of }
import ./waiver_spec { arises, is_waived }
import ./wires { ComponentId }
import ./workspace { Workspace }

pub proof fn no_component_is_left_out(work: Workspace, product: ComponentId, id: ComponentId) {
  require ships_in(id, product, work)
  claim if review_of(work, product) returns review and notices_text(review, work) returns text {
    any notice in review.notices {
      notice.component == id
        and is_faithful(notice, work, product)
        and has_part(text, hanging(entry(notice)))
    }
  }

  if review_of(work, product) returns review {
    prove any notice in review.notices { notice.component == id }
    prove every notice in review.notices {
      has_part(all_notices(review, work), hanging(entry(notice)))
    } by {
      section_has(
        "Notices for " + name_of(review.product, work.diagram),
        review.notices.map(it => entry(it)),
        entry(notice),
      )
    }
  }
}

pub proof fn no_duty_is_left_out(
  work: Workspace,
  product: ComponentId,
  source: ComponentId,
  duty: DutyId,
) {
  require is_owed(source, duty, work, product)
  claim if review_of(work, product) returns review and report_text(review, work) returns text {
    any owed in review.obligations {
      owed.source == source
        and owed.duty == duty
        and is_justified(owed, work, product)
        and has_part(text, hanging(source_line(owed, work.diagram)))
    }
  }

  if review_of(work, product) returns review and report_text(review, work) returns text {
    section = titled("Duties", all_duties(review, work))
    paragraph = duty_paragraph(duty, review, work)
    duties_have(duty, review, work)
    prove every owed in review.obligations {
      if owed.duty == duty { has_part(text, hanging(source_line(owed, work.diagram))) }
    } by {
      paragraph_has(owed, review, work)
      section_has("Duties", all_duties(review, work), paragraph)
      between(all_problems(review, work) + "\n", section, "\n" + all_notices(review, work))
      part_of_part(text, section, hanging(paragraph))

      // The line is in its duty's paragraph, which is in the section, which is in the report.
      part_of_part(text, hanging(paragraph), hanging(source_line(owed, work.diagram)))
    }
  }
}

pub proof fn no_waiver_is_left_out(work: Workspace, product: ComponentId, conflict: Conflict) {
  require arises(conflict, work, product), is_waived(conflict, work, product)
  claim if review_of(work, product) returns review and report_text(review, work) returns text {
    work.diagram.waiver_for(product, conflict) is some(waiver)
      and has_part(text, hanging(waived_paragraph(conflict, waiver.reason, work.policy)))
  }

  if review_of(work, product) returns review
      and report_text(review, work) returns text
      and work.diagram.waiver_for(product, conflict) is some(waiver) {
    prove review.waived.has(Waived { conflict, reason: waiver.reason })
    paragraph = waived_paragraph(conflict, waiver.reason, work.policy)
    paragraphs = review.waived.map(it => waived_paragraph(it.conflict, it.reason, work.policy))
    section = titled("Waived", paragraphs)
    section_has("Waived", paragraphs, paragraph)
    between(all_blocking(review, work) + "\n", section, "\n" + all_cautions(review, work))
    between(
      "",
      all_problems(review, work),
      "\n" + titled("Duties", all_duties(review, work)) + "\n" + all_notices(review, work),
    )
    part_of_part(text, all_problems(review, work), section)

    // The paragraph is in the Waived section, which is in the report.
    part_of_part(text, section, hanging(paragraph))
  }
}

spec data Sides { left: List<u8>, right: List<u8> }

// Whether `part` is somewhere in `text`, whole.
pub spec fn has_part(text: [u8], part: [u8]) -> Bool {
  any sides: Sides { text == sides.left + part + sides.right }
}

proof fn between(left: [u8], part: [u8], right: [u8]) {
  claim has_part(left + part + right, part)

  sides = Sides { left, right }
  prove left + part + right == sides.left + part + sides.right
}

proof fn part_of_part(text: [u8], middle: [u8], part: [u8]) {
  require has_part(text, middle), has_part(middle, part)
  claim has_part(text, part)

  prove every a: Sides {
    every b: Sides {
      if text == a.left + middle + a.right and middle == b.left + part + b.right {
        has_part(text, part)
      }
    }
  } by {
    between(a.left + b.left, part, b.right + a.right)
  }
}

proof fn join_has(parts: [[u8]], separator: [u8], part: [u8]) {
  require parts.has(part)
  claim has_part(parts.join(separator), part)

  earlier = parts[..parts.size - 1]
  if parts.size == 1 {
    // A lone part is the whole text.
    between("", part, "")
  } else if parts[parts.size - 1] == part {
    between(earlier.join(separator) + separator, part, "")
  } else {
    join_has(earlier, separator, part)
    between("", earlier.join(separator), separator + parts[parts.size - 1])
    part_of_part(parts.join(separator), earlier.join(separator), part)
  }
}

proof fn section_has(title: [u8], paragraphs: [[u8]], paragraph: [u8]) {
  require paragraphs.has(paragraph)
  claim has_part(titled(title, paragraphs), hanging(paragraph))

  indented = paragraphs.map(it => hanging(it))
  join_has(indented, "\n\n", hanging(paragraph))
  between(underlined(title) + "\n\n", indented.join("\n\n"), "\n")
  part_of_part(titled(title, paragraphs), indented.join("\n\n"), hanging(paragraph))
}

proof fn duties_have(duty: DutyId, review: Review, work: Workspace) {
  require work.policy.duties.has(duty), review.obligations.any(it => it.duty == duty)
  claim all_duties(review, work).has(duty_paragraph(duty, review, work))
}

proof fn paragraph_has(owed: Obligation, review: Review, work: Workspace) {
  require review.obligations.has(owed), work.policy.duties.has(owed.duty)
  claim has_part(
    hanging(duty_paragraph(owed.duty, review, work)),
    hanging(source_line(owed, work.diagram)),
  )

  (duty, line) = (work.policy.duties[owed.duty], source_line(owed, work.diagram))
  lines =
    review.obligations.filter(it => it.duty == owed.duty).map(it => source_line(it, work.diagram))
  join_has(lines, "", line)
  between(duty.name + ". " + duty.task, lines.join(""), "")
  part_of_part(duty_paragraph(owed.duty, review, work), lines.join(""), line)
  hanging_keeps_part(duty_paragraph(owed.duty, review, work), line)
}

proof fn hanging_keeps_part(text: [u8], part: [u8]) {
  require has_part(text, part)
  claim has_part(hanging(text), hanging(part))

  prove every sides: Sides {
    if text == sides.left + part + sides.right { has_part(hanging(text), hanging(part)) }
  } by {
    hanging_joins(sides.left + part, sides.right)
    between(hanging(sides.left), hanging(part), hanging(sides.right))
  }
}

proof fn hanging_joins(a: [u8], b: [u8]) {
  claim hanging(a + b) == hanging(a) + hanging(b)

  if a.find_bytes("\n") is some(at) {
    prove appears_at(a + b, "\n", at)
    hanging_joins(a[at + 1..], b)
  } else if b.find_bytes("\n") is some(at) {
    prove appears_at(a + b, "\n", a.size + at)
  }
}
