// Whether a product may be approved, and whether an earlier approval still stands.
import unicode
import ./diagram { Approval, differ_only_in_approval }
import ./notices { Notice, is_faithful, ships_in }
import ./packed { Packed }
import ./policy { DutyId }
import ./report { report_text }
import ./review { Review, arrives, leads_to, review_of, ship_as_twins }
import ./routes { can_reach }
import ./signing_proof
import ./twins { are_twins }
import ./wires { ComponentId, every_wire }
import ./workspace { Workspace }

// A product that's `changed` has no problems, but its report isn't the one that was approved.
pub table Status | label: Str {
  blocked        | "Blocked"
  ready          | "Ready to approve"
  changed        | "Changed since approval"
  approved       | "Approved"
}

pub type Verdict { pub readonly review: Review, pub readonly status: Status }

// Nothing unknown ships, nothing mismarked leads to it, nothing ships twice, no refused duty
// arrives, and no two that clash do.
spec fn is_clear(work: Workspace, product: ComponentId) -> Bool {
  opaque

  (every id: ComponentId {
    not (ships_in(id, product, work) and work.has_unknown_license(product, id))
  })
    and (every id: ComponentId { not (leads_to(id, product, work) and work.is_mismarked(id)) })
    and (every a: ComponentId {
      every b: ComponentId { not ship_as_twins(a, b, product, work) }
    })
    and (every duty: DutyId {
      not (work.refuses(product, duty) and arrives(duty, work, product))
    })
    and (every clash in work.policy.clashes {
      not (arrives(clash.first, work, product) and arrives(clash.second, work, product))
    })
}

spec fn approval_of(work: Workspace, product: ComponentId) -> Approval? {
  (try work.diagram.components.get(product)).decisions.approval
}

spec fn has_name(notice: Notice, work: Workspace) -> Bool {
  work.diagram.components.get(notice.component) is some(it) and not it.name.is_blank()
}

// The status is worked out afresh and never stored, so no saved approval can outvote a problem.
pub fn verdict_on(work: Workspace, product: ComponentId) -> Verdict {
  claim identical(result.review, review_of(work, product))
  claim (result.status == :blocked) == not is_clear(work, product)
  claim (result.status == :ready)
    == (is_clear(work, product) and approval_of(work, product) is none)

  // An approval stands for just as long as the report is the one that it recorded.
  claim if is_clear(work, product) and approval_of(work, product) is some(approval) {
    result.status
      == (if approval.record.spelled() == report_text(result.review, work) {
        :approved
      } else {
        :changed
      })
  }

  // Whatever was picked or signed, outside code can't ship unless the policy knows a license for
  // it.
  claim every id, component in work.diagram.components {
    if result.status != :blocked
        and component.origin == :third_party
        and ships_in(id, product, work) {
      any name in component.offers { work.policy.licenses.has(name) }
    }
  }

  // No mark can hide a license. Whatever leads to the product and has one on record is reviewed as
  // outside code, under one of its licenses, or else the product is blocked.
  claim every id, component in work.diagram.components {
    if result.status != :blocked
        and not component.offers.is_empty()
        and can_reach(id, product, work.diagram.wires, every_wire) {
      component.origin == :third_party and work.license_in_use(product, id) is not none
    }
  }

  // Unless it's blocked, no two entries of its notices read as the same name and version.
  claim every a in result.review.notices {
    every b in result.review.notices {
      if result.status != :blocked
          and a.component != b.component
          and has_name(a, work)
          and has_name(b, work)
          and unicode.name_key(a.heading) returns first
          and unicode.name_key(b.heading) returns second {
        first != second
      }
    }
  }

  review = review_of(work, product)
  proof problems_are_all_counted(work, product)
  proof no_license_is_hidden(work, product)
  proof no_heading_repeats(work, product, review.notices)

  status: Status = if review.problem_count() > 0 {
    :blocked
  } else {
    status_when_clear(review, work)
  }

  Verdict { review, status }
}

proof fn problems_are_all_counted(work: Workspace, product: ComponentId) {
  claim if review_of(work, product) returns review {
    (review.problem_count() == 0) == is_clear(work, product)
  }

  if review_of(work, product) returns review {
    if review.unknown.first() is some(id) {
      prove review.unknown.has(id) and not is_clear(work, product)
    } else if review.mismarked.first() is some(id) {
      prove review.mismarked.count(listed => listed == id) > 0
      prove leads_to(id, product, work) and work.is_mismarked(id)
    } else if review.twins.keys().first() is some(key) {
      boxes = review.twins[key]
      prove boxes.has(boxes[0]) and boxes.has(boxes[1])
      prove ship_as_twins(boxes[0], boxes[1], product, work)
    } else if review.conflicts.first() is some(:refused(duty)) {
      prove review.conflicts.has(:refused(duty)) and not is_clear(work, product)
    } else if review.conflicts.first() is some(:clash(clash)) {
      prove review.conflicts.has(:clash(clash)) and not is_clear(work, product)
    } else {
      prove every duty: DutyId { not review.conflicts.has(:refused(duty)) }
      prove every clash in work.policy.clashes { not review.conflicts.has(:clash(clash)) }
      prove is_clear(work, product)
    }
  }
}

proof fn no_license_is_hidden(work: Workspace, product: ComponentId) {
  claim every id, component in work.diagram.components {
    if is_clear(work, product)
        and not component.offers.is_empty()
        and can_reach(id, product, work.diagram.wires, every_wire) {
      component.origin == :third_party and work.license_in_use(product, id) is not none
    }
  }
}

proof fn no_heading_repeats(work: Workspace, product: ComponentId, notices: [Notice]) {
  require every notice in notices {
    is_faithful(notice, work, product)
      and ships_in(notice.component, product, work)
      and work.diagram.twin_key(notice.component) returns _
  }

  claim every a in notices {
    every b in notices {
      if is_clear(work, product)
          and a.component != b.component
          and has_name(a, work)
          and has_name(b, work)
          and unicode.name_key(a.heading) returns first
          and unicode.name_key(b.heading) returns second {
        first != second
      }
    }
  }

  prove every notice in notices {
    if has_name(notice, work) and unicode.name_key(notice.heading) returns key {
      work.diagram.twin_key(notice.component) == key
    }
  }

  prove every a in notices {
    every b in notices {
      if is_clear(work, product) { not are_twins(a.component, b.component, work.diagram) }
    }
  } by {
    prove not ship_as_twins(a.component, b.component, product, work)
  }
}

fn status_when_clear(review: Review, work: Workspace) -> Status {
  claim result != :blocked

  approval = work.diagram.components[review.product].decisions.approval else return :ready
  if approval.record.text() == report_text(review, work) { :approved } else { :changed }
}

// Returns false if the product is blocked.
pub fn approve(edit work: Workspace, product: ComponentId, now: Moment) -> ignorable Bool {
  claim result == is_clear(old work, product)
  claim result or identical(work, old work)
  claim if result and verdict_on(work, product) returns after { after.status == :approved }

  // It records the time and the report that the reviewer had, and changes nothing else.
  claim if result {
    approval_of(work, product) is some(approval)
      and approval.at == now
      and approval.record.spelled() == report_text(review_of(old work, product), old work)
  }

  claim differ_only_in_approval(old work.diagram, work.diagram, product)
  claim identical(work.policy, old work.policy)

  verdict = verdict_on(work, product)
  if verdict.status == :blocked { return false }
  approval = Approval { at: now, record: Packed.of(report_text(verdict.review, work)) }
  work.diagram.set_approval(product, approval)
  proof signing_proof.same_review(old work, work, product)
  proof signing_proof.same_report(old work, work, verdict.review)
  true
}
