// Whether a product may be approved, and whether an earlier approval still stands.
import unicode
import ./changes_spec { changes_only }
import ./names { twin_key_of }
import ./notices { Notice, ships_in }
import ./packed { Packed }
import ./policy { Conflict }
import ./report { report_text }
import ./review { Review, leads_to, review_of, ship_as_twins }
import ./routes { can_reach }
import ./saved_approval { Approval }
import ./same_review_proof
import ./verdict_proof
import ./waiver_spec { arises, is_waived }
import ./wires { ComponentId, every_wire }
import ./workspace { Workspace }

// A product that's `changed` has no problems, but its report isn't the one that was approved.
pub table Status | label: Str {
  blocked        | "Blocked"
  ready          | "Ready to approve"
  changed        | "Changed since approval"
  approved       | "Approved"
}

pub type Verdict { pub readonly review: Review, pub readonly status: Status }

// Nothing unknown ships, nothing mismarked leads to it, nothing ships twice, and each conflict
// has a waiver that holds.
pub spec fn is_clear(work: Workspace, product: ComponentId) -> Bool {
  opaque

  (every id: ComponentId {
    not (ships_in(id, product, work) and work.has_unknown_license(product, id))
  })
    and (every id: ComponentId { not (leads_to(id, product, work) and work.is_mismarked(id)) })
    and (every a: ComponentId {
      every b: ComponentId { not ship_as_twins(a, b, product, work) }
    })
    and (every conflict: Conflict {
      not arises(conflict, work, product) or is_waived(conflict, work, product)
    })
}

spec fn approval_of(work: Workspace, product: ComponentId) -> Approval? {
  (try work.diagram.components.get(product)).decisions.approval
}

// They're the entries of two different boxes, and both of those have names.
pub spec fn are_two_named(a: Notice, b: Notice, work: Workspace) -> Bool {
  a.component != b.component and has_name(a, work) and has_name(b, work)
}

spec fn has_name(notice: Notice, work: Workspace) -> Bool {
  work.diagram.components.get(notice.component) is some(it) and not it.name.is_blank()
}

// The status is worked out afresh and never stored, so no saved approval can outvote a problem.
pub fn verdict_on(work: Workspace, product: ComponentId) -> Verdict {
  claim identical(result.review, review_of(work, product))
  claim (result.status == :blocked) == not is_clear(work, product)
  claim (result.status == :ready)
    == (is_clear(work, product) and approval_of(work, product) is none)

  // An approval stands for just as long as the report is the one that it recorded.
  claim if is_clear(work, product) and approval_of(work, product) is some(approval) {
    result.status
      == (if approval.record.spelled() == report_text(result.review, work) {
        :approved
      } else {
        :changed
      })
  }

  // Whatever was picked or approved, outside code can't ship unless the policy knows a license for
  // it.
  claim every id, component in work.diagram.components {
    if result.status != :blocked
        and component.origin == :third_party
        and ships_in(id, product, work) {
      any name in component.offers { work.policy.licenses.has(name) }
    }
  }

  // No mark can hide a license. Whatever leads to the product and has one on record is reviewed as
  // outside code, under one of its licenses, or else the product is blocked.
  claim every id, component in work.diagram.components {
    if result.status != :blocked
        and not component.offers.is_empty()
        and can_reach(id, product, work.diagram.wires, every_wire) {
      component.origin == :third_party and work.license_in_use(product, id) is not none
    }
  }

  // Unless it's blocked, no two entries of its notices read as the same name and version.
  claim every a in result.review.notices {
    every b in result.review.notices {
      if result.status != :blocked
          and are_two_named(a, b, work)
          and twin_key_of(a.heading) returns first
          and twin_key_of(b.heading) returns second {
        first != second
      }
    }
  }

  // In particular, no two differ only in their capitals. This doesn't go by `twin_key_of`, so a
  // slip there breaks it.
  claim every a in result.review.notices {
    every b in result.review.notices {
      if result.status != :blocked
          and are_two_named(a, b, work)
          and unicode.name_key(a.heading) returns first
          and unicode.name_key(b.heading) returns second {
        first != second
      }
    }
  }

  review = review_of(work, product)
  proof verdict_proof.problems_are_all_counted(work, product)
  proof verdict_proof.no_heading_repeats(work, product, review.notices)

  status: Status = if review.problem_count() > 0 {
    :blocked
  } else {
    status_when_clear(review, work)
  }

  Verdict { review, status }
}

fn status_when_clear(review: Review, work: Workspace) -> Status {
  claim result != :blocked

  approval = work.diagram.components[review.product].decisions.approval else return :ready
  if approval.record.text() == report_text(review, work) { :approved } else { :changed }
}

// Returns false if the product is blocked.
pub fn approve(edit work: Workspace, product: ComponentId, now: Moment) -> ignorable Bool {
  claim result == is_clear(old work, product)
  claim result or identical(work, old work)
  claim if result and verdict_on(work, product) returns after { after.status == :approved }

  // It records the time and the report that the reviewer had, and changes nothing else.
  claim if result {
    approval_of(work, product) is some(approval)
      and approval.at == now
      and approval.record.spelled() == report_text(review_of(old work, product), old work)
  }

  claim changes_only(:approval, product, old work.diagram, work.diagram)
  claim identical(work.policy, old work.policy)

  verdict = verdict_on(work, product)
  if verdict.status == :blocked { return false }
  approval = Approval { at: now, record: Packed.of(report_text(verdict.review, work)) }
  work.diagram.set_approval(product, approval)
  proof same_review_proof.same_review(old work, work, product)
  proof same_review_proof.same_report(old work, work, verdict.review)
  true
}
