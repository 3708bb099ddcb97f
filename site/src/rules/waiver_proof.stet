// Proves the harm that a waiver never does.
import ./changes_spec { changes_only }
import ./policy { Conflict }
import ./report { notices_text, report_text }
import ./review { review_of }
import ./same_review_proof { are_alike, have_same_waivers, same_report, same_review }
import ./waiver_spec { all_behind, is_behind, is_waived }
import ./wires { ComponentId }
import ./workspace { Workspace }

// `waive` and `take_back` claim what this requires, with `owner` as their product.
pub proof fn nothing_else_changes(
  before: Workspace,
  after: Workspace,
  owner: ComponentId,
  product: ComponentId,
) {
  require identical(before.policy, after.policy)
  require changes_only(:waivers, owner, before.diagram, after.diagram)

  // Every product owes what it did, and has the notices that it had.
  claim if review_of(before, product) returns x and review_of(after, product) returns y {
    identical(x.obligations, y.obligations) and identical(x.notices, y.notices)
  }

  claim if review_of(before, product) returns x
      and review_of(after, product) returns y
      and notices_text(x, before) returns was
      and notices_text(y, after) returns text {
    text == was
  }

  // Any other product has the same review and report.
  claim if product != owner
      and review_of(before, product) returns x
      and review_of(after, product) returns y {
    identical(x, y)
  }

  claim if product != owner
      and review_of(before, product) returns x
      and review_of(after, product) returns y
      and report_text(x, before) returns was
      and report_text(y, after) returns text {
    text == was
  }

  prove are_alike(before, after)
  prove product == owner or have_same_waivers(before, after, product)

  same_review(before, after, product)
  if review_of(before, product) returns x { same_report(before, after, x) }
}

// `then` is the work that `waive` was called on, and `now` is any work that has the waiver it made.
pub proof fn nothing_new_is_covered(
  then: Workspace,
  now: Workspace,
  product: ComponentId,
  conflict: Conflict,
  id: ComponentId,
) {
  require now.diagram.waiver_for(product, conflict) is some(waiver)
    and waiver.sources == all_behind(conflict, then, product)
  require is_waived(conflict, now, product), is_behind(id, conflict, now, product)

  // Whatever is behind the conflict has the name, version and license of a box that was.
  claim if now.as_source(product, id) returns found {
    found is some(source) and any earlier: ComponentId {
      is_behind(earlier, conflict, then, product) and then.as_source(product, earlier) == source
    }
  }

  if now.as_source(product, id) returns some(source) {
    prove all_behind(conflict, now, product).has(source)
    prove all_behind(conflict, then, product).has(source)
  }
}
