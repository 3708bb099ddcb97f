// Asks for the reason to waive a conflict, and shows what the waiver would cover.
import unicode
import ../draft_dialog { DraftDialog }
import ../reviewing
import ../rules/notices { license_label }
import ../rules/policy { Conflict }
import ../rules/report { describe_conflict }
import ../rules/review { boxes_behind, review_of }
import ../rules/waiver { Reason }
import ../rules/waiving { waive }
import ../rules/wires { ComponentId }
import ../store

var asked: (ComponentId, Conflict)? = none

pub fn ask_to_waive(product: ComponentId, conflict: Conflict) { @asked = (product, conflict) }

// This is drawn at the top of the page, where neither a new layout nor another tab's edit can
// remove it with its draft.
pub view OpenWaiver() {
  (product, conflict) = @asked else return

  <WaiveDialog product={product} conflict={conflict} on.close={@asked = none}/>
}

// What the reviewer is asked to accept, in words.
data Scope { product: Text, conflict: Text, sources: List<Text> }

// Returns none if the conflict no longer blocks the product.
fn scope_of(product: ComponentId, conflict: Conflict) -> Scope? {
  if not reviewing.statuses.has(product) { return none }
  review = review_of(store.work, product)
  if not review.conflicts.has(conflict) { return none }
  Scope {
    product: store.diagram.title_of(product),
    conflict: describe_conflict(conflict, store.policy),
    sources: boxes_behind(conflict, review.obligations, store.work).map(
      id => "{store.diagram.components[id].heading()} under {license_label(store.work, product, id)}"
    ),
  }
}

view WaiveDialog(product: ComponentId, conflict: Conflict, on.close) {
  var opened = scope_of(product, conflict)
  var typed = ""
  live scope = scope_of(product, conflict)
  live reason = Reason.of(unicode.trim(@typed))

  fn save() {
    given = @reason else return
    if store.change(work => waive(edit work, product, conflict, given)) { on.close() }
  }

  <DraftDialog
    title="Waive a conflict"
    accept="Waive"
    can_save={@reason is not none and @scope is not none}
    is_changed={@reason is not none}
    is_outdated={@scope != @opened}
    on.save={save()}
    on.close={on.close()}
  >
    if @scope is some(scope) {
      <div class="scope">
        <p><b>"{scope.product}: "</b>{scope.conflict}</p>
        <p class="muted">"The waiver covers just these components:"</p>
        <ul tabindex="0" aria-label="What the waiver covers">
          for i, source in scope.sources key i { <li>{source}</li> }
        </ul>
      </div>
    } else {
      <p class="danger" role="alert">
        "After another tab's change, there's nothing here to waive."
      </p>
    }
    <label>"Reason" <input autofocus autocomplete="off" value={edit @typed}/></label>
  </DraftDialog>
}
