// The review of one product, beside the diagram.
import icons { Icon }
import ../reviewing
import ../rules/approval { Status, Verdict }
import ../store
import ./findings { Findings }

pub view ReviewPanel() {
  <aside class="review" aria-label="Review">
    if reviewing.verdict is some(verdict) {
      <ProductPicker/>
      <Banner verdict={verdict}/>
      <div class="review-body"><Findings review={verdict.review}/></div>
    } else {
      <p class="empty">"Add a product, and what it owes will show here."</p>
    }
  </aside>
}

view ProductPicker() {
  <div class="products" role="group" aria-label="Product under review">
    for id, verdict in reviewing.verdicts {
      <button
        class="small is-{verdict.status.name}"
        aria-label="Review {store.diagram.title_of(id)}"
        aria-pressed={reviewing.product == id}
        on.click={reviewing.turn_to(id)}
      >
        <Icon name={icon_for(verdict.status)}/>
        <span>{store.diagram.title_of(id)}</span>
      </button>
    }
  </div>
}

table icon_for(status: Status) -> icons.Drawing {
  :blocked  => icons.octagon_x
  :ready    => icons.circle_dashed
  :changed  => icons.triangle_alert
  :approved => icons.badge_check
}

view Banner(verdict: Verdict) {
  <div class="verdict is-{verdict.status.name}">
    <div role="status">
      <h2>{verdict.status.label}</h2>
      <p>{explain(verdict)}</p>
    </div>
  </div>
}

fn explain(verdict: Verdict) -> Text {
  (unknown, conflicts) = (verdict.review.unknown.size, verdict.review.conflicts.size)
  "{unknown.with_noun("unknown license", "unknown licenses")}, {conflicts.with_noun("conflict", "conflicts")}"
}
