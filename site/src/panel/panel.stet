// The review of one product, beside the diagram.
import icons { Icon }
import widgets/tabs
import ../reviewing
import ../rules/approval { Status }
import ../store
import ./alternatives { Alternatives }
import ./banner { Banner }
import ./findings { Findings }
import ./notice_list { NoticeList }

table Part | label: Str {
  duties   | "Duties"
  choices  | "Choices"
  notices  | "Notices"
}

var part = Part.duties

pub view ReviewPanel() {
  <aside class="review" aria-label="Review">
    if reviewing.verdict is some(verdict) {
      <ProductPicker/>
      <Banner verdict={verdict}/>
      <tabs.Tabs
        id="review"
        aria-label="Parts of the review"
        items={Part.all}
        selected={@part}
        on.select={@part = value}
      >
        view label(tab) { {tab.label} }
      </tabs.Tabs>
      // The key starts each part scrolled to its top.
      <tabs.Panel id="review" class="review-body" key={(@part, verdict.review.product)}>
        match @part {
          :duties => <Findings review={verdict.review}/>
          :choices => <Alternatives review={verdict.review}/>
          :notices => <NoticeList verdict={verdict}/>
        }
      </tabs.Panel>
    } else {
      <p class="empty">"Add a product, and what it owes will show here."</p>
    }
  </aside>
}

view ProductPicker() {
  <div class="products" role="group" aria-label="Product under review">
    for id, status in reviewing.statuses {
      <button
        class="small is-{status.name}"
        aria-label="Review {store.diagram.title_of(id)}"
        title={status.label}
        aria-pressed={reviewing.product == id}
        on.click={reviewing.turn_to(id)}
      >
        <Icon name={icon_for(status)}/>
        <span>{store.diagram.title_of(id)}</span>
      </button>
    }
  </div>
}

table icon_for(status: Status) -> icons.Drawing {
  :blocked  => icons.octagon_x
  :ready    => icons.circle_dashed
  :changed  => icons.triangle_alert
  :approved => icons.badge_check
}
