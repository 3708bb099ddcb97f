// A component's box on the canvas.
import ../reviewing
import ../rules/diagram { Component, Point }
import ../rules/notices { license_label }
import ../rules/wires { ComponentId }
import ../selection
import ../store
import ./dragging
import ./geometry { box_height, box_width, grid, outlet_of, shortened }

pub view ComponentBox(id: ComponentId, component: Component) {
  live ships = reviewing.verdict is some(verdict) and verdict.review.ships(id)
  live is_culprit = reviewing.verdict is some(verdict) and verdict.review.blames(id)
  live (left, top) = (component.center.x - box_width / 2.0, component.center.y - box_height / 2.0)

  <g
    class="box"
    class.product={component.origin == :product}
    class.ships={@ships}
    class.culprit={@is_culprit}
    class.faded={selection.is_faded(id)}
    transform="translate({@left} {@top})"
    role="button"
    tabindex="0"
    aria-label={component.title()}
    aria-pressed={selection.component == id}
    class.target={dragging.target == id}
    on.pointerdown={dragging.grab(:box(id))}
    on.pointermove={}
    on.click={selection.select(:component(id))}
    on.keydown={press(id, event)}
  >
    <rect class="ring" x="-4" y="-4" width={box_width + 8.0} height={box_height + 8.0} rx="14"/>
    <rect class="body" width={box_width} height={box_height} rx="10"/>
    <text class="name" x="14" y="24">{shortened(component.title(), 19)}</text>
    <text class="caption" x="14" y="42">{shortened(caption_of(id), 26)}</text>
    if @is_culprit {
      <circle class="flag" cx="2" cy="2" r="9"/>
      <path class="flag-mark" d="M2 -3v5.5M2 6.5v.1"/>
    }
  </g>
  <Outlet id={id} place={outlet_of(component.center)}/>
}

fn press(id: ComponentId, event: KeyEvent) {
  match event.key {
    "Enter" | " " => selection.select(:component(id))
    "ArrowLeft" => store.revise(id, it => it.center.x -= grid, burst: "place")
    "ArrowRight" => store.revise(id, it => it.center.x += grid, burst: "place")
    "ArrowUp" => store.revise(id, it => it.center.y -= grid, burst: "place")
    "ArrowDown" => store.revise(id, it => it.center.y += grid, burst: "place")
    else => return
  }

  event.prevent_default()
}

// The dot that a new wire is dragged from.
view Outlet(id: ComponentId, place: Point) {
  <g
    class="outlet"
    transform="translate({place.x} {place.y})"
    on.pointerdown={dragging.grab(:outlet(id))}
    on.pointermove={}
  >
    <circle r="14" fill="transparent"/>
    <circle class="dot" class.faded={selection.is_faded(id)} r="5.5"/>
  </g>
}

// A product's caption is its status, and any other component's is its license.
fn caption_of(id: ComponentId) -> Text {
  if reviewing.verdicts.get(id) is some(verdict) { return verdict.status.label }

  // With no product there are no picks, and the component stands in for one that has none.
  label = license_label(store.work, reviewing.product else id, id)
  if not store.work.offers_choice(id) { return label }
  "{shortened(label, 16)} · 1 of {store.diagram.components[id].offers.size}"
}
