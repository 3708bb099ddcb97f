// The components' boxes on the canvas.
import ../reviewing
import ../rules/approval { Status, Verdict }
import ../rules/diagram { Point }
import ../rules/notices { license_label }
import ../rules/wires { ComponentId }
import ../rules/workspace { Workspace }
import ../selection
import ../store
import ./courses { Centers }
import ./dragging
import ./geometry { box_height, box_width, grid, outlet_of, shortened }

// What a box shows. It's given no more than this, so that an edit elsewhere doesn't redraw it.
data Face {
  key id: ComponentId,
  title: Text,
  caption: Text,
  center: Point,
  is_product: Bool,
  ships: Bool,
  is_culprit: Bool,
}

live faces = faces_of(store.work, dragging.centers, reviewing.statuses, reviewing.verdict)

pub view Boxes() {
  for face in @faces {
    <ComponentBox
      face={face}
      is_selected={selection.component == face.id}
      is_faded={selection.is_faded(face.id)}
      is_target={dragging.target == face.id}
    />
  }
}

view ComponentBox(face: Face, is_selected: Bool, is_faded: Bool, is_target: Bool) {
  (id, left, top) = (face.id, face.center.x - box_width / 2.0, face.center.y - box_height / 2.0)

  <g
    class="box"
    class.product={face.is_product}
    class.ships={face.ships}
    class.culprit={face.is_culprit}
    class.faded={is_faded}
    transform="translate({left} {top})"
    role="button"
    tabindex="0"
    aria-label={face.title}
    aria-pressed={is_selected}
    class.target={is_target}
    on.pointerdown={dragging.grab(:box(id))}
    on.pointermove={dragging.keep_pointer()}
    on.click={selection.select(:component(id))}
    on.keydown={press(id, event)}
  >
    <rect class="ring" x="-4" y="-4" width={box_width + 8.0} height={box_height + 8.0} rx="14"/>
    <rect class="body" width={box_width} height={box_height} rx="10"/>
    <text class="name" x="14" y="24">{shortened(face.title, 19)}</text>
    <text class="caption" x="14" y="42">{shortened(face.caption, 26)}</text>
    if face.is_culprit {
      <circle class="flag" cx="2" cy="2" r="9"/>
      <path class="flag-mark" d="M2 -3v5.5M2 6.5v.1"/>
    }
  </g>
  <Outlet id={id} place={outlet_of(face.center)} is_faded={is_faded}/>
}

fn press(id: ComponentId, event: KeyEvent) {
  match event.key {
    "Enter" | " " => selection.select(:component(id))
    "ArrowLeft" => store.revise(id, it => it.center.x -= grid, burst: "place")
    "ArrowRight" => store.revise(id, it => it.center.x += grid, burst: "place")
    "ArrowUp" => store.revise(id, it => it.center.y -= grid, burst: "place")
    "ArrowDown" => store.revise(id, it => it.center.y += grid, burst: "place")
    else => return
  }

  event.prevent_default()
}

// The dot that a new wire is dragged from.
view Outlet(id: ComponentId, place: Point, is_faded: Bool) {
  <g
    class="outlet"
    on.pointerdown={dragging.grab(:outlet(id))}
    on.pointermove={dragging.keep_pointer()}
  >
    <circle cx={place.x} cy={place.y} r="14" fill="transparent"/>
    <circle class="dot" class.faded={is_faded} cx={place.x} cy={place.y} r="5.5"/>
  </g>
}

fn faces_of(
  work: Workspace,
  centers: Centers,
  statuses: Map<ComponentId, Status>,
  verdict: Verdict?,
) -> List<Face> {
  var shipped = Set<ComponentId>(), culprits = Set<ComponentId>()
  if verdict is some(it) {
    shipped = Set.of(it.review.notices.map(notice => notice.component))
    culprits = it.review.culprits()
  }

  // A product's caption is its status, and any other component's is its license. With no product
  // there are no picks, and the component stands in for one that has none.
  work.diagram.components.map((id, component) => Face {
    id,
    title: component.title(),
    caption: if statuses.get(id) is some(status) {
      status.label
    } else {
      license_caption(work, verdict?.review.product else id, id)
    },
    center: centers[id],
    is_product: component.origin == :product,
    ships: shipped.has(id),
    is_culprit: culprits.has(id),
  })
}

fn license_caption(work: Workspace, product: ComponentId, id: ComponentId) -> Text {
  label = license_label(work, product, id)
  if not work.offers_choice(id) { return label }
  "{shortened(label, 16)} · 1 of {work.diagram.components[id].offers.size}"
}
