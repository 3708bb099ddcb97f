// What the pointer is doing on the canvas. Nothing is saved until it lets go.
import extra/gestures { Pointers }
import ../editing
import ../rules/diagram { Diagram, Point }
import ../rules/wires { ComponentId }
import ../selection
import ../store
import ./camera
import ./courses { Centers }
import ./geometry { Curve, box_at, outlet_of, snapped }

// What was under the pointer when it went down.
pub type Handle = background | wire | box(ComponentId) | outlet(ComponentId)

data Drag { handle: Handle, from: Point, to: Point }

var pointers = Pointers()
var grabbed = Handle.background
var drag: Drag? = none

// Where each box is drawn. One that's being moved is in its new place.
pub live centers = with_move(store.diagram, @drag)

// While a wire is being drawn, these are its curve and the box that it would join.
pub live loose_wire: Curve? = loose_wire_of(@drag)
pub live target: ComponentId? = target_of(@drag)

// A piece calls this as a press passes through it, on its way to the canvas's `press`.
pub fn grab(handle: Handle) { @grabbed = handle }

// A piece that can be grabbed has this as its `on.pointermove`. Just having that handler makes the
// piece capture the pointer when it's pressed, so a click that slips off its edge is still its own.
// The moves go on to the canvas's `move`.
pub fn keep_pointer() {}

pub fn press(event: PointerEvent) {
  handle = replace(edit @grabbed, :background)
  if event.button != 0 { return }
  @pointers.press(event)
  point = camera.point_under(event)

  // A second finger turns any drag into a pinch.
  @drag = if @pointers.count() == 1 { Drag { handle, from: point, to: point } } else { none }
}

pub fn move(event: PointerEvent) {
  motion = @pointers.move(event) else return
  if motion.pointer_count > 1 or @drag?.handle is some(:background | :wire) {
    camera.follow(motion, event.width, event.height)
  } else if edit @drag is some(drag) {
    drag.to = camera.point_under(event)
  }
}

pub fn release(event: PointerEvent) {
  was_tap = @pointers.lift(event)
  ended = @drag.take() else return
  match ended.handle {
    :background => if was_tap { selection.clear() }
    :wire => {}
    :box(id) => if not was_tap {
      camera.hold()
      store.revise(id, it => it.center = moved(it.center, ended))
    }
    :outlet(from) => if target_of(ended) is some(to) { editing.join(from, to) }
  }
}

pub fn cancel(event: PointerEvent) {
  @pointers.cancel(event)
  abandon()
}

pub fn abandon() { @drag = none }

fn moved(center: Point, held: Drag) -> Point {
  snapped(Point { x: center.x + held.to.x - held.from.x, y: center.y + held.to.y - held.from.y })
}

fn with_move(diagram: Diagram, held: Drag?) -> Centers {
  var shown = Centers()
  for id, box in diagram.components { shown[id] = box.center }
  if held is some(moving) and moving.handle is :box(id) and edit shown.get(id) is some(center) {
    center = moved(center, moving)
  }

  shown
}

fn loose_wire_of(held: Drag?) -> Curve? {
  drawing = try held
  :outlet(id) = drawing.handle else return none
  Curve { start: outlet_of((try store.diagram.components.get(id)).center), end: drawing.to }
}

fn target_of(held: Drag?) -> ComponentId? {
  drawing = try held
  :outlet(from) = drawing.handle else return none
  to = try box_at(store.diagram, drawing.to, 10.0, 6.0)
  if to == from { none } else { to }
}
