// Which part of the diagram the canvas shows.
import page
import extra/gestures { Motion, Placement }
import ../rules/diagram { Point }
import ../store
import ./geometry { Area, extent_of }

// Until someone pans or zooms, the canvas fits the whole diagram.
var chosen: Area? = none

pub live area = @chosen else extent_of(store.diagram)

pub fn show_all() { @chosen = none }

// Keeps the view still, so that it doesn't shift under a box that's being moved.
pub fn hold() { @chosen = @area }

// Puts a point in the middle of the canvas, with the boxes at their full size.
pub fn close_in_on(center: Point) {
  frame = page.rect("#canvas") else return
  (width, height) = (frame.width, frame.height)
  @chosen = Area { left: center.x - width / 2.0, top: center.y - height / 2.0, width, height }
}

pub fn point_under(event: PointerEvent) -> Point {
  (x, y) = placement_in(event.width, event.height).point_under(event.x, event.y)
  Point { x, y }
}

pub fn follow(motion: Motion, width: F64, height: F64) {
  var placement = placement_in(width, height)
  placement.follow(motion, min_scale: min(placement.scale, 0.2), max_scale: 3.0)
  (left, top) = placement.point_under(0.0, 0.0)
  @chosen = Area { left, top, width: width / placement.scale, height: height / placement.scale }
}

// The arrows pan, and + and - zoom.
pub fn press(event: KeyEvent) {
  frame = page.rect("#canvas") else return
  motion = gestures.key(event, frame.width, frame.height) else return
  event.prevent_default()
  if motion.scale == 0.0 { show_all() } else { follow(motion, frame.width, frame.height) }
}

// A factor of zero shows the whole diagram.
pub fn zoom_by(factor: F64) {
  if factor == 0.0 { return show_all() }
  frame = page.rect("#canvas") else return
  follow(
    Motion { x: frame.width / 2.0, y: frame.height / 2.0, scale: factor },
    frame.width,
    frame.height,
  )
}

// This is how an <svg> of the given size centers and scales its viewBox.
fn placement_in(width: F64, height: F64) -> Placement {
  scale = min(width / @area.width, height / @area.height)
  Placement {
    x: width / 2.0 - (@area.left + @area.width / 2.0) * scale,
    y: height / 2.0 - (@area.top + @area.height / 2.0) * scale,
    scale,
  }
}
