// Where the boxes and the wires are drawn, in the diagram's own units.
import ../rules/diagram { Diagram, Origin, Point }
import ../rules/wires { ComponentId }

pub const box_width = 184.0
pub const box_height = 56.0
pub const column_spacing = 320.0
pub const row_spacing = 80.0
pub const label_width = 74.0
pub const label_height = 20.0

// The outermost centers of some boxes.
pub data Bounds { left: F64, top: F64, right: F64, bottom: F64 }

pub fn Bounds.of(centers: [Point]) -> Bounds {
  (xs, ys) = (centers.map(center => center.x), centers.map(center => center.y))
  Bounds {
    left: xs.min() else 0.0,
    top: ys.min() else 0.0,
    right: xs.max() else 0.0,
    bottom: ys.max() else 0.0,
  }
}

// These two measure to the boxes' outer edges.
pub fn Bounds.width(self) -> F64 { @right - @left + box_width }

pub fn Bounds.height(self) -> F64 { @bottom - @top + box_height }

fn bounds_in(diagram: Diagram) -> Bounds {
  Bounds.of(diagram.components.map((_, box) => box.center))
}

// A part of the diagram for the canvas to show.
pub data Area { left: F64, top: F64, width: F64, height: F64 }

const margins = 56.0

// Returns an area that shows every box. It has a least size, so that a lone box isn't blown up.
pub fn extent_of(diagram: Diagram) -> Area {
  bounds = bounds_in(diagram)
  (width, height) = (max(bounds.width() + margins, 720.0), max(bounds.height() + margins, 400.0))
  Area {
    left: (bounds.left + bounds.right - width) / 2.0,
    top: (bounds.top + bounds.bottom - height) / 2.0,
    width,
    height,
  }
}

// Returns the topmost box that's at a point, or within a margin of it.
pub fn box_at(
  diagram: Diagram,
  point: Point,
  margin_x: F64 = 0.0,
  margin_y: F64 = 0.0,
) -> ComponentId? {
  diagram.components.keys().last_where(id => {
    center = diagram.components[id].center
    (center.x - point.x).abs() <= box_width / 2.0 + margin_x
      and (center.y - point.y).abs() <= box_height / 2.0 + margin_y
  })
}

pub const grid = 8.0

pub fn snapped(point: Point) -> Point {
  Point { x: (point.x / grid).round() * grid, y: (point.y / grid).round() * grid }
}

// Returns the highest free place in the diagram's right column for a product, or else in its left.
pub fn free_place(diagram: Diagram, origin: Origin) -> Point {
  claim terminates

  bounds = bounds_in(diagram)
  var place = Point {
    x: if origin == :product { bounds.right } else { bounds.left },
    y: bounds.top,
  }

  // Products don't share a column with what goes into them, so that wires run left to right.
  is_mixed = diagram.components.any(
    (_, it) => it.center.x == place.x and (it.origin == :product) != (origin == :product)
  )
  if is_mixed {
    place.x += if origin == :product { column_spacing } else { -column_spacing }
  }

  // A box is in the way of two rows at most.
  for _ in 0..2 * diagram.components.size {
    if box_at(diagram, place, box_width / 2.0, box_height * 0.75) is none { break }
    place.y += row_spacing
  }

  place
}

// A curve leaves its start and meets its end heading right.
pub data Curve { start: Point, end: Point }

pub fn outlet_of(center: Point) -> Point { Point { x: center.x + box_width / 2.0, y: center.y } }

// How far the curve's control points are from its ends.
pub fn Curve.pull(self) -> F64 { ((@end.x - @start.x).abs() / 2.0).clamp(48.0, 200.0) }

pub fn Curve.point_at(self, t: F64) -> Point {
  u = 1.0 - t
  toward_end = t * t * (3.0 * u + t)
  Point {
    x: @start.x + (@end.x - @start.x) * toward_end + 3.0 * u * t * (u - t) * @pull(),
    y: @start.y + (@end.y - @start.y) * toward_end,
  }
}

// SVG text doesn't cut itself short.
pub fn shortened(text: Str, most_chars: Int) -> Text {
  if text.char_count() <= most_chars { return text }
  var kept = ""
  for char in text.chars {
    if kept.char_count() == most_chars - 1 { break }
    kept.push_char(char)
  }

  "{kept}…"
}
