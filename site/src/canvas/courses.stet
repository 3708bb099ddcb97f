// Where the wires and their labels go. There may be many thousands, so they're worked out together,
// and none looks through all the other wires or all the boxes.
import ../rules/diagram { Point }
import ../rules/wires { ComponentId, Wire }
import ./geometry { Area, Curve, box_height, box_width, label_height, label_width, outlet_of }

pub type Centers = Map<ComponentId, Point>

pub data Course { wire: Wire, curve: Curve, label: Point }

pub fn courses_of(wires: [Wire], centers: Centers) -> List<Course> {
  (arrows, crowd) = (arrow_places(wires, centers), Crowd.of(centers))
  List.filled_by(wires.size, at => {
    curve = Curve { start: outlet_of(centers[wires[at].from]), end: arrows[at] }
    Course { wire: wires[at], curve, label: label_place(curve, crowd) }
  })
}

const arrow_length = 9.0

// The wires into a box are spread down its left edge in the order of their sources, so as not to
// cross.
fn arrow_places(wires: [Wire], centers: Centers) -> List<Point> {
  var arrivals = Map<ComponentId, List<Int>>()
  for at, wire in wires { arrivals.get_or_insert(wire.to, []).push(at) }

  heights = wires.map(wire => centers[wire.from].y)
  var arrows = List.filled(wires.size, Point { x: 0.0, y: 0.0 })
  for to, edit arriving in arrivals {
    arriving.sort_with((a, b) => heights[a] < heights[b])
    for place, at in arriving {
      share = F64(place + 1) / F64(arriving.size + 1)
      arrows[at] = Point {
        x: centers[to].x - box_width / 2.0 - arrow_length,
        y: centers[to].y + (share - 0.5) * box_height,
      }
    }
  }

  arrows
}

// Returns the place nearest the curve's middle where no box would cover a label.
fn label_place(curve: Curve, crowd: Crowd) -> Point {
  stops = [0.5, 0.4, 0.6, 0.3, 0.7, 0.2, 0.8, 0.12, 0.88]
  curve.point_at(stops.first_where(t => not crowd.covers_label_at(curve.point_at(t))) else 0.5)
}

// A box covers some of a label whose center is this near its own.
const clearance = Point { x: (box_width + label_width) / 2.0, y: (box_height + label_height) / 2.0 }

// The boxes' centers, by the column and then the row of a grid. A cell is as large as the clearance
// on both sides, so only the boxes in four cells can cover a label.
type Crowd { cells: Map<Int, Map<Int, List<Point>>> }

fn Crowd.of(centers: Centers) -> Crowd {
  var cells = Map<Int, Map<Int, List<Point>>>()
  for _, center in centers {
    edit column = cells.get_or_insert(cell_of(center.x, clearance.x), Map())
    column.get_or_insert(cell_of(center.y, clearance.y), []).push(center)
  }

  Crowd { cells }
}

fn Crowd.covers_label_at(self, place: Point) -> Bool {
  (dx, dy) = (clearance.x, clearance.y)
  for x in cell_of(place.x - dx, dx)..=cell_of(place.x + dx, dx) {
    column = @cells.get(x) else continue
    for y in cell_of(place.y - dy, dy)..=cell_of(place.y + dy, dy) {
      near = column.get(y) else continue
      if near.any(it => (it.x - place.x).abs() <= dx and (it.y - place.y).abs() <= dy) {
        return true
      }
    }
  }

  false
}

// Boxes that are further out than a million cells share the outermost ones.
fn cell_of(position: F64, half: F64) -> Int {
  (position / (2.0 * half)).floor().to_int_clamped(-1_000_000, 1_000_000)
}

// The browser takes too long over more arrows and labels than this, and they're too small to read
// by the time that so many are in view.
const most_in_detail = 2000

// Says of each wire whether it's drawn with its arrow and its label. In a large diagram, only those
// near the view are.
pub fn in_detail(courses: [Course], view: Area, most: Int = most_in_detail) -> List<Bool> {
  if courses.size <= most { return List.filled(courses.size, true) }
  near = courses.map(course => is_near(course.curve, view))
  if near.count(it => it) <= most { near } else { List.filled(courses.size, false) }
}

// A curve strays from its ends by less than its pull, and so does a label on it.
fn is_near(curve: Curve, view: Area) -> Bool {
  (start, end, margin) = (curve.start, curve.end, curve.pull())
  min(start.x, end.x) - margin <= view.left + view.width
    and max(start.x, end.x) + margin >= view.left
    and min(start.y, end.y) - margin <= view.top + view.height
    and max(start.y, end.y) + margin >= view.top
}
