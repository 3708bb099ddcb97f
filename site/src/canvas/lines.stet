// The wires on the canvas.
import ../reviewing
import ../rules/wires { Wire }
import ../selection
import ../store
import ./camera
import ./courses { Course, courses_of, in_detail }
import ./dragging
import ./geometry { Curve, label_height, label_width }

// Each of these is only worked out again if what it reads has changed. So an edit that moves no
// box, and changes no wire, lays out nothing.
live wires = store.diagram.wires
live courses = courses_of(@wires, dragging.centers)
live titles = Map.of(store.diagram.components.keys(), id => (id, store.diagram.title_of(id)))
live troubled = reviewing.verdict?.review.wires_in_conflict() else Set<Wire>()
live detailed = in_detail(@courses, camera.area)

// Each wire is given just what it shows, so that an edit elsewhere doesn't redraw it.
pub view WireLines() {
  (marked, close, trail) = (@troubled, @detailed, Set.of(selection.trail))

  for at, course in @courses key (course.wire.from, course.wire.to) {
    wire = course.wire
    (is_troubled, is_selected, is_traced) =
      (marked.has(wire), selection.wire == wire, trail.has(wire))
    is_faded = not trail.is_empty() and not is_traced
    if close[at] or is_troubled or is_selected or is_traced {
      <WireLine
        course={course}
        is_troubled={is_troubled}
        is_selected={is_selected}
        is_lit={is_traced and selection.barrier != wire}
        is_barrier={selection.barrier == wire}
        is_faded={is_faded}
      />
    } else {
      <BareLine course={course} is_faded={is_faded}/>
    }
  }
}

// A wire with no arrow or label. There may be many thousands, so it's one element, with no group
// round it that could share `WireLine`'s attributes.
view BareLine(course: Course, is_faded: Bool) {
  <CurvePath
    class="wire stroke kind-{course.wire.kind.name}"
    class.faded={is_faded}
    curve={course.curve}
    role="button"
    tabindex="0"
    aria-label={words_for(course.wire)}
    aria-pressed={false}
    on.pointerdown={dragging.grab(:wire)}
    on.pointermove={dragging.keep_pointer()}
    on.click={select(course.wire)}
    on.keydown={press(course.wire, event)}
  />
}

view WireLine(
  course: Course,
  is_troubled: Bool,
  is_selected: Bool,
  is_lit: Bool,
  is_barrier: Bool,
  is_faded: Bool,
) {
  Course { wire, curve, label } = course

  <g
    class="wire kind-{wire.kind.name}"
    class.troubled={is_troubled}
    class.lit={is_lit}
    class.barrier={is_barrier}
    class.faded={is_faded}
    role="presentation"
    on.pointerdown={dragging.grab(:wire)}
    on.pointermove={dragging.keep_pointer()}
    on.click={select(course.wire)}
  >
    <CurvePath class="halo" curve={curve}/>
    <CurvePath class="stroke" curve={curve}/>
    if is_lit { <CurvePath class="current" curve={curve}/> }
    <path class="arrow" d="M{curve.end.x} {curve.end.y}v-5l9 5l-9 5z"/>
    <g
      class="label"
      role="button"
      tabindex="0"
      aria-label={words_for(course.wire)}
      aria-pressed={is_selected}
      on.keydown={press(course.wire, event)}
    >
      <rect
        x={label.x - label_width / 2.0}
        y={label.y - label_height / 2.0}
        width={label_width}
        height={label_height}
        rx="10"
      />
      <text x={label.x} y={label.y + 4.0}>
        if is_barrier { "Stops here" } else { {wire.kind.label} }
      </text>
    </g>
  </g>
}

fn select(wire: Wire) { selection.select(:wire(wire.from, wire.to)) }

fn press(wire: Wire, event: KeyEvent) {
  if event.shift or event.key is not ("Enter" | " ") { return }
  select(wire)

  // Space would scroll the page.
  if event.key == " " { event.prevent_default() }
}

// With `get`, a new name only redraws the wires of its own box.
fn words_for(wire: Wire) -> Text? {
  "{try @titles.get(wire.from)} is {wire.kind.phrase} {try @titles.get(wire.to)}"
}

pub view CurvePath(curve: Curve, ...path) {
  (start, end, pull) = (curve.start, curve.end, curve.pull())
  <path
    d="M{start.x} {start.y}C{start.x + pull} {start.y} {end.x - pull} {end.y} {end.x} {end.y}"
    ...
  />
}
