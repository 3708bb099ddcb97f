// A wire on the canvas.
import ../reviewing
import ../rules/diagram { Diagram }
import ../rules/report { describe_path }
import ../rules/wires { Wire }
import ../selection
import ./dragging
import ./geometry { Curve, curve_of, label_height, label_width }

pub view WireLine(wire: Wire, diagram: Diagram) {
  live curve = curve_of(wire, diagram)
  live is_lit = selection.crossed.has(wire)
  live is_barrier = selection.barrier == wire
  live place = @curve.label_place(diagram)
  live carries_conflict =
    reviewing.verdict is some(verdict) and verdict.review.conflicts_cross(wire)

  fn select() { selection.select(:wire(wire.from, wire.to)) }

  <g
    class="wire kind-{wire.kind.name}"
    class.troubled={@carries_conflict}
    class.lit={@is_lit}
    class.barrier={@is_barrier}
    class.faded={not selection.trail.is_empty() and not selection.trail.has(wire)}
    role="presentation"
    on.pointerdown={dragging.grab(:wire)}
    on.pointermove={}
    on.click={select()}
  >
    <CurvePath class="halo" curve={@curve}/>
    <CurvePath class="stroke" curve={@curve}/>
    if @is_lit { <CurvePath class="current" curve={@curve}/> }
    <path class="arrow" d="M{@curve.end.x} {@curve.end.y}v-5l9 5l-9 5z"/>
    <g
      class="label"
      transform="translate({@place.x} {@place.y})"
      role="button"
      tabindex="0"
      aria-label={describe_path([wire], diagram)}
      aria-pressed={selection.wire == wire}
      on.keydown.enter={select()}
      on.keydown.space.prevent={select()}
    >
      <rect
        x={-label_width / 2.0}
        y={-label_height / 2.0}
        width={label_width}
        height={label_height}
        rx="10"
      />
      <text y="4">
        if @is_barrier { "Stops here" } else { {wire.kind.label} }
      </text>
    </g>
  </g>
}

pub view CurvePath(curve: Curve, ...path) {
  (start, end, pull) = (curve.start, curve.end, curve.pull())
  <path
    d="M{start.x} {start.y}C{start.x + pull} {start.y} {end.x - pull} {end.y} {end.x} {end.y}"
    ...
  />
}
