// What the reviewer is looking at. It's kept by id and looked up afresh, so that an edit can't
// leave a path on show that's no longer true.
import ./reviewing
import ./rules/obligations { Obligation }
import ./rules/policy { DutyId }
import ./rules/stops { Stop }
import ./rules/wires { ComponentId, Wire }
import ./store

pub type Subject =
  | component(ComponentId)
  | wire(from: ComponentId, to: ComponentId)
  | duty(source: ComponentId, duty: DutyId)

pub table Screen | label: Str {
  diagram        | "Diagram"
  policy         | "Policy"
}

pub var screen = Screen.diagram
pub var subject: Subject? = none

pub live component: ComponentId? = if @subject is some(:component(id)) { id } else { none }
pub live wire: Wire? = store.diagram.wires.first_where(it => @subject == :wire(it.from, it.to))

live obligations: List<Obligation> = reviewing.verdict?.review.obligations else []

live obligation: Obligation? = @obligations.first_where(it => @subject == :duty(it.source, it.duty))

live stop: Stop? =
  reviewing.stops.first_where(it => @subject == :duty(it.term.source, it.term.duty))

// The wires that the selected duty crosses, and the one that stops it.
pub live crossed: List<Wire> = @obligation?.path else @stop?.crossed else []
pub live barrier: Wire? = @stop?.barrier
pub live trail: List<Wire> = if @barrier is some(last) { @crossed + [last] } else { @crossed }

// Selecting a product also turns the review to it.
pub fn select(next: Subject) {
  @screen = :diagram
  @subject = next
  if next is :component(id) and reviewing.statuses.has(id) { reviewing.turn_to(id) }
}

pub fn clear() { @subject = none }

pub fn toggle(next: Subject) {
  if @subject == next { return clear() }
  select(next)

  // On a phone, the canvas may be far above the review.
  Window.scroll_into_view("canvas")
}

// Nothing stays selected out of sight.
pub fn go_to(next: Screen) {
  @screen = next
  clear()
}

// While a trail is lit, the components that aren't on it fade.
pub fn is_faded(id: ComponentId) -> Bool {
  not @trail.is_empty() and not @trail.any(wire => wire.from == id or wire.to == id)
}
