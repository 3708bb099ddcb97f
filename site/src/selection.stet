// What the reviewer is looking at. It's kept by id and looked up afresh, so that an edit can't
// leave a path on show that's no longer true.
import ./reviewing
import ./rules/obligations { Obligation }
import ./rules/policy { DutyId }
import ./rules/wires { ComponentId, Wire }

pub type Subject = obligation(source: ComponentId, duty: DutyId)

pub var subject: Subject? = none

live obligations: List<Obligation> = reviewing.verdict?.review.obligations else []

pub live obligation: Obligation? =
  @obligations.first_where(it => @subject == :obligation(it.source, it.duty))

// The wires to light up on the canvas.
pub live trail: List<Wire> = @obligation?.path else []

pub fn toggle(next: Subject) {
  @subject = if @subject == next { none } else { next }
}

// While a trail is lit, the components that aren't on it fade.
pub fn is_faded(id: ComponentId) -> Bool {
  not @trail.is_empty() and not @trail.any(wire => wire.from == id or wire.to == id)
}
