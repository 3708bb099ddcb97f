// Which product is under review, and the verdict on each.
import ./rules/approval { Verdict, verdict_on }
import ./rules/stops { Stop, stops_for }
import ./rules/wires { ComponentId }
import ./store

var wanted: ComponentId? = none

pub live verdicts = Map.of(store.diagram.products(), id => (id, verdict_on(store.work, id)))

// This falls back on the first product, as when the one that was wanted has been deleted.
pub live product: ComponentId? = if @wanted is some(id) and @verdicts.has(id) {
  id
} else {
  @verdicts.keys().first()
}

pub live verdict: Verdict? = if @product is some(id) { @verdicts.get(id) } else { none }

pub live stops: List<Stop> = @verdict.map(it => stops_for(it.review, store.work)) else []

pub fn turn_to(id: ComponentId) { @wanted = id }
