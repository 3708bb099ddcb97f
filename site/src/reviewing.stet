// Which product is under review, the verdict on it, and the status of each.
import ./rules/approval { Verdict, verdict_on }
import ./rules/statuses { Statuses }
import ./rules/stops { Stop, stops_for }
import ./rules/wires { ComponentId }
import ./store

var wanted: ComponentId? = none

// This only saves work. `latest` is right whichever version it's for.
var earlier = Statuses.of(store.work)

live latest = @earlier.after(store.work)

task catch_up {
  restart on store.work

  @earlier = @latest
}

pub live statuses = @latest.by_product

// This falls back on the first product, as when the one that was wanted has been deleted.
pub live product: ComponentId? = if @wanted is some(id) and @statuses.has(id) {
  id
} else {
  @statuses.keys().first()
}

pub live verdict: Verdict? = @product.map(id => verdict_on(store.work, id))

pub live stops: List<Stop> = @verdict.map(it => stops_for(it.review, store.work)) else []

pub fn turn_to(id: ComponentId) { @wanted = id }
