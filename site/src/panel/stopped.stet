// The duties that are wired to a product and don't reach it.
import ../reviewing
import ../rules/stops { Stop }
import ../store
import ./path_button { PathButton }

pub view Stopped() {
  if reviewing.stops.is_empty() { return }
  <section>
    <h3>"Not owed: stopped on the way"</h3>
    <div class="stops">
      for stop in reviewing.stops key (stop.term.source, stop.term.duty) { <StopRow stop={stop}/> }
    </div>
  </section>
}

view StopRow(stop: Stop) {
  (term, barrier) = (stop.term, stop.barrier)

  <PathButton source={term.source} duty={term.duty}>
    <span>
      <b>{store.policy.duties[term.duty].name}</b>" from {store.diagram.title_of(term.source)}"
    </span>
    <span class="hops">
      <span class="kind-{barrier.kind.name}">
        "Can't cross the "
        <i>{barrier.kind.label}</i>
        " wire into {store.diagram.title_of(barrier.to)}"
      </span>
    </span>
  </PathButton>
}
