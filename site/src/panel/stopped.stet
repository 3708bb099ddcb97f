// What's wired to a product and doesn't reach it.
import icons { Icon }
import ../reviewing
import ../rules/report { describe_unknown }
import ../rules/review { Review }
import ../rules/stops { Stop, unknown_but_unshipped }
import ../selection { Subject }
import ../store

pub view Cautions(review: Review) {
  live unknown = unknown_but_unshipped(review, store.work)

  if @unknown.is_empty() { return }
  <section>
    <h3>"Worth checking"</h3>
    <ul class="cautions">
      for id in @unknown {
        <li>
          <Icon name={icons.circle_question_mark}/>
          <span>
            "{describe_unknown(store.work, review.product, id)} It doesn't ship, so it doesn't block approval."
          </span>
        </li>
      }
    </ul>
  </section>
}

pub view Stopped() {
  if reviewing.stops.is_empty() { return }
  <section>
    <h3>"Not owed: stopped on the way"</h3>
    <div class="stops">
      for stop in reviewing.stops key (stop.term.source, stop.term.duty) { <StopRow stop={stop}/> }
    </div>
  </section>
}

view StopRow(stop: Stop) {
  (term, barrier) = (stop.term, stop.barrier)
  subject = Subject.duty(term.source, term.duty)

  <button
    class="plain source"
    aria-pressed={selection.subject == subject}
    on.click={selection.toggle(subject)}
  >
    <span>
      <b>{store.policy.duties[term.duty].name}</b>" from {store.diagram.title_of(term.source)}"
    </span>
    <span class="hops">
      <span class="kind-{barrier.kind.name}">
        "Can't cross the "
        <i>{barrier.kind.label}</i>
        " wire into {store.diagram.title_of(barrier.to)}"
      </span>
    </span>
  </button>
}
