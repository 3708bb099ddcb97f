// A product's problems, and the duties that it owes.
import icons { Icon }
import ../rules/obligations { Obligation }
import ../rules/policy { DutyId }
import ../rules/report { describe_conflict, describe_mismarked, describe_twins, describe_unknown }
import ../rules/review { Review, duties_in }
import ../rules/waiving { take_back }
import ../rules/wires { ComponentId, Wire }
import ../selection
import ../store
import ./cautions { Cautions }
import ./path_button { PathButton }
import ./stopped { Stopped }
import ./waive_dialog { ask_to_waive }

pub view Findings(review: Review) {
  live duties =
    duties_in(review.obligations, store.work).sorted_by(id => not review.is_in_conflict(id))

  if review.problem_count() > 0 { <Problems review={review}/> }
  if not review.waived.is_empty() { <WaivedList review={review}/> }
  <Cautions review={review}/>
  <section>
    <h3>"What it owes"</h3>
    if @duties.is_empty() {
      <p class="muted">"No duty reaches this product."</p>
    } else {
      <p class="muted">"Pick a source to see its path in the diagram."</p>
    }
    for id in @duties { <DutyCard id={id} review={review}/> }
  </section>
  <Stopped/>
}

view Problems(review: Review) {
  <section>
    <h3>"What blocks it"</h3>
    <ul class="problems">
      for id in review.unknown {
        <li>
          <Icon name={icons.circle_question_mark}/>
          <span>{describe_unknown(store.work, review.product, id)}</span>
          <FixButton id={id}/>
        </li>
      }
      for id in review.mismarked {
        <li>
          <Icon name={icons.tag}/>
          <span>{describe_mismarked(id, store.diagram)}</span>
          <FixButton id={id}/>
        </li>
      }
      for _, boxes in review.twins {
        <li>
          <Icon name={icons.files}/>
          <span>{describe_twins(boxes, store.diagram)}</span>
        </li>
      }
      for conflict in review.conflicts key conflict {
        words = describe_conflict(conflict, store.policy)
        <li>
          <Icon name={icons.zap}/>
          <span>{words}</span>
          <button
            class="link"
            aria-label="Waive: {words}"
            on.click={ask_to_waive(review.product, conflict)}
          >
            "Waive"
          </button>
        </li>
      }
    </ul>
    if review.problem_count() > review.conflicts.size {
      <p class="muted">"Only a conflict can be waived. Any other problem has to be fixed."</p>
    }
  </section>
}

view WaivedList(review: Review) {
  <section>
    <h3>"Waived"</h3>
    <ul class="waived">
      for waived in review.waived {
        words = describe_conflict(waived.conflict, store.policy)
        <li>
          <Icon name={icons.scale}/>
          <span>{words}<small>"Reason: {waived.reason}"</small></span>
          <button
            class="link"
            aria-label="Take back: {words}"
            on.click={store.change(work => take_back(edit work, review.product, waived.conflict))}
          >
            "Take back"
          </button>
        </li>
      }
    </ul>
  </section>
}

view FixButton(id: ComponentId) {
  <button
    class="link"
    aria-label="Fix {store.diagram.title_of(id)}"
    on.click={edit_licenses_of(id)}
  >
    "Fix"
  </button>
}

fn edit_licenses_of(id: ComponentId) {
  selection.select(:component(id))
  Window.focus("offers")
}

view DutyCard(id: DutyId, review: Review) {
  duty = store.policy.duties.get(id) else return

  <article class="duty">
    <header>
      <h4>{duty.name}</h4>
      if review.is_in_conflict(id) { <span class="badge danger">"In conflict"</span> }
      <p>{duty.task}</p>
    </header>
    for owed in review.obligations_for(id) key owed.source { <OwedRow owed={owed}/> }
  </article>
}

view OwedRow(owed: Obligation) {
  <PathButton source={owed.source} duty={owed.duty}>
    <span><b>{store.diagram.title_of(owed.source)}</b>" under {owed.license}"</span>
    <Hops path={owed.path}/>
  </PathButton>
}

view Hops(path: List<Wire>) {
  <span class="hops">
    for wire in path key wire.to {
      <span class="kind-{wire.kind.name}">
        <i>"{wire.kind.label} → "</i>"{store.diagram.title_of(wire.to)} "
      </span>
    }
  </span>
}
