// A product's license choices, with what each alternative would lead to.
import icons { Icon }
import ../rules/choices { Alternative, Choice, Choices, choices_for }
import ../rules/plans { Plan, advise }
import ../rules/policy { DutyId }
import ../rules/review { Review }
import ../rules/wires { ComponentId }
import ../store

pub view Alternatives(review: Review) {
  live choices = choices_for(review, store.work)

  if @choices.open.is_empty() {
    <p class="empty">"Nothing that's wired to this product offers a choice of licenses."</p>
  } else {
    <Suggestions choices={@choices} product={review.product}/>
    <section>
      <h3>"One at a time"</h3>
      <p class="muted">"Each count is what the product would have if the other picks stayed."</p>
      for choice in @choices.open {
        <ChoiceCard choice={choice} choices={@choices} product={review.product}/>
      }
    </section>
  }
}

view Suggestions(choices: Choices, product: ComponentId) {
  live advice = advise(choices, store.work, product)

  <section class="advice">
    <h3>"Better combinations"</h3>
    <p class="muted">
      if not @advice.tried_all {
        "There were too many combinations to try them all, so a better one may exist."
      } else if @advice.plans.is_empty() {
        "No switch to licenses in the policy does better than your picks."
      } else {
        "Every combination of known licenses was weighed. The best is first."
      }
    </p>
    for i, plan in @advice.plans key i { <PlanCard plan={plan} product={product}/> }
  </section>
}

view PlanCard(plan: Plan, product: ComponentId) {
  fn apply() {
    store.change(
      work => for switch in plan.switches { work.pick(product, switch.component, switch.license) }
    )
  }

  <article class="plan">
    <ul>
      for switch in plan.switches {
        <li>"Take " <b>{store.diagram.title_of(switch.component)}</b> " under {switch.license}"</li>
      }
    </ul>
    <small class="muted">"Then it owes: {duty_names(plan.burden.duties) else "nothing"}"</small>
    <footer>
      <ProblemCount count={plan.problem_count}/>
      <button class="small" on.click={apply()}><Icon name={icons.check}/>"Use these"</button>
    </footer>
  </article>
}

view ChoiceCard(choice: Choice, choices: Choices, product: ComponentId) {
  title = store.diagram.title_of(choice.component)

  <div class="choice" role="radiogroup" aria-label="License for {title}">
    <h4>{title}</h4>
    for alternative in choice.alternatives {
      <label>
        <input
          type="radio"
          name="choice-{choice.component}"
          aria-label="{title} under {alternative.license}"
          checked={alternative == choice.in_use}
          disabled={not alternative.is_known}
          on.change={store.change(
            work => work.pick(product, choice.component, alternative.license)
          )}
        />
        <span>{alternative.license}<small>{what_it_brings(alternative)}</small></span>
        if alternative.is_known {
          burden = choices.burden_with(choice.component, alternative)
          <ProblemCount count={burden.problem_count(store.work, product)}/>
        }
      </label>
    }
  </div>
}

view ProblemCount(count: Int) {
  <span class="badge" class.danger={count > 0} class.success={count == 0}>
    if count == 0 { "No problems" } else { {count.with_noun("problem", "problems")} }
  </span>
}

fn what_it_brings(alternative: Alternative) -> Text {
  if not alternative.is_known { return "Not in the policy" }
  duty_names(alternative.burden.duties) else "No duty reaches this product"
}

fn duty_names(duties: [DutyId]) -> Text? {
  if duties.is_empty() { none } else { duties.map(id => store.policy.duties[id].name).join(", ") }
}
