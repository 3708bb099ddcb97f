import ../rules/policy { DutyId }
import ../store

// A checkbox for each of the policy's duties.
pub view DutyTicks(legend: Str, edit ticked: List<DutyId>, without: DutyId? = none) {
  <fieldset class="duty-ticks">
    <legend>{legend}</legend>
    for id, duty in store.policy.duties {
      if id == without { continue }
      <label>
        <input
          type="checkbox"
          checked={@ticked.has(id)}
          on.change={if checked { @ticked.push(id) } else { @ticked.retain(it => it != id) }}
        />
        {duty.name}
      </label>
    }
  </fieldset>
}
