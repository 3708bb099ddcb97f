// Adds a duty to the policy, or edits one. Nothing changes until it's saved.
import unicode
import widgets/dialog { Dialog }
import ../rules/policy { Duty, DutyId }
import ../store
import ./duty_ticks { DutyTicks }

pub view DutyDialog(existing: DutyId?, on.close) {
  var name: Text = duty_with(existing)?.name else ""
  var task_text: Text = duty_with(existing)?.task else ""
  var rivals: List<DutyId> = existing.map(id => store.policy.rivals_of(id)) else []
  live trimmed: Text = unicode.trim(@name)
  live is_taken = store.policy.duty_called(@trimmed) is some(other) and other != existing
  live title = if existing is none { "New duty" } else { "Edit duty" }

  fn save() {
    if @trimmed.is_empty() or @is_taken { return }
    duty = Duty { name: @trimmed, task: unicode.trim(@task_text) }
    store.change(work => {
      id = existing else work.policy.add_duty(duty)
      work.policy.reword_duty(id, duty)
      work.policy.set_rivals(id, @rivals)
    })

    on.close()
  }

  <Dialog aria-label={@title} on.close={on.close()}>
    <form on.submit={save()}>
      <h2>{@title}</h2>
      <label>"Name" <input autofocus autocomplete="off" value={edit @name}/></label>
      if @is_taken {
        <p class="danger" role="alert">"Another duty has that name."</p>
      }
      <label>"What to do" <textarea value={edit @task_text}></textarea></label>
      <DutyTicks legend="Duties that it clashes with" ticked={edit @rivals} without={existing}/>
      <footer>
        <button type="button" on.click={on.close()}>"Cancel"</button>
        <button class="primary" disabled={@trimmed.is_empty() or @is_taken}>"Save"</button>
      </footer>
    </form>
  </Dialog>
}

fn duty_with(id: DutyId?) -> Duty? { store.policy.duties.get(try id) }
