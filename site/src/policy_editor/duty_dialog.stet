// Adds a duty to the policy, or edits one. Nothing changes until it's saved.
import unicode
import ../rules/policy { Duty, DutyId }
import ../store
import ./draft_dialog { DraftDialog }
import ./duty_ticks { DutyTicks }

data DutyDraft { name: Text = "", task: Text = "", rivals: List<DutyId> = [] }

pub view DutyDialog(existing: DutyId?, on.close) {
  var opened = draft_of(existing)
  var draft = draft_of(existing)
  live trimmed: Text = unicode.trim(@draft.name)
  live is_taken = store.policy.duty_called(@trimmed) is some(other) and other != existing
  live title = if existing is none { "New duty" } else { "Edit duty" }

  fn save() {
    if @trimmed.is_empty() or @is_taken { return }
    duty = Duty { name: @trimmed, task: unicode.trim(@draft.task) }
    store.change(work => {
      id = existing else work.policy.add_duty(duty)
      work.policy.reword_duty(id, duty)
      work.policy.set_rivals(id, @draft.rivals)
    })

    on.close()
  }

  <DraftDialog title={@title} is_changed={@draft != @opened} on.close={on.close()}>
    <form on.submit={save()}>
      <h2>{@title}</h2>
      <label>"Name" <input autofocus autocomplete="off" value={edit @draft.name}/></label>
      if @is_taken {
        <p class="danger" role="alert">"Another duty has that name."</p>
      }
      <label>"What to do" <textarea value={edit @draft.task}></textarea></label>
      <DutyTicks legend="Duties that it clashes with" ticked={edit @draft.rivals} without={existing}/>
      <footer>
        <button type="button" on.click={on.close()}>"Cancel"</button>
        <button class="primary" disabled={@trimmed.is_empty() or @is_taken}>"Save"</button>
      </footer>
    </form>
  </DraftDialog>
}

fn draft_of(existing: DutyId?) -> DutyDraft {
  id = existing else return DutyDraft {}
  duty = store.policy.duties.get(id) else return DutyDraft {}
  DutyDraft { name: duty.name, task: duty.task, rivals: store.policy.rivals_of(id) }
}
