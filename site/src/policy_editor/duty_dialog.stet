// Adds a duty to the policy, or edits one. Nothing changes until it's saved.
import unicode
import ../draft_dialog { DraftDialog }
import ../rules/policy { Duty, DutyId }
import ../store
import ./duty_ticks { DutyTicks }

data DutyDraft { name: Text = "", task: Text = "", rivals: List<DutyId> = [] }

pub view DutyDialog(existing: DutyId?, on.close) {
  var opened = draft_of(existing)
  var draft = draft_of(existing)
  live trimmed: Text = unicode.trim(@draft.name)
  live is_taken = store.policy.duty_called(@trimmed) is some(other) and other != existing
  live can_save = not @trimmed.is_empty() and not @is_taken
  live title = if existing is none { "New duty" } else { "Edit duty" }

  fn save() {
    if not @can_save { return }
    duty = Duty { name: @trimmed, task: unicode.trim(@draft.task) }
    is_saved = store.change(work => {
      // One that another tab has deleted is added again.
      id = if existing is some(kept) and work.policy.duties.has(kept) {
        kept
      } else {
        work.policy.add_duty(duty)
      }

      work.policy.reword_duty(id, duty)
      work.policy.set_rivals(id, @draft.rivals)
    })

    if is_saved { on.close() }
  }

  <DraftDialog
    title={@title}
    can_save={@can_save}
    is_changed={@draft != @opened}
    is_outdated={draft_of(existing) != @opened}
    on.save={save()}
    on.close={on.close()}
  >
    <label>"Name" <input autofocus autocomplete="off" value={edit @draft.name}/></label>
    if @is_taken {
      <p class="danger" role="alert">"Another duty has that name."</p>
    }
    <label>"What to do" <textarea value={edit @draft.task}></textarea></label>
    <DutyTicks legend="Duties that it clashes with" ticked={edit @draft.rivals} without={existing}/>
  </DraftDialog>
}

fn draft_of(existing: DutyId?) -> DutyDraft {
  id = existing else return DutyDraft {}
  duty = store.policy.duties.get(id) else return DutyDraft {}
  DutyDraft { name: duty.name, task: duty.task, rivals: store.policy.rivals_of(id) }
}
