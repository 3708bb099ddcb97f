// Adds a license to the policy, or edits one. Nothing changes until it's saved.
import unicode
import ../draft_dialog { DraftDialog }
import ../rules/policy { DutyId, License }
import ../store
import ./duty_ticks { DutyTicks }

data LicenseDraft { name: Text = "", notice: Text = "", duties: List<DutyId> = [] }

pub view LicenseDialog(existing: Text?, on.close) {
  var opened = draft_of(existing)
  var draft = draft_of(existing)
  live trimmed: Text = unicode.trim(@draft.name)
  live is_taken = store.policy.license_called(@trimmed) is some(other) and other != existing
  live can_save = not @trimmed.is_empty() and not @is_taken
  live title = if existing is none { "New license" } else { "Edit license" }

  fn save() {
    if not @can_save { return }
    is_saved = store.change(work => {
      if existing is some(before) { work.rename_license(before, @trimmed) }
      work.policy.put_license(@trimmed, unicode.trim(@draft.notice), @draft.duties)
      work.respell_offers()
    })

    if is_saved { on.close() }
  }

  <DraftDialog
    title={@title}
    can_save={@can_save}
    is_changed={@draft != @opened}
    is_outdated={draft_of(existing) != @opened}
    on.save={save()}
    on.close={on.close()}
  >
    <label>"Name" <input autofocus autocomplete="off" value={edit @draft.name}/></label>
    if @is_taken {
      <p class="danger" role="alert">"Another license has that name."</p>
    }
    <label>"Wording for the notices" <textarea value={edit @draft.notice}></textarea></label>
    <DutyTicks legend="Duties that it imposes" ticked={edit @draft.duties}/>
  </DraftDialog>
}

fn draft_of(existing: Text?) -> LicenseDraft {
  name = existing else return LicenseDraft {}
  license = store.policy.licenses.get(name) else return LicenseDraft {}
  LicenseDraft { name, notice: license.notice, duties: license.terms.keys() }
}
