// Adds a license to the policy, or edits one. Nothing changes until it's saved.
import unicode
import ../rules/policy { DutyId, License }
import ../store
import ./draft_dialog { DraftDialog }
import ./duty_ticks { DutyTicks }

data LicenseDraft { name: Text = "", notice: Text = "", duties: List<DutyId> = [] }

pub view LicenseDialog(existing: Text?, on.close) {
  var opened = draft_of(existing)
  var draft = draft_of(existing)
  live trimmed: Text = unicode.trim(@draft.name)
  live is_taken = store.policy.license_called(@trimmed) is some(other) and other != existing
  live title = if existing is none { "New license" } else { "Edit license" }

  fn save() {
    if @trimmed.is_empty() or @is_taken { return }
    store.change(work => {
      if existing is some(before) { work.rename_license(before, @trimmed) }
      work.policy.put_license(@trimmed, unicode.trim(@draft.notice), @draft.duties)
      work.respell_offers()
    })

    on.close()
  }

  <DraftDialog title={@title} is_changed={@draft != @opened} on.close={on.close()}>
    <form on.submit={save()}>
      <h2>{@title}</h2>
      <label>"Name" <input autofocus autocomplete="off" value={edit @draft.name}/></label>
      if @is_taken {
        <p class="danger" role="alert">"Another license has that name."</p>
      }
      <label>"Wording for the notices" <textarea value={edit @draft.notice}></textarea></label>
      <DutyTicks legend="Duties that it imposes" ticked={edit @draft.duties}/>
      <footer>
        <button type="button" on.click={on.close()}>"Cancel"</button>
        <button class="primary" disabled={@trimmed.is_empty() or @is_taken}>"Save"</button>
      </footer>
    </form>
  </DraftDialog>
}

fn draft_of(existing: Text?) -> LicenseDraft {
  name = existing else return LicenseDraft {}
  license = store.policy.licenses.get(name) else return LicenseDraft {}
  LicenseDraft { name, notice: license.notice, duties: license.terms.keys() }
}
