// Adds a license to the policy, or edits one. Nothing changes until it's saved.
import unicode
import widgets/dialog { Dialog }
import ../rules/policy { DutyId, License }
import ../store
import ./duty_ticks { DutyTicks }

pub view LicenseDialog(existing: Text?, on.close) {
  var name: Text = existing else ""
  var notice: Text = license_named(existing)?.notice else ""
  var duties: List<DutyId> = license_named(existing)?.terms.keys() else []
  live trimmed: Text = unicode.trim(@name)
  live is_taken = store.policy.license_called(@trimmed) is some(other) and other != existing
  live title = if existing is none { "New license" } else { "Edit license" }

  fn save() {
    if @trimmed.is_empty() or @is_taken { return }
    store.change(work => {
      if existing is some(before) { work.rename_license(before, @trimmed) }
      work.policy.put_license(@trimmed, unicode.trim(@notice), @duties)
      work.respell_offers()
    })

    on.close()
  }

  <Dialog aria-label={@title} on.close={on.close()}>
    <form on.submit={save()}>
      <h2>{@title}</h2>
      <label>"Name" <input autofocus autocomplete="off" value={edit @name}/></label>
      if @is_taken {
        <p class="danger" role="alert">"Another license has that name."</p>
      }
      <label>"Wording for the notices" <textarea value={edit @notice}></textarea></label>
      <DutyTicks legend="Duties that it imposes" ticked={edit @duties}/>
      <footer>
        <button type="button" on.click={on.close()}>"Cancel"</button>
        <button class="primary" disabled={@trimmed.is_empty() or @is_taken}>"Save"</button>
      </footer>
    </form>
  </Dialog>
}

fn license_named(name: Text?) -> License? { store.policy.licenses.get(try name) }
