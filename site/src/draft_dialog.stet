import router
import widgets/dialog { Dialog }

// A form that isn't saved as it's typed. It asks before its own changes are lost, and before it
// writes over another tab's, which is when it `is_outdated`.
pub view DraftDialog(
  title: Str,
  can_save: Bool,
  is_changed: Bool,
  is_outdated: Bool,
  accept: Str = "Save",
  children: view(),
  on.save,
  on.close,
) {
  task guard_page {
    run while is_changed

    await router.ask_before_leaving("Leave without saving?")
  }

  action save() {
    skip if running

    if is_outdated
        and not await agrees("Another tab has changed this. Save over that?", "Save anyway") {
      return
    }

    await on.save()
  }

  action dismiss() {
    skip if running

    if is_changed and not await agrees("Discard your changes?", "Discard") { return }
    await on.close()
  }

  <Dialog aria-label={title} on.close={dismiss()}>
    <form on.submit={save()}>
      <h2>{title}</h2>
      children()
      <footer>
        <button type="button" on.click={on.close()}>"Cancel"</button>
        <button class="primary" disabled={not can_save}>{accept}</button>
      </footer>
    </form>
  </Dialog>
}

fn agrees(question: Str, accept: Str) -> Bool {
  await dialog.confirm(question, accept: accept, decline: "Keep editing", is_destructive: true)
}
