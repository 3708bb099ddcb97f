import router
import widgets/dialog { Dialog }

// A dialog for a form that isn't saved as it's typed, so it asks before its changes are lost.
pub view DraftDialog(title: Str, is_changed: Bool, children: view(), on.close) {
  task guard_page {
    run while is_changed

    await router.ask_before_leaving("Leave without saving?")
  }

  action dismiss() {
    skip if running

    if is_changed {
      is_sure = await dialog.confirm(
        "Discard your changes?",
        accept: "Discard",
        decline: "Keep editing",
        is_destructive: true,
      )
      if not is_sure { return }
    }

    await on.close()
  }

  <Dialog aria-label={title} on.close={dismiss()}>children()</Dialog>
}
