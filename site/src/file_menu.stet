// Saves the workspace as a file, opens one, imports into it, or starts again.
import browser
import icons { Icon }
import json
import widgets/dialog { Dialog }
import widgets/menus { Menu, MenuItem }
import widgets/toasts
import ./canvas/camera
import ./file_drop { FileDrop }
import ./import_dialog { ImportDialog }
import ./rules/diagram { Diagram }
import ./rules/sample { sample }
import ./rules/workspace { Workspace }
import ./selection
import ./store

pub view FileMenu() {
  var is_opening = false
  var is_importing = false

  <Menu class="ghost small">
    view label() { "File" <Icon name={icons.chevron_down}/> }
    <MenuItem on.click={download()}>"Save to a file"</MenuItem>
    <SaveUnreadable/>
    <MenuItem on.click={@is_opening = true}>"Open a file…"</MenuItem>
    <MenuItem on.click={@is_importing = true}>"Import a bill of materials…"</MenuItem>
    <MenuItem on.click={start_empty()}>"Start an empty diagram"</MenuItem>
    <MenuItem on.click={restore_sample()}>"Restore the sample"</MenuItem>
  </Menu>
  if @is_opening { <OpenDialog on.close={@is_opening = false}/> }
  if @is_importing { <ImportDialog on.close={@is_importing = false}/> }
}

// This is drawn afresh, and so looks at the storage again, each time that the menu opens.
view SaveUnreadable() {
  var texts = store.unreadable_texts()

  fn download_all() {
    for i, text in @texts { Files.download(File([text], "unreadable-work-{i + 1}.txt")) }
  }

  if not @texts.is_empty() {
    <MenuItem on.click={download_all()}>"Save the unreadable work"</MenuItem>
  }
}

view OpenDialog(on.close) {
  var refusal: Text? = none

  action open(file: File) {
    restart if running

    text = await Files.read_text(file) else {
      @refusal = "That file couldn't be read as text."
      return
    }

    var opened = json.decode_strict<Workspace>(text) catch error {
      @refusal = "That file isn't a saved workspace: {error}"
      return
    }

    opened.respell_offers()
    start_from(opened)
    await on.close()
  }

  <Dialog aria-label="Open a file" on.close={on.close()}>
    <div class="stack">
      <h2>"Open a file"</h2>
      <FileDrop
        prompt="Drop a saved workspace here. It replaces the diagram and the policy."
        refusal={@refusal}
        on.file={open(value)}
      />
    </div>
    <footer><button on.click={on.close()}>"Cancel"</button></footer>
  </Dialog>
}

fn download() {
  Files.download(File([json.pretty(json.encode(store.work))], "license-workspace.json"))
}

action start_empty() {
  skip if running

  if await may_replace("the diagram") {
    start_from(Workspace { diagram: Diagram(), policy: store.policy })
  }
}

action restore_sample() {
  skip if running

  if await may_replace("the diagram and the policy") { start_from(sample()) }
}

fn may_replace(what: Str) -> Bool {
  detail = "Undo won't bring your work back after a reload. To keep it, save it to a file first."
  await dialog.confirm("Replace {what}?", detail: detail, accept: "Replace", is_destructive: true)
}

fn start_from(fresh: Workspace) {
  is_different = not fresh.is_same_as(store.work)
  if not store.change(work => work = fresh) { return }
  if is_different { toasts.show("Done. Undo brings back what was here.") }
  selection.go_to(:diagram)
  camera.show_all()
}
