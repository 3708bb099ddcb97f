// Takes a bill of materials, shows what it would change, and imports it if the reviewer agrees.
import widgets/dialog { Dialog }
import ./editing
import ./file_drop { FileDrop }
import ./rules/imports/bill { Bill, read_bill }
import ./rules/imports/preview { Preview, preview_of }
import ./rules/workspace { Workspace }
import ./store

type Chosen = nothing | unreadable(Text) | bill(Bill)
type Stage = choosing | refused(Text) | previewing(Preview)

pub view ImportDialog(on.close) {
  var chosen = Chosen.nothing

  // This follows the workspace, so it's still true after another tab's change.
  live stage = stage_of(@chosen, store.work)

  action open(file: File) {
    restart if running

    @chosen = match await Files.read_text(file) {
      some(text) => Chosen.bill(read_bill(text)) catch refusal { :unreadable(refusal.reason) }
      none => :unreadable("That file isn't CycloneDX JSON: it couldn't be read as UTF-8 text.")
    }
  }

  fn accept() {
    if @chosen is :bill(bill) and editing.take_in(bill) { on.close() }
  }

  <Dialog class="import" aria-label="Import a bill of materials" on.close={on.close()}>
    if @stage is :previewing(preview) {
      <Changes preview={preview}/>
    } else {
      <div class="stack">
        <h2>"Import a bill of materials"</h2>
        <FileDrop
          prompt="Drop a CycloneDX JSON file here. You'll see what it would change first."
          refusal={if @stage is :refused(reason) { reason } else { none }}
          on.file={open(value)}
        />
      </div>
    }
    <footer>
      <button on.click={on.close()}>"Cancel"</button>
      if @stage is :previewing(_) {
        <button class="primary" on.click={accept()}>"Import"</button>
      }
    </footer>
  </Dialog>
}

fn stage_of(file: Chosen, work: Workspace) -> Stage {
  match file {
    :nothing => :choosing
    :unreadable(reason) => :refused(reason)
    :bill(bill) => Stage.previewing(preview_of(work, bill)) catch refusal {
      :refused(refusal.reason)
    }
  }
}

view Changes(preview: Preview) {
  // The button that had the focus has just gone.
  task take_focus { Window.focus("import-changes") }

  <h2>"Import {preview.title}?"</h2>
  <div id="import-changes" class="stack" role="region" aria-label="Preview" tabindex="0">
    if preview.changes_nothing() { <p>"Nothing would change."</p> }
    for topic in preview.topics() {
      lines = preview.lines_on(topic)
      <section class="topic-{topic.name}">
        <h3 class.warning={topic.is_warning}>"{topic.label} ({lines.size.with_commas()})"</h3>
        <ul>
          for i, line in lines key i { <li>{line}</li> }
        </ul>
      </section>
    }
  </div>
}
