// A short guide to the page.
import icons
import widgets/dialog { Dialog }
import widgets/shortcuts
import ./commands { commands }
import ./icon_button { IconButton }

pub view Help() {
  var is_open = false

  <IconButton icon={icons.circle_question_mark} label="Help" on.click={@is_open = true}/>
  if @is_open {
    <Dialog aria-label="How it works" on.close={@is_open = false}>
      <div class="stack">
        <h2>"How it works"</h2>
        <ol>
          <li>
            "Add components, and wire each into whatever uses it, or import a bill of materials from the File menu."
          </li>
          <li>"Under Policy, tick the wires that each duty crosses."</li>
          <li>"Click a product to see what it owes, and to say which duties it refuses."</li>
          <li>
            "Cure a conflict under Choices or by changing a wire, or waive one that counsel accepts."
          </li>
          <li>"Approve the product, and give its team the notices."</li>
        </ol>
        <shortcuts.Sheet commands={commands}/>
        <p class="muted">
          "The arrow keys move a box, or the view if the diagram itself has the focus. "
          "Your work is saved in this browser, and goes nowhere else."
        </p>
      </div>
      <footer><button on.click={@is_open = false}>"Close"</button></footer>
    </Dialog>
  }
}
