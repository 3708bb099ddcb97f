// The keyboard's shortcuts.
import widgets/shortcuts { Command, Listener }
import ./canvas/dragging
import ./editing
import ./selection
import ./store

type Shortcut = undo | redo | delete | cancel

const page_commands: List<Command<Shortcut>> = [
  Command { id: :undo, label: "Undo", keys: "mod+z" },
  Command { id: :redo, label: "Redo", keys: "mod+shift+z" },
  Command { id: :cancel, label: "Cancel a drag, and select nothing", keys: "escape" },
]

// Anywhere else, these keys are meant for whatever has the focus.
const diagram_commands: List<Command<Shortcut>> = [
  Command { id: :delete, label: "In the diagram, delete what's selected", keys: "delete" },
  Command { id: :delete, label: "The same, on a Mac", keys: "backspace" },
]

pub const commands = page_commands + diagram_commands

var listener = Listener()

pub fn press(event: KeyEvent) { run(event, page_commands) }

pub fn press_in_diagram(event: KeyEvent) { run(event, diagram_commands) }

fn run(event: KeyEvent, offered: [Command<Shortcut>]) {
  shortcut = @listener.press(event, offered) else return
  match shortcut {
    :undo => store.step_back()
    :redo => store.step_forward()
    :delete => editing.delete_selected()
    :cancel => {
      dragging.abandon()
      selection.clear()
    }
  }
}
