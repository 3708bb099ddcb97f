// The keyboard's shortcuts.
import widgets/shortcuts { Command, Listener }
import ./canvas/dragging
import ./editing
import ./selection
import ./store

type Shortcut = undo | redo | delete | cancel

pub const commands: List<Command<Shortcut>> = [
  Command { id: :undo, label: "Undo", keys: "mod+z" },
  Command { id: :redo, label: "Redo", keys: "mod+shift+z" },
  Command { id: :delete, label: "Delete what's selected", keys: "delete" },
  Command { id: :delete, label: "Delete, on a Mac", keys: "backspace" },
  Command { id: :cancel, label: "Cancel a drag, and select nothing", keys: "escape" },
]

var listener = Listener()

pub fn press(event: KeyEvent) {
  shortcut = @listener.press(event, commands) else return
  match shortcut {
    :undo => store.step_back()
    :redo => store.step_forward()
    :delete => editing.delete_selected()
    :cancel => {
      dragging.abandon()
      selection.clear()
    }
  }
}
