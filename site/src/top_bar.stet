// The page's title, and the buttons that act on the whole workspace.
import icons { Icon }
import ./icon_button { IconButton }
import ./store

pub view TopBar() {
  <header class="top-bar">
    <h1><Icon name={icons.waypoints}/>"License Obligation Tracer"</h1>
    <div class="tools">
      <IconButton
        icon={icons.undo_2}
        label="Undo"
        disabled={not store.can_undo}
        on.click={store.step_back()}
      />
      <IconButton
        icon={icons.redo_2}
        label="Redo"
        disabled={not store.can_redo}
        on.click={store.step_forward()}
      />
    </div>
  </header>
}
