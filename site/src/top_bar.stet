// The page's title, and the buttons that act on the whole workspace.
import icons { Icon }
import widgets/tabs
import ./file_menu { FileMenu }
import ./help { Help }
import ./icon_button { IconButton }
import ./selection { Screen }
import ./store

pub view TopBar() {
  <header class="top-bar">
    <h1><Icon name={icons.waypoints}/>"License Obligation Tracer"</h1>
    <tabs.Tabs
      id="screens"
      aria-label="What to edit"
      items={Screen.all}
      selected={selection.screen}
      on.select={selection.go_to(value)}
    >
      view label(screen) { {screen.label} }
    </tabs.Tabs>
    <div class="tools">
      <IconButton
        icon={icons.undo_2}
        label="Undo"
        disabled={not store.can_undo}
        on.click={store.step_back()}
      />
      <IconButton
        icon={icons.redo_2}
        label="Redo"
        disabled={not store.can_redo}
        on.click={store.step_forward()}
      />
      <Help/>
      <FileMenu/>
    </div>
  </header>
}
