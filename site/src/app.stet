import extra/panes { Pane, Panes }
import widgets/dialog
import widgets/tabs
import widgets/toasts
import widgets/tooltips
import ./canvas/canvas { Canvas }
import ./inspector/inspector { Inspector }
import ./panel/panel { ReviewPanel }
import ./panel/waive_dialog { OpenWaiver }
import ./commands
import ./policy_editor/forms { OpenForm }
import ./policy_editor/policy_editor { PolicyEditor }
import ./selection
import ./top_bar { TopBar }

const layout = [
  Pane { label: "Workbench", least: 480 },
  Pane { label: "Review", size: 400, least: 340 },
]

// In a narrow window, the review goes under the workbench and the whole page scrolls.
const narrow_window = "(width < 900px)"

var is_narrow = Window.matches_media(narrow_window)

task follow_width {
  loop {
    await Window.wait_for(["resize"])
    @is_narrow = Window.matches_media(narrow_window)
  }
}

view Page() {
  <div class="app" class.stacked={@is_narrow} on.keydown={commands.press(event)}>
    <TopBar/>
    <main>
      if @is_narrow {
        <Workbench/>
        <ReviewPanel/>
      } else {
        <Panes panes={layout}>
          view pane(index) {
            if index == 0 { <Workbench/> } else { <ReviewPanel/> }
          }
        </Panes>
      }
    </main>
    <OpenForm/>
    <OpenWaiver/>
    <dialog.ConfirmDialog/>
    <toasts.ToastList/>
    <tooltips.Tooltips/>
  </div>
}

view Workbench() {
  <tabs.Panel id="screens" class="workbench">
    match selection.screen {
      :diagram => {
        <Canvas/>
        <Inspector/>
      }
      :policy => <PolicyEditor/>
    }
  </tabs.Panel>
}
