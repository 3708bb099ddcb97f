import extra/panes { Pane, Panes }
import widgets/dialog
import widgets/tabs
import widgets/toasts
import widgets/tooltips
import ./canvas/canvas { Canvas }
import ./inspector/inspector { Inspector }
import ./panel/panel { ReviewPanel }
import ./commands
import ./policy_editor/policy_editor { PolicyEditor }
import ./selection
import ./top_bar { TopBar }

const layout = [
  Pane { label: "Workbench", least: 480 },
  Pane { label: "Review", size: 400, least: 340 },
]

view Page() {
  <div class="app" on.keydown={commands.press(event)}>
    <TopBar/>
    <main>
      <Panes panes={layout}>
        view pane(index) {
          if index == 0 { <Workbench/> } else { <ReviewPanel/> }
        }
      </Panes>
    </main>
    <dialog.ConfirmDialog/>
    <toasts.ToastList/>
    <tooltips.Tooltips/>
  </div>
}

view Workbench() {
  <tabs.Panel id="screens" class="workbench">
    match selection.screen {
      :diagram => {
        <Canvas/>
        <Inspector/>
      }
      :policy => <PolicyEditor/>
    }
  </tabs.Panel>
}
