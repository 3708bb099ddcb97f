import extra/panes { Pane, Panes }
import widgets/toasts
import widgets/tooltips
import ./canvas/canvas { Canvas }
import ./inspector/inspector { Inspector }
import ./panel/panel { ReviewPanel }
import ./commands
import ./top_bar { TopBar }

const layout = [
  Pane { label: "Workbench", least: 480 },
  Pane { label: "Review", size: 400, least: 340 },
]

view Page() {
  <div class="app" on.keydown={commands.press(event)}>
    <TopBar/>
    <main>
      <Panes panes={layout}>
        view pane(index) {
          if index == 0 { <Workbench/> } else { <ReviewPanel/> }
        }
      </Panes>
    </main>
    <toasts.ToastList/>
    <tooltips.Tooltips/>
  </div>
}

view Workbench() {
  <div class="workbench"><Canvas/><Inspector/></div>
}
