import icons { Icon }
import extra/panes { Pane, Panes }
import widgets/toasts
import ./canvas/canvas { Canvas }
import ./inspector/inspector { Inspector }
import ./panel/panel { ReviewPanel }

const layout = [
  Pane { label: "Workbench", least: 480 },
  Pane { label: "Review", size: 400, least: 340 },
]

view Page() {
  <div class="app">
    <header class="top-bar">
      <h1><Icon name={icons.waypoints}/>"License Obligation Tracer"</h1>
    </header>
    <main>
      <Panes panes={layout}>
        view pane(index) {
          if index == 0 { <Workbench/> } else { <ReviewPanel/> }
        }
      </Panes>
    </main>
    <toasts.ToastList/>
  </div>
}

view Workbench() {
  <div class="workbench"><Canvas/><Inspector/></div>
}
