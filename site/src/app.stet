import icons { Icon }
import ./canvas/canvas { Canvas }

view Page() {
  <div class="app">
    <header class="top-bar">
      <h1><Icon name={icons.waypoints}/>"License Obligation Tracer"</h1>
    </header>
    <main><div class="workbench"><Canvas/></div></main>
  </div>
}
