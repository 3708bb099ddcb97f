// The drawing of the whole diagram.
import icons { Icon }
import extra/gestures
import extra/zoomable/buttons
import ../commands
import ../editing
import ../store
import ./boxes { Boxes }
import ./camera
import ./dragging
import ./find { Find }
import ./lines { CurvePath, WireLines }

pub view Canvas() {
  <Toolbar/>
  <div class="canvas">
    <svg
      id="canvas"
      role="group"
      tabindex="0"
      aria-label="Component diagram"
      viewBox="{camera.area.left} {camera.area.top} {camera.area.width} {camera.area.height}"
      on.pointerdown={dragging.press(event)}
      on.pointermove={dragging.move(event)}
      on.pointerup={dragging.release(event)}
      on.pointercancel={dragging.cancel(event)}
      on.keydown={
        camera.press(event)
        commands.press_in_diagram(event)
      }
      on.wheel.prevent={camera.follow(gestures.wheel(event), event.width, event.height)}
    >
      <Drawing/>
    </svg>
    if store.diagram.components.is_empty() {
      <p class="empty">
        "Add a product and the components that go into it, and then wire them up."
      </p>
    }
    <buttons.Buttons can_zoom_in={true} can_zoom_out={true} on.zoom={camera.zoom_by(value)}/>
  </div>
}

view Toolbar() {
  <div class="canvas-tools">
    <button class="small" on.click={editing.add_component(:third_party)}>
      <Icon name={icons.plus}/>"Add component"
    </button>
    <button class="small" on.click={editing.add_component(:product)}>
      <Icon name={icons.package}/>"Add product"
    </button>
    <button class="small ghost" on.click={editing.tidy_up()}>
      <Icon name={icons.sparkles}/>"Tidy"
    </button>
    <Find/>
  </div>
}

// With more boxes than this, fading them gradually takes the browser seconds.
const most_to_fade = 1000

view Drawing() {
  // When an element comes or goes, the browser restyles all the others in its group.
  <g><WireLines/></g>
  <g class.crowded={store.diagram.components.size > most_to_fade}><Boxes/></g>
  if dragging.loose_wire is some(curve) {
    <CurvePath class="loose stroke kind-linked" curve={curve}/>
  }
}
