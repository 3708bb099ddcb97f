// The drawing of the whole diagram.
import icons { Icon }
import ../editing
import ../store
import ./boxes { ComponentBox }
import ./geometry { extent_of }
import ./lines { WireLine }

pub view Canvas() {
  live extent = extent_of(store.diagram)

  <Toolbar/>
  <div class="canvas">
    <svg id="canvas" role="group" aria-label="Component diagram">
      <svg viewBox="{@extent.left} {@extent.top} {@extent.width} {@extent.height}"><Drawing/></svg>
    </svg>
  </div>
}

view Toolbar() {
  <div class="canvas-tools">
    <button class="small" on.click={editing.add_component(:third_party)}>
      <Icon name={icons.plus}/>"Add component"
    </button>
    <button class="small" on.click={editing.add_component(:product)}>
      <Icon name={icons.package}/>"Add product"
    </button>
  </div>
}

view Drawing() {
  for wire in store.diagram.wires key (wire.from, wire.to) {
    <WireLine wire={wire} diagram={store.diagram}/>
  }
  for id, component in store.diagram.components { <ComponentBox id={id} component={component}/> }
}
