// Finds a box by its name.
import widgets/combobox { Combobox }
import ../rules/diagram { Component }
import ../rules/search { boxes_named_like }
import ../rules/wires { ComponentId }
import ../selection
import ../store
import ./camera

pub view Find() {
  var query = ""
  live found = boxes_named_like(@query, store.diagram)

  <Combobox
    class="find"
    aria-label="Find"
    placeholder="Find…"
    popup_class="found"
    mode={:auto_highlight}
    text={@query}
    options={@found}
    on.input={@query = value}
    on.pick={show(value)}
  >
    view row(id) {
      box = store.diagram.components.get(id) else return
      <span>{box.heading()}</span>
      <small class="muted">{whose(box)}</small>
    }
  </Combobox>
}

// Two products' imports often bring the same name and version.
fn whose(box: Component) -> Text {
  if box.imported is some(it) and store.diagram.components.get(it.product) is some(product) {
    return "Imported for {product.title()}"
  }

  box.origin.label
}

fn show(id: ComponentId) {
  center = store.diagram.components.get(id)?.center else return
  selection.select(:component(id))
  camera.close_in_on(center)
}
