// What ships in a product, and what its notices say about each part.
import unicode
import ./routes { can_reach, routes_to }
import ./wires { ComponentId, Reach, shipping }
import ./workspace { Workspace }

// A component ships if a chain of copying and linking leads from it to the product.
pub spec fn ships_in(id: ComponentId, product: ComponentId, work: Workspace) -> Bool {
  copying_and_linking = Reach { copied: true, linked: true, network: false, build: false }
  work.diagram.components.has(id)
    and can_reach(id, product, work.diagram.wires, copying_and_linking)
}

// Returns the components that the notices list: the product, and then the rest by name.
pub fn shipped_in(work: Workspace, product: ComponentId) -> List<ComponentId> {
  // Each shipped component is there once, however many paths it has, and nothing else is there.
  claim every id: ComponentId {
    result.count(listed => listed == id) == (if ships_in(id, product, work) { 1 } else { 0 })
  }

  routes = routes_to(product, work.diagram.wires, shipping)
  var shipped = work.diagram.components.keys().filter(id => routes.has(id))
  shipped.sort_by(id => (id != product, unicode.lower(work.diagram.title_of(id))))
  shipped
}

// One entry of the notices. A part that isn't recorded is empty.
pub data Notice {
  key component: ComponentId,
  heading: Text,
  copyright: Text,
  license: Text,
  wording: Text,
}

pub fn notices_for(shipped: [ComponentId], work: Workspace, product: ComponentId) -> List<Notice> {
  claim every id: ComponentId {
    result.count(notice => notice.component == id) == shipped.count(listed => listed == id)
  }

  shipped.map(id => notice_for(work, product, id))
}

fn notice_for(work: Workspace, product: ComponentId, id: ComponentId) -> Notice {
  component = work.diagram.components[id]
  Notice {
    component: id,
    heading: component.heading(),
    copyright: if work.is_third_party(id) and not component.holder.is_blank() {
      "© {component.holder.trim()}"
    } else {
      ""
    },
    license: license_label(work, product, id),
    wording: license_wording(work, product, id) else "",
  }
}

pub fn license_label(work: Workspace, product: ComponentId, id: ComponentId) -> Text {
  if not work.is_third_party(id) { return "Our own code" }
  name = work.license_in_use(product, id) else return "Unknown license"
  if work.policy.licenses.has(name) { name } else { "Unknown: {name}" }
}

fn license_wording(work: Workspace, product: ComponentId, id: ComponentId) -> Text? {
  work.policy.licenses.get(try work.license_in_use(product, id))?.notice
}
