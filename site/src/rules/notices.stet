// What ships in a product, and what its notices say about each part.
import unicode
import ./diagram { Component }
import ./policy { Policy }
import ./routes { can_reach, routes_to }
import ./wires { ComponentId, Reach, shipping }
import ./workspace { Workspace }

// A component ships if a chain of copying and linking leads from it to the product.
pub spec fn ships_in(id: ComponentId, product: ComponentId, work: Workspace) -> Bool {
  copying_and_linking = Reach { copied: true, linked: true, network: false, build: false }
  work.diagram.components.has(id)
    and can_reach(id, product, work.diagram.wires, copying_and_linking)
}

// Returns the components that the notices list: the product, and then the rest by name.
pub fn shipped_in(work: Workspace, product: ComponentId) -> List<ComponentId> {
  // Each shipped component is there once, however many paths it has, and nothing else is there.
  claim every id: ComponentId {
    result.count(listed => listed == id) == (if ships_in(id, product, work) { 1 } else { 0 })
  }

  routes = routes_to(product, work.diagram.wires, shipping)
  shipped = work.diagram.components.keys().filter(id => routes.has(id))
  by_title(shipped.map(id => (id, work.diagram.title_of(id))), product)
}

fn by_title(titled: [(ComponentId, Text)], first: ComponentId) -> List<ComponentId> {
  claim every id: ComponentId {
    result.count(listed => listed == id) == titled.count(it => it.0 == id)
  }

  titled.sorted_by(((id, title)) => (id != first, unicode.lower(title))).map(it => it.0)
}

// One entry of the notices. A part that isn't recorded is empty.
pub data Notice {
  key component: ComponentId,
  heading: Text,
  copyright: Text,
  license: Text,
  wording: Text,
}

// The entry has its own component's name, version and copyright, and the license that this product
// uses it under. This calls none of the code that writes an entry, so that it can't share a slip.
pub spec fn is_faithful(notice: Notice, work: Workspace, product: ComponentId) -> Bool {
  component = work.diagram.components.get(notice.component) else return false
  if not has_heading_of(notice, component) { return false }
  if component.origin != :third_party {
    return notice.copyright == "" and notice.license == "Our own code" and notice.wording == ""
  }

  has_copyright_of(notice, component)
    and has_license(notice, work.license_in_use(product, notice.component), work.policy)
}

spec fn has_heading_of(notice: Notice, component: Component) -> Bool {
  name: [u8] = if component.name.is_blank() { "Unnamed" } else { component.name.trim() }
  notice.heading == (name + " " + component.version.trim()).trim()
}

spec fn has_copyright_of(notice: Notice, component: Component) -> Bool {
  if component.holder.is_blank() { return notice.copyright == "" }
  notice.copyright == "© " + component.holder.trim()
}

spec fn has_license(notice: Notice, in_use: Text?, policy: Policy) -> Bool {
  name = in_use else return notice.license == "Unknown license" and notice.wording == ""
  match policy.licenses.get(name) {
    some(license) => notice.license == name and notice.wording == license.notice
    none => notice.license == "Unknown: " + name and notice.wording == ""
  }
}

pub fn notices_for(shipped: [ComponentId], work: Workspace, product: ComponentId) -> List<Notice> {
  claim every notice in result { is_faithful(notice, work, product) }
  claim every id: ComponentId {
    result.count(notice => notice.component == id) == shipped.count(listed => listed == id)
  }

  shipped.map(id => notice_for(work, product, id))
}

fn notice_for(work: Workspace, product: ComponentId, id: ComponentId) -> Notice {
  claim result.component == id and is_faithful(result, work, product)

  component = work.diagram.components[id]
  Notice {
    component: id,
    heading: component.heading(),
    copyright: if work.is_third_party(id) and not component.holder.is_blank() {
      "© {component.holder.trim()}"
    } else {
      ""
    },
    license: license_label(work, product, id),
    wording: license_wording(work, product, id) else "",
  }
}

pub fn license_label(work: Workspace, product: ComponentId, id: ComponentId) -> Text {
  if not work.is_third_party(id) { return "Our own code" }
  name = work.license_in_use(product, id) else return "Unknown license"
  if work.policy.licenses.has(name) { name } else { "Unknown: {name}" }
}

fn license_wording(work: Workspace, product: ComponentId, id: ComponentId) -> Text? {
  work.policy.licenses.get(try work.license_in_use(product, id))?.notice
}
