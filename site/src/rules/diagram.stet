// The components that a reviewer has drawn, and the wires between them.
import json { Json }
import ./changes_spec { changes_only, differs_only_in, keeps_other_waivers, keeps_others }
import ./entry { Imported }
import ./ids { unused_id }
import ./listing { Listing }
import ./names { TwinKey, twin_key_of }
import ./policy { Conflict, DutyId }
import ./saved_approval { Approval }
import ./waiver { Waiver }
import ./wires { ComponentId, Wire }

// Products and in-house code are the company's own, so only third-party code needs a license.
pub table Origin | label: Str {
  third_party    | "Third party"
  in_house       | "In-house"
  product        | "Product"
}

pub Origin is Json

pub data Point is Json { x: F64, y: F64 }

// What has been decided for one product. `picks` has the license that it takes from each component
// that offers a choice. `waivers` keeps even those that don't hold at present.
pub data Decisions {
  refused: Set<DutyId> = Set(),
  picks: Map<ComponentId, Text> = Map(),
  approval: Approval? = none,
  waivers: Map<Conflict, Waiver> = Map(),
}

// Work with no waivers doesn't mention them, so it still opens in a page from before they came.
pub Decisions is Json { omits_defaults = true }

// `offers` names the licenses that the component can be had under, of which any one will do. Only
// a box that has had a file imported for it has `last_listed`.
pub data Component is Json {
  name: Text,
  origin: Origin,
  version: Text = "",
  holder: Text = "",
  offers: Set<Text> = Set(),
  center: Point = Point { x: 0.0, y: 0.0 },
  decisions: Decisions = Decisions {},
  imported: Imported? = none,
  last_listed: Listing? = none,
}

pub fn Component.title(self) -> Text {
  if @name.is_blank() { "Unnamed" } else { @name.trim() }
}

pub fn Component.is_imported_for(self, product: ComponentId) -> Bool {
  @imported is some(it) and it.product == product
}

pub fn Component.heading(self) -> Text { "{@title()} {@version.trim()}".trim() }

pub type Diagram {
  pub readonly components: Map<ComponentId, Component>,
  pub readonly wires: List<Wire>,
}
  // A wire joins two different components that exist.
  claim every wire in @wires {
    wire.from != wire.to and @components.has(wire.from) and @components.has(wire.to)
  }
  // There's at most one wire from a component to another.
  // allow(slow-guard): The browser's storage holds some thousands of wires at most.
  claim every later in 0..@wires.size {
    every earlier in 0..later {
      not @wires[earlier].joins(@wires[later].from, @wires[later].to)
    }
  }

pub Diagram is Json

pub fn Diagram.new() -> Diagram { Diagram { components: Map(), wires: [] } }

pub fn Diagram.title_of(self, id: ComponentId) -> Text { @components[id].title() }

// Boxes are twins if they have the same key, which is how their name and version read in the
// notices. A box with no name has no twin.
pub fn Diagram.twin_key(self, id: ComponentId) -> TwinKey? {
  claim (result is not none) == (@components.has(id) and not @components[id].name.is_blank())

  component = try @components.get(id)
  if component.name.is_blank() { none } else { twin_key_of(component.heading()) }
}

pub fn Diagram.is_drawn_twice(self, id: ComponentId) -> Bool {
  key = @twin_key(id) else return false
  @components.any((other, _) => other != id and @twin_key(other) == key)
}

pub fn Diagram.products(self) -> List<ComponentId> {
  @components.keys().filter(id => @components[id].origin == :product)
}

// Returns the product whose import brought a wire, or none if it's the reviewer's own. So are the
// wires from a box that has become the reviewer's.
pub fn Diagram.importer_of(self, wire: Wire) -> ComponentId? {
  if wire.imported_as is none { return none }
  (try @components.get(wire.from)).imported?.product
}

pub fn Diagram.wire_between(self, from: ComponentId, to: ComponentId) -> Wire? {
  claim every wire: Wire {
    (result == wire) == (@wires.has(wire) and wire.from == from and wire.to == to)
  }

  @wires.first_where(wire => wire.joins(from, to))
}

pub fn Diagram.add(edit self, component: Component) -> ComponentId {
  claim not (old @components).has(result) and identical(@components.get(result), some(component))
  claim keeps_others(old self, self, result) and @wires == old @wires

  id = unused_id(@components)
  @components[id] = component
  id
}

// Does nothing if the component has gone.
pub fn Diagram.revise(edit self, id: ComponentId, change: fn(edit Component)) {
  claim @components.keys() == (old @components).keys()
  claim keeps_others(old self, self, id) and @wires == old @wires

  if edit @components.get(id) is some(component) { change(edit component) }
}

pub fn Diagram.revise_all(edit self, change: fn(edit Component)) {
  for _, edit component in @components { change(edit component) }
}

pub fn Diagram.set_approval(edit self, product: ComponentId, approval: Approval?) {
  claim if @components.get(product) is some(it) { it.decisions.approval == approval }
  claim changes_only(:approval, product, old self, self)

  if edit @components.get(product) is some(it) { it.decisions.approval = approval }
}

pub fn Diagram.waiver_for(self, product: ComponentId, conflict: Conflict) -> Waiver? {
  (try @components.get(product)).decisions.waivers.get(conflict)
}

pub fn Diagram.set_waiver(edit self, product: ComponentId, conflict: Conflict, waiver: Waiver?) {
  claim if @components.has(product) { @waiver_for(product, conflict) == waiver }
  claim changes_only(:waivers, product, old self, self)
  claim keeps_other_waivers(old self, self, product, conflict)

  edit component = @components.get(product) else return
  match waiver {
    some(given) => component.decisions.waivers[conflict] = given
    none => component.decisions.waivers.retain((other, _) => other != conflict)
  }
}

pub fn Diagram.remove(edit self, id: ComponentId) {
  // Only its own wires go with it.
  claim every wire: Wire {
    @wires.has(wire) == ((old @wires).has(wire) and wire.from != id and wire.to != id)
  }

  // The other components stay, and lose nothing but their picks for it. Those that its imports
  // brought become the reviewer's own.
  claim every other: ComponentId {
    @components.has(other) == ((old @components).has(other) and other != id)
  }

  claim every other, before in old @components {
    if @components.get(other) is some(after) { has_only_forgotten(before, after, id) }
  }

  @revise_all(component => component.forget(id))
  @wires.retain(wire => wire.from != id and wire.to != id)
  @components.retain((other, _) => other != id)
}

fn Component.forget(edit self, id: ComponentId) {
  claim has_only_forgotten(old self, self, id)

  @decisions.picks.retain((picked, _) => picked != id)
  if @is_imported_for(id) { @imported = none }
}

spec fn has_only_forgotten(before: Component, after: Component, id: ComponentId) -> Bool {
  picks = after.decisions.picks
  differs_only_in([:picks, :imported], before, after)
    and (if before.is_imported_for(id) {
      after.imported is none
    } else {
      identical(after.imported, before.imported)
    })
    and not picks.has(id)
    and (every other: ComponentId {
      other == id or picks.get(other) == before.decisions.picks.get(other)
    })
}

// Draws a wire, or changes the kind of the one that's there. Returns false if its ends aren't two
// different components.
pub fn Diagram.connect(edit self, wire: Wire) -> ignorable Bool {
  claim result == @wires.has(wire)
  claim result == (wire.from != wire.to and @components.has(wire.from) and @components.has(wire.to))
  claim identical(@components, old @components)

  // No wire with other ends comes or goes.
  claim every other: Wire {
    (other.from == wire.from and other.to == wire.to)
      or @wires.has(other) == (old @wires).has(other)
  }

  if wire.from == wire.to or not @components.has(wire.from) or not @components.has(wire.to) {
    return false
  }

  match @wires.find_where(other => other.joins(wire.from, wire.to)) {
    some(at) => @wires[at] = wire
    none => @wires.push(wire)
  }

  true
}

pub fn Diagram.disconnect(edit self, from: ComponentId, to: ComponentId) {
  claim identical(@components, old @components)

  // Just that wire goes.
  claim every wire: Wire {
    @wires.has(wire) == ((old @wires).has(wire) and (wire.from != from or wire.to != to))
  }

  @wires.retain(wire => not wire.joins(from, to))
}
