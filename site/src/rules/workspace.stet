// All that a reviewer edits and saves, with the changes that touch both the diagram and the policy.
import json { Json }
import unicode
import ./changes_spec { changes_only }
import ./diagram { Diagram }
import ./policy { Conflict, DutyId, Policy }
import ./waiver { Source }
import ./wires { ComponentId }

pub data Workspace { diagram: Diagram, policy: Policy }
pub Workspace is Json { is_saved = true }

// `==` alone ignores the order of a Set or a Map, and a component's first offer is its default.
pub fn Workspace.is_same_as(self, other: Workspace) -> Bool {
  self == other and json.encode(self) == json.encode(other)
}

// Returns the license under which a product uses a component. That's the product's pick if it's
// still on offer, and otherwise the first offer. The company's own code has none.
pub fn Workspace.license_in_use(self, product: ComponentId, id: ComponentId) -> Text? {
  claim if result is some(name) { @diagram.components[id].offers.has(name) }
  claim if @is_third_party(id) {
    (result is none) == @diagram.components[id].offers.is_empty()
  }

  claim if @is_third_party(id)
      and @pick_of(product, id) is some(pick)
      and @diagram.components[id].offers.has(pick) {
    result == pick
  }

  claim if result is not none and not @has_valid_pick(product, id) {
    result == @diagram.components[id].offers.keys().first()
  }

  claim @is_third_party(id) or result is none

  if not @is_third_party(id) { return none }
  offers = @diagram.components[id].offers
  if @pick_of(product, id) is some(pick) and offers.has(pick) { return pick }
  for first in offers { return first }
  none
}

spec fn Workspace.has_valid_pick(self, product: ComponentId, id: ComponentId) -> Bool {
  component = @diagram.components.get(id) else return false
  @pick_of(product, id) is some(pick) and component.offers.has(pick)
}

fn Workspace.pick_of(self, product: ComponentId, id: ComponentId) -> Text? {
  (try @diagram.components.get(product)).decisions.picks.get(id)
}

// Returns none if the box has no license in use, and so is the source of no duty.
pub fn Workspace.as_source(self, product: ComponentId, id: ComponentId) -> Source? {
  claim (result is none) == (@license_in_use(product, id) is none)
  claim if result is some(source) {
    source.name == unicode.name_key(@diagram.components[id].name)
      and source.version == unicode.name_key(@diagram.components[id].version)
      and @license_in_use(product, id) is some(license)
      and source.license == unicode.name_key(license)
  }

  license = try @license_in_use(product, id)
  box = @diagram.components[id]
  Source.of(box.name, box.version, license)
}

pub fn Workspace.is_third_party(self, id: ComponentId) -> Bool {
  // Only the company's own code is excused from having a license.
  claim result
    == (@diagram.components.has(id)
      and @diagram.components[id].origin is not (:in_house | :product))

  @diagram.components.get(id)?.origin == :third_party
}

// The company's own code has no license, so either the mark or the record is wrong.
pub fn Workspace.is_mismarked(self, id: ComponentId) -> Bool {
  claim result
    == (@diagram.components.has(id)
      and @diagram.components[id].origin is (:in_house | :product)
      and @diagram.components[id].offers.size > 0)

  component = @diagram.components.get(id) else return false
  component.origin != :third_party and not component.offers.is_empty()
}

pub fn Workspace.offers_choice(self, id: ComponentId) -> Bool {
  @is_third_party(id) and @diagram.components[id].offers.size > 1
}

// A license is unknown if none is recorded, or if the one in use isn't in the policy.
pub fn Workspace.has_unknown_license(self, product: ComponentId, id: ComponentId) -> Bool {
  // Whatever has been picked, third-party code that offers no license in the policy is unknown.
  claim if @is_third_party(id) and not result {
    any name in @diagram.components[id].offers { @policy.licenses.has(name) }
  }

  // It's the license in use that has to be known. Another offer won't do.
  claim result
    == (@is_third_party(id)
      and every name, _ in @policy.licenses { @license_in_use(product, id) != name })

  if not @is_third_party(id) { return false }
  name = @license_in_use(product, id) else return true
  not @policy.licenses.has(name)
}

pub fn Workspace.unknown_among(
  self,
  ids: [ComponentId],
  product: ComponentId,
) -> List<ComponentId> {
  claim every id: ComponentId {
    result.has(id) == (ids.has(id) and @has_unknown_license(product, id))
  }

  ids.filter(id => @has_unknown_license(product, id))
}

pub fn Workspace.refuses(self, product: ComponentId, duty: DutyId) -> Bool {
  claim result
    == (@diagram.components.has(product)
      and @diagram.components[product].decisions.refused.has(duty))

  component = @diagram.components.get(product) else return false
  component.decisions.refused.has(duty)
}

pub fn Workspace.pick(edit self, product: ComponentId, id: ComponentId, license: Str) {
  claim if @diagram.components.has(product) { @pick_of(product, id) == license }

  // No other pick changes, of this product or of any other.
  claim every user: ComponentId {
    every part: ComponentId {
      (user, part) == (product, id) or @pick_of(user, part) == (old self).pick_of(user, part)
    }
  }

  // Nor does anything else, so a pick can't cure a conflict by dropping a refusal or a wire.
  claim identical(@policy, old @policy) and changes_only(:picks, product, old @diagram, @diagram)

  @diagram.revise(product, it => it.decisions.picks[id] = license)
}

// The components, the picks and the waivers follow the license to its new name.
pub fn Workspace.rename_license(edit self, from: Str, to: Str) {
  if not @policy.rename_license(from, to) { return }
  @rename_offers(from, to)
  @diagram.revise_all(component => {
    for _, edit waiver in component.decisions.waivers { waiver.follow_rename(from, to) }
  })
}

// The review compares names exactly, so this gives every offer the policy's spelling.
pub fn Workspace.respell_offers(edit self) {
  for offer in Set.of(@diagram.components.values().flat_map(it => it.offers.keys())) {
    if @policy.license_called(offer) is some(name) and name != offer { @rename_offers(offer, name) }
  }
}

fn Workspace.rename_offers(edit self, from: Str, to: Str) {
  // A pick of that name that's no longer on offer mustn't become a pick of this license.
  offering = @diagram.components.keys().filter(id => @diagram.components[id].offers.has(to))
  @diagram.revise_all(it => it.decisions.picks.retain((id, pick) => pick != to or offering.has(id)))

  @diagram.revise_all(component => {
    var offers = Set<Text>()
    for offer in component.offers {
      offers.add(if offer == from { to } else { offer })
    }

    component.offers = offers
    for _, edit pick in component.decisions.picks {
      if pick == from { pick = to }
    }
  })
}

pub fn Workspace.remove_duty(edit self, duty: DutyId) {
  // Each product goes on refusing the other duties, and won't refuse a new one that takes this id.
  claim every product: ComponentId {
    every other: DutyId {
      @refuses(product, other) == (other != duty and (old self).refuses(product, other))
    }
  }

  // Just the waivers that name it go, so none of them can pass to such a new one either.
  claim every product: ComponentId {
    every conflict: Conflict {
      @diagram.waiver_for(product, conflict)
        == (if conflict.involves(duty) {
          none
        } else {
          (old @diagram).waiver_for(product, conflict)
        })
    }
  }

  @policy.remove_duty(duty)
  @diagram.revise_all(component => {
    component.decisions.refused.retain(other => other != duty)
    component.decisions.waivers.retain((conflict, _) => not conflict.involves(duty))
  })
}
