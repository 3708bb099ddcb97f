// The company's policy: the licenses that it knows, their duties, and how far each duty travels.
import json { Json }
import ./ids { unused_id }
import ./names { is_same_name }
import ./wires { Kind, Reach, shipping }

pub type DutyId = Int

// `task` tells a product team what to do.
pub data Duty is Json { name: Text, task: Text }

// `terms` has each duty that the license imposes, with the wires that it crosses.
pub data License is Json { notice: Text, terms: Map<DutyId, Reach> }

// Two duties that no product can meet together.
pub data Clash is Json { first: DutyId, second: DutyId } where first < second

pub type Conflict = refused(DutyId) | clash(Clash)
pub Conflict is Json

pub fn Conflict.involves(self, duty: DutyId) -> Bool {
  match self {
    :refused(refused) => refused == duty
    :clash(clash) => clash.first == duty or clash.second == duty
  }
}

// Licenses go by name, since a component can declare one that the policy has never heard of.
pub type Policy {
  pub readonly duties: Map<DutyId, Duty>,
  pub readonly licenses: Map<Text, License>,
  pub readonly clashes: Set<Clash>,
}
  claim every _, license in @licenses {
    every duty, _ in license.terms { @duties.has(duty) }
  }
  claim every clash in @clashes { @duties.has(clash.first) and @duties.has(clash.second) }

pub Policy is Json

pub fn Policy.new() -> Policy { Policy { duties: Map(), licenses: Map(), clashes: Set() } }

// Returns the policy's own spelling of a license's name that someone has typed. A policy from a
// file may have several, so an exact match comes first.
pub fn Policy.license_called(self, typed: Str) -> Text? {
  if @licenses.has(typed) { return typed }
  @licenses.keys().first_where(name => is_same_name(name, typed))
}

pub fn Policy.duty_called(self, typed: Str) -> DutyId? {
  @duties.keys().first_where(id => is_same_name(@duties[id].name, typed))
}

spec fn only_duty_differs(before: Policy, after: Policy, id: DutyId) -> Bool {
  identical(after.licenses, before.licenses)
    and identical(after.clashes, before.clashes)
    and (every other: DutyId {
      other == id or after.duties.get(other) == before.duties.get(other)
    })
}

spec fn only_license_differs(before: Policy, after: Policy, name: Str) -> Bool {
  identical(after.duties, before.duties)
    and identical(after.clashes, before.clashes)
    and (every other: Text {
      other == name or identical(after.licenses.get(other), before.licenses.get(other))
    })
}

// No license comes or goes, and each says what it did in the notices.
spec fn keeps_wordings(before: Policy, after: Policy) -> Bool {
  every name: Text {
    after.licenses.get(name)?.notice == before.licenses.get(name)?.notice
  }
}

pub fn Policy.add_duty(edit self, duty: Duty) -> DutyId {
  claim not (old @duties).has(result) and @duties.get(result) == duty
  claim only_duty_differs(old self, self, result)

  id = unused_id(@duties)
  @duties[id] = duty
  id
}

pub fn Policy.reword_duty(edit self, id: DutyId, duty: Duty) {
  claim if (old @duties).has(id) { @duties.get(id) == duty } else { not @duties.has(id) }
  claim only_duty_differs(old self, self, id)

  if @duties.has(id) { @duties[id] = duty }
}

pub fn Policy.remove_duty(edit self, id: DutyId) {
  claim not @duties.has(id) and keeps_wordings(old self, self)
  claim every other: DutyId {
    other == id or @duties.get(other) == (old @duties).get(other)
  }

  // Every other duty travels as far as it did, and keeps its other clashes.
  claim every name: Text {
    every other: DutyId {
      other == id or @reach_of(name, other) == (old self).reach_of(name, other)
    }
  }

  claim every clash: Clash {
    @clashes.has(clash) == ((old @clashes).has(clash) and clash.first != id and clash.second != id)
  }

  for _, edit license in @licenses { license.terms.retain((duty, _) => duty != id) }
  @set_rivals(id, [])
  @duties.retain((duty, _) => duty != id)
}

// Adds a license or revises it. A duty that it already had travels as far as before, and a new one
// starts out traveling as far as the code ships.
pub fn Policy.put_license(edit self, name: Str, notice: Str, duties: [DutyId]) {
  claim @licenses.get(name)?.notice == notice
  claim only_license_differs(old self, self, name)
  claim every duty, _ in @duties {
    if duties.has(duty) {
      @reach_of(name, duty) == ((old self).reach_of(name, duty) else shipping)
    } else {
      @reach_of(name, duty) is none
    }
  }

  var terms = Map<DutyId, Reach>()
  for duty, _ in @duties {
    invariant every id: DutyId {
      is_added = @duties.has(id) and duties.has(id) and not _rest.has(id)
      terms.get(id) == (if is_added { some(@reach_of(name, id) else shipping) } else { none })
    }

    if duties.has(duty) { terms[duty] = @reach_of(name, duty) else shipping }
  }

  @licenses[name] = License { notice, terms }
}

// Returns none unless the license is in the policy and imposes this duty.
pub fn Policy.reach_of(self, license: Str, duty: DutyId) -> Reach? {
  claim (result is not none) == (@licenses.has(license) and @licenses[license].terms.has(duty))
  claim if result is some(reach) { reach == @licenses[license].terms[duty] }

  (try @licenses.get(license)).terms.get(duty)
}

// Returns false, and changes nothing, if there's no such license or the new name is taken.
pub fn Policy.rename_license(edit self, from: Str, to: Str) -> Bool {
  if not @licenses.has(from) or @licenses.has(to) { return false }

  // The map is built again so that the license keeps its place.
  var renamed = Map<Text, License>()
  for name, license in @licenses {
    renamed[if name == from { to } else { name }] = license
  }

  @licenses = renamed
  true
}

pub fn Policy.remove_license(edit self, name: Str) {
  claim not @licenses.has(name) and only_license_differs(old self, self, name)

  @licenses.retain((other, _) => other != name)
}

pub fn Policy.set_crossing(edit self, name: Str, duty: DutyId, kind: Kind, crosses: Bool) {
  claim only_license_differs(old self, self, name) and keeps_wordings(old self, self)

  // Just that one tick of the license's grid changes.
  claim every row: DutyId {
    every column: Kind {
      was = (old self).reach_of(name, row)?.crosses(column)
      is_chosen = row == duty and column == kind and was is not none
      @reach_of(name, row)?.crosses(column) == (if is_chosen { some(crosses) } else { was })
    }
  }

  edit license = @licenses.get(name) else return
  if edit license.terms.get(duty) is some(reach) { reach.set(kind, crosses) }
}

pub fn Clash.between(a: DutyId, b: DutyId) -> Clash? {
  if a == b { none } else { Clash { first: min(a, b), second: max(a, b) } }
}

pub fn Policy.add_clash(edit self, clash: Clash) {
  if @duties.has(clash.first) and @duties.has(clash.second) { @clashes.add(clash) }
}

// A duty's rivals are those that it clashes with.
pub fn Policy.rivals_of(self, id: DutyId) -> List<DutyId> {
  @duties.keys().filter(other => Clash.between(id, other) is some(clash) and @clashes.has(clash))
}

pub fn Policy.set_rivals(edit self, id: DutyId, rivals: [DutyId]) {
  claim identical(@duties, old @duties) and identical(@licenses, old @licenses)

  // It clashes with just those rivals, and the clashes between other duties stay.
  claim every clash: Clash {
    @clashes.has(clash)
      == (if clash.first == id or clash.second == id {
        is_with_rival(clash, id, rivals, @duties)
      } else {
        (old @clashes).has(clash)
      })
  }

  @clashes.retain(clash => clash.first != id and clash.second != id)
  for rival in rivals {
    if Clash.between(id, rival) is some(clash) { @add_clash(clash) }
  }
}

spec fn is_with_rival(
  clash: Clash,
  id: DutyId,
  rivals: [DutyId],
  duties: Map<DutyId, Duty>,
) -> Bool {
  rival = if clash.first == id { clash.second } else { clash.first }
  rivals.has(rival) and duties.has(rival) and duties.has(id)
}
