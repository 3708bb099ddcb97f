// The connections between components, and the sets of them that something may cross.
import json { Json }

pub type ComponentId = Int

// A `phrase` goes between the names of a wire's two ends, as in "inkjson is copied into Core".
pub table Kind | label: Str   | phrase: Str {
  copied       | "Copied in"  | "copied into"
  linked       | "Linked"     | "linked into"
  network      | "Network"    | "called over a network by"
  build        | "Build only" | "used only to build"
}

pub Kind is Json

// A wire points the way that duties travel, from the code that's used to the code that uses it.
// If an import brought it, `imported_as` is the kind that the file gave it.
pub data Wire is Json { from: ComponentId, to: ComponentId, kind: Kind, imported_as: Kind? = none }

pub fn Wire.joins(self, from: ComponentId, to: ComponentId) -> Bool { @from == from and @to == to }

// The same wire, as the reviewer's own.
pub fn Wire.as_drawn(self) -> Wire { Wire { ..self, imported_as: none } }

// The kinds of wire that something crosses.
pub data Reach is Json { copied: Bool, linked: Bool, network: Bool, build: Bool }

pub fn Reach.across(kinds: [Kind]) -> Reach {
  claim every kind: Kind { result.crosses(kind) == kinds.has(kind) }

  Reach {
    copied: kinds.has(:copied),
    linked: kinds.has(:linked),
    network: kinds.has(:network),
    build: kinds.has(:build),
  }
}

pub fn Reach.crosses(self, kind: Kind) -> Bool {
  match kind {
    :copied => @copied
    :linked => @linked
    :network => @network
    :build => @build
  }
}

pub fn Reach.set(edit self, kind: Kind, crosses: Bool) {
  claim @crosses(kind) == crosses
  claim every other: Kind {
    other == kind or @crosses(other) == (old self).crosses(other)
  }

  match kind {
    :copied => @copied = crosses
    :linked => @linked = crosses
    :network => @network = crosses
    :build => @build = crosses
  }
}

// Code ships in whatever it's copied or linked into. That's a fact and not a matter of policy, so
// no edit to the policy can drop a component from the notices.
pub const shipping = Reach { copied: true, linked: true, network: false, build: false }

pub const every_wire = Reach { copied: true, linked: true, network: true, build: true }
