// How a claim says that an edit changes only certain parts of a box, or of the diagram.
import ./diagram { Component, Decisions, Diagram }
import ./policy { Conflict }
import ./wires { ComponentId }

// A field of a box or of its decisions.
pub spec type Field = version | center | imported | last_listed | picks | approval | waivers

pub spec fn differs_only_in(fields: [Field], was: Component, box: Component) -> Bool {
  identical(box, Component {
    ..was,
    version: if fields.has(:version) { box.version } else { was.version },
    center: if fields.has(:center) { box.center } else { was.center },
    imported: if fields.has(:imported) { box.imported } else { was.imported },
    last_listed: if fields.has(:last_listed) { box.last_listed } else { was.last_listed },
    decisions: Decisions {
      ..was.decisions,
      picks: if fields.has(:picks) { box.decisions.picks } else { was.decisions.picks },
      approval: if fields.has(:approval) { box.decisions.approval } else { was.decisions.approval },
      waivers: if fields.has(:waivers) { box.decisions.waivers } else { was.decisions.waivers },
    },
  })
}

// The wires are the same, and no box comes, goes or changes its turn.
pub spec fn boxes_differ_only_in(fields: [Field], before: Diagram, after: Diagram) -> Bool {
  after.wires == before.wires
    and after.components.keys() == before.components.keys()
    and every id, was in before.components {
      after.components.get(id) is some(box) and differs_only_in(fields, was, box)
    }
}

// Every component but `id` is as it was.
pub spec fn keeps_others(before: Diagram, after: Diagram, id: ComponentId) -> Bool {
  every other: ComponentId {
    other == id or identical(after.components.get(other), before.components.get(other))
  }
}

// Nothing in the diagram changes but that field of that box.
pub spec fn changes_only(field: Field, id: ComponentId, before: Diagram, after: Diagram) -> Bool {
  boxes_differ_only_in([field], before, after) and keeps_others(before, after, id)
}

pub spec fn keeps_other_waivers(
  before: Diagram,
  after: Diagram,
  product: ComponentId,
  conflict: Conflict,
) -> Bool {
  every other: Conflict {
    other == conflict or after.waiver_for(product, other) == before.waiver_for(product, other)
  }
}
