// Finds the components that have been drawn more than once.
import ./diagram { Diagram }
import ./names { TwinKey }
import ./wires { ComponentId }

// Each group of two or more boxes with the same name and version, under the key that they share.
pub type Twins = Map<TwinKey, List<ComponentId>>

pub spec fn are_twins(a: ComponentId, b: ComponentId, diagram: Diagram) -> Bool {
  a != b and diagram.twin_key(a) is not none and diagram.twin_key(a) == diagram.twin_key(b)
}

pub fn twins_among(ids: [ComponentId], diagram: Diagram) -> Twins {
  proved require every id: ComponentId { ids.count(listed => listed == id) <= 1 }
  claim every id in ids { diagram.twin_key(id) returns _ }
  claim every a in ids {
    every b in ids {
      if are_twins(a, b, diagram) { diagram.twin_key(a) is some(key) and result.has(key) }
    }
  }

  claim every key, boxes in result {
    boxes.size > 1 and boxes[0] != boxes[1] and every id: ComponentId {
      boxes.has(id) == (ids.has(id) and diagram.twin_key(id) == key)
    }
  }

  var groups = grouped(ids, ids.map(id => diagram.twin_key(id)))
  prove every _, boxes in groups {
    if boxes.size > 1 { boxes[0] != boxes[1] }
  } by {
    first_two_differ(boxes)
  }

  groups.retain((_, boxes) => boxes.size > 1)
  groups
}

// `keys` has each box's key, in the same order.
fn grouped(ids: [ComponentId], keys: [TwinKey?]) -> Map<TwinKey, List<ComponentId>> {
  proved require keys.size == ids.size
  claim every key: TwinKey {
    every id: ComponentId {
      (result.has(key) and result[key].has(id))
        == any i in 0..ids.size { ids[i] == id and keys[i] == key }
    }
  }

  claim every _, boxes in result {
    every id: ComponentId { boxes.count(it => it == id) <= ids.count(it => it == id) }
  }

  var groups = Map<TwinKey, List<ComponentId>>()
  for at, id in ids {
    invariant every key: TwinKey {
      every other: ComponentId {
        (groups.has(key) and groups[key].has(other))
          == any i in 0..at { ids[i] == other and keys[i] == key }
      }
    }

    // No box gets into a group twice.
    invariant every _, boxes in groups {
      every other: ComponentId {
        boxes.count(it => it == other) <= ids[..at].count(it => it == other)
      }
    }

    if keys[at] is some(key) { groups.get_or_insert(key, []).push(id) }
  }

  groups
}

proof fn first_two_differ(boxes: [ComponentId]) {
  require boxes.size > 1, boxes.count(it => it == boxes[0]) <= 1
  claim boxes[0] != boxes[1]
}
