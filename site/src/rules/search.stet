// Find's search.
import ./diagram { Diagram }
import ./names { name_key_of }
import ./wires { ComponentId }

// Returns the boxes whose names contain what's typed, ignoring capitals. The shortest names come
// first, so a whole name is never below others that contain it.
pub fn boxes_named_like(typed: Str, diagram: Diagram) -> List<ComponentId> {
  wanted = name_key_of(typed)
  if wanted.is_empty() { return [] }
  names = diagram.components.map((id, component) => (name_key_of(component.name), id))
  names
    .filter(((name, _)) => name.contains(wanted))
    .sorted_by(((name, _)) => (name.size, name[..]))
    .map(found => found.1)
}
