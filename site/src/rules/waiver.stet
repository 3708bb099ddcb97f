// The record that counsel has accepted one of a product's conflicts.
import json { Json }
import ./names { name_key_of }
import ./waiver_spec { are_among }

pub type Reason = Text where not it.is_blank(), "can't be blank"

// A component that's behind a conflict, and the license that it's used under. Each field is a
// `name_key_of`, so capitals don't count.
pub data Source is Json { name: Text, version: Text, license: Text }

pub fn Source.of(name: Str, version: Str, license: Str) -> Source {
  Source { name: name_key_of(name), version: name_key_of(version), license: name_key_of(license) }
}

// `sources` has an item for each box that was behind the conflict when it was waived.
pub data Waiver is Json { reason: Reason, sources: List<Source> }

// Boxes with no name may read alike and yet be different code, so it covers no more of those than
// it was given for.
pub fn Waiver.covers(self, sources: [Source]) -> Bool {
  claim result == are_among(sources, @sources)

  given = Set.of(@sources)
  sources.all(
    source => given.has(source)
      and (not source.name.is_blank()
        or sources.count(it => it == source) <= @sources.count(it => it == source))
  )
}

// A license that once had the new name was another one, so its cover doesn't pass to this.
pub fn Waiver.follow_rename(edit self, from: Str, to: Str) {
  (was, now) = (name_key_of(from), name_key_of(to))
  @sources.retain(source => source.license == was or source.license != now)
  for edit source in @sources {
    if source.license == was { source.license = now }
  }
}
