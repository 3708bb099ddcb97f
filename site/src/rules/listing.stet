// What a product remembers of its last bill of materials, so as to tell which entries of the next
// are upgrades.
import ./names { TwinKey, UpgradeKey, twin_key_of, upgrade_key_of }

// It has every entry of the file, even one that has no box.
pub type Listing = Map<TwinKey, UpgradeKey>

// Returns the key that takes over from each upgraded one. It compares the files and not the boxes,
// so a version that the reviewer deleted isn't taken for one that comes.
pub fn upgrades_between(saved: Listing, next: Listing) -> Map<TwinKey, TwinKey> {
  last = rekeyed(saved)
  coming = missing_from(last, next)
  var upgrades = Map<TwinKey, TwinKey>()
  for name, going in missing_from(next, last) {
    if going is [from] and coming.get(name) is some([to]) { upgrades[from] = to }
  }

  upgrades
}

// A listing that an earlier version of the page saved has keys with their spaces as they were in
// the file.
fn rekeyed(saved: Listing) -> Listing {
  Map.of_pairs(saved.map((key, name) => (twin_key_of(Str(key)), upgrade_key_of(Str(name)))))
}

// Returns the keys of `listing` that `other` lacks, by name.
fn missing_from(other: Listing, listing: Listing) -> Map<UpgradeKey, List<TwinKey>> {
  var missing = Map<UpgradeKey, List<TwinKey>>()
  for key, name in listing {
    if not other.has(key) { missing.get_or_insert(name, []).push(key) }
  }

  missing
}
