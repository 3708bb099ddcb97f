// Reads a CycloneDX JSON file. Nothing that's read depends on the order of the file's entries.
import json { Node }
import scan
import unicode
import ../entry { Entry }
import ../listing { Listing }
import ../names { TwinKey, upgrade_key_of }
import ../wires { ComponentId, Kind }
import ./licenses { Declared, offers_from }

// Why a file can't be imported, in words for the reviewer.
pub data Refusal { reason: Text }

// What depends on a part. Another part goes by its key.
pub type User = product | part(TwinKey)

// All the entries that would be twins, as one. `kind` is that of the wires from its box.
pub data Part { entry: Entry, kind: Kind, users: Set<User> = Set() }

// `parts` go by their entries' keys, and are sorted by those.
pub data Bill { name: Text, version: Text, parts: Map<TwinKey, Part> }

// A box for each of some of a bill's parts, by the part's key.
pub type Boxes = Map<TwinKey, ComponentId>

pub fn Bill.listing(self) -> Listing {
  Map.of_pairs(@parts.map((key, part) => (copy key, upgrade_key_of(part.entry.name))))
}

// The depth bounds the recursion here, and allows entries nested nearly 500 deep. The parser
// wouldn't say where a key is repeated, so that's looked for here.
const options = json.Options { max_depth: 1000, allow_duplicates: true }

pub fn read_bill(text: Str) -> Bill fails Refusal {
  bill_in(json.parse_with(text, options).root()) catch json.Error(error) {
    fail Refusal { reason: "That file isn't CycloneDX JSON: {located(error, text)}" }
  }
}

// Most errors say where they are, but not one for a file that's cut off.
fn located(error: json.Error, text: Str) -> Text {
  message = "{error}"
  if not error.path.is_empty() or message.contains(" at line ") { return message }
  place = scan.position(text, error.offset else return message)
  "{message} at line {place.line}, column {place.column}"
}

fn bill_in(root: Node) -> Bill {
  if root.at("bomFormat").as_text() != "CycloneDX" {
    fail Refusal { reason: "That file isn't CycloneDX JSON: its “bomFormat” isn't “CycloneDX”." }
  }

  refuse_repeated_keys(root)
  product = Spot { node: root.at("metadata").at("component"), path: "metadata.component" }
  name = field(product.node, "name")
  if name.is_empty() {
    fail Refusal { reason: "The product has no name, at {product.path}." }
  }

  var refs = Refs(), copies = Map<TwinKey, List<Listed>>()
  add_ref(edit refs, product, :product)
  for spot in spots_under(root, "") + spots_under(product.node, "{product.path}.") {
    listed = listed_at(spot)
    key = listed.entry.key()
    add_ref(edit refs, spot, :part(key))
    copies.get_or_insert(key, []).push(listed)
  }

  var parts = Map.of(copies.keys().sorted(), key => (key, merged(copies[key])))
  add_users(edit parts, root, refs)
  Bill { name, version: field(product.node, "version"), parts }
}

// A repeated key could hide a whole list of components. This names the innermost object with one.
fn refuse_repeated_keys(node: Node) {
  if not node.has_duplicate_names() { return }
  for item in node.as_list() else json.no_items { refuse_repeated_keys(item) }
  for member in node.as_object() else json.no_members {
    // Only a value that's looked up by name has that name in its errors.
    if member.value.has_duplicate_names() { refuse_repeated_keys(node.at(member.name)) }
  }

  fail node.error("has the same key twice")
}

// A field that's missing, null or blank is empty.
fn field(node: Node, name: Str) -> Text { unicode.trim(node.at(name).opt_text() else "") }

fn items_of(node: Node, name: Str) -> List<Node> {
  list = node.at(name)
  if list.has_value() { list.items().list() } else { [] }
}

// An entry of the file, and where it is there.
data Spot { node: Node, path: Text, is_service: Bool = false }

// Returns the components and services that are nested in an entry, at any depth.
fn spots_under(parent: Node, prefix: Str) -> List<Spot> {
  from parent

  var spots = List<Spot>()
  for list in ["components", "services"] {
    for i, node in items_of(parent, list) {
      path = "{prefix}{list}[{i}]"
      spots.push(Spot { node, path, is_service: list == "services" })
      spots.append(spots_under(node, "{path}."))
    }
  }

  spots
}

// One entry, before it's merged with its twins. Its offers are still to be worked out.
data Listed { entry: Entry, kind: Kind, licenses: List<Declared> }

fn listed_at(spot: Spot) -> Listed {
  node = spot.node
  (group, name) = (field(node, "group"), field(node, "name"))
  if name.is_empty() {
    fail Refusal { reason: "An entry has no name, at {spot.path}." }
  }

  Listed {
    entry: Entry {
      name: if group.is_empty() { name } else { "{group}/{name}" },
      version: field(node, "version"),
      holder: field(node, "copyright"),
    },
    kind: kind_of(spot.is_service, field(node, "scope") == "excluded"),
    licenses: items_of(node, "licenses").flat_map(item => declared_in(item)),
  }
}

table kind_of(is_service: Bool, is_excluded: Bool) -> Kind {
  true  | _     => :network
  false | true  => :build
  false | false => :linked
}

fn declared_in(item: Node) -> List<Declared> {
  license = item.at("license")
  (id, name, expression) = (field(license, "id"), field(license, "name"), field(item, "expression"))
  var declared = List<Declared>()
  if not id.is_empty() {
    declared.push(:named(id))
  } else if not name.is_empty() {
    declared.push(:named(name))
  }

  if not expression.is_empty() { declared.push(:expression(expression)) }
  if declared.is_empty() { [:unnamed] } else { declared }
}

fn merged(twins: [Listed]) -> Part {
  (name, version) =
    twins.map(it => (it.entry.name, it.entry.version)).min() else panic("a key comes from an entry")
  holders = Set.of(twins.map(it => it.entry.holder)).keys().filter(it => not it.is_empty())
  kinds = twins.map(it => it.kind)
  Part {
    entry: Entry {
      name,
      version,
      holder: holders.sorted().join("; "),
      offers: offers_from(twins.flat_map(it => it.licenses)),
    },
    kind: if kinds.has(:linked) {
      :linked
    } else if kinds.has(:network) {
      :network
    } else {
      :build
    },
  }
}

// What each `bom-ref` stands for, and where it was given.
type Refs = Map<Text, (User, Text)>

fn add_ref(edit refs: Refs, spot: Spot, user: User) {
  ref = spot.node.at("bom-ref").opt_text() else ""
  if ref.is_empty() { return }
  if refs.get(ref) is some((_, first)) {
    fail Refusal { reason: "The bom-ref “{ref}” is repeated, at {first} and at {spot.path}." }
  }

  refs[ref] = (user, spot.path)
}

fn add_users(edit parts: Map<TwinKey, Part>, root: Node, refs: Refs) {
  for i, dependency in items_of(root, "dependencies") {
    user = referred_to(dependency.at("ref"), "dependencies[{i}].ref", refs)
    for j, needed in items_of(dependency, "dependsOn") {
      used = referred_to(needed, "dependencies[{i}].dependsOn[{j}]", refs)
      if used is :part(key) and used != user { parts[key].users.add(user) }
    }
  }
}

fn referred_to(node: Node, path: Str, refs: Refs) -> User {
  ref = node.text()
  refs.get(ref)?.0
    else fail Refusal { reason: "A dependency names “{ref}”, which isn't listed, at {path}." }
}
