// Plays generated histories of imports and edits, and checks each import against a plain model that
// keeps its own notes on who drew what.
import json
import ../diagram { Component, Diagram, Point }
import ../helpers { headings_in, lone_app }
import ../report { report_text }
import ../review { review_of }
import ../wires { Kind, Wire }
import ../workspace { Workspace }
import ./bill { read_bill }
import ./preview { preview_of }
import ./releases { excluded, file_of, take_in }

// There are few values, so that the steps often meet. The products are 1, "app", and 2, "other".
type Name = a | b | c | app
type Version = Int where 1 <= it <= 2
type License = unknown | breeze | hedgerow
type Role = library | tool | service
type Product = Int where 1 <= it <= 2
type Release = (Name, Version)
type Ends = (Int, Int)

data Item { release: Release, license: License, role: Role }

// In `needs`, which has users first, 4 stands for the product.
type Ref = Int where 0 <= it <= 4
data File { version: Version, items: [Item; 4], needs: [(Ref, Ref); 4] }

// A box or a wire is chosen by its position, among however many there are.
type Edit =
  | draw(Release, u8, Kind)
  | wire(u8, u8, Kind)
  | use_in_product(u8, Product)
  | rekind(u8, Kind)
  | delete_box(u8)
  | delete_wire(u8)
  | rename(u8, Release)
  | relicense(u8)
  | move_and_mark(u8)

// `keeps` says which of the last file's items are listed again.
data Round { edits: [Edit; 3], is_other: Bool, file: File, keeps: [Bool; 4] }

fn heading(release: Release) -> Text { "{release.0.name} {release.1}" }

fn File.text(self, product: Product, is_reversed: Bool = false) -> Text {
  var components = List<Text>(), services = List<Text>()
  for i, item in @items {
    var members = "\"bom-ref\": \"r{i}\", \"name\": \"{item.release.0.name}\", \"version\": \"{item.release.1}\""
    if item.license != :unknown {
      members += ", \"licenses\": [\{\"expression\": \"{item.license.name}\"}]"
    }

    if item.role == :tool { members += ", {excluded}" }
    edit list = if item.role == :service { services } else { components }
    list.insert(if is_reversed { 0 } else { list.size }, "\{{members}}")
  }

  needs = @needs.map(((user, used)) => "r{user} r{used}".replace("r4", "app"))
  name = if product == 1 { "app" } else { "other" }
  file_of(name, "{@version}", components, services: services, needs: needs)
}

fn File.releases(self) -> List<Release> { Set.of(@items.map(it => it.release)).keys() }

fn File.kind_of(self, release: Release) -> Kind {
  roles = @items.filter(it => it.release == release).map(it => it.role)
  if roles.has(:library) { :linked } else if roles.has(:service) { :network } else { :build }
}

fn File.license_of(self, release: Release) -> Text {
  names = [License.breeze, License.hedgerow].filter(
    license => @items.any(it => it.release == release and it.license == license)
  )
  names.map(license => license.name).join(" and ")
}

fn reaching(product: Int, wires: [Ends]) -> Set<Int> {
  var reached = Set.of([product])
  for _ in wires {
    for (from, to) in wires {
      if reached.has(to) { reached.add(from) }
    }
  }

  reached
}

// What a product's last import brought, less what has been deleted since.
data Brought {
  file: File? = none,
  boxes: Map<Release, Int> = Map(),
  wires: Map<Ends, Kind> = Map(),
}

data World { work: Workspace, brought: Map<Int, Brought> }

fn World.is_my_box(self, id: Int) -> Bool { not @brought.any((_, it) => it.boxes.values().has(id)) }

fn World.my_wires(self) -> List<Wire> {
  @work.diagram.wires.filter(
    wire => not @brought.any((_, it) => it.wires.has((wire.from, wire.to)))
  )
}

fn World.apply(edit self, step: Edit) {
  edit diagram = @work.diagram
  (ids, wires) = (diagram.components.keys(), copy diagram.wires)
  parts = copy ids[2..]
  match step {
    :draw(release, user, kind) => {
      from = diagram.add(Component { name: heading(release), origin: :third_party })
      diagram.connect(Wire { from, to: ids[user % ids.size], kind })
    }
    :wire(from, to, kind) => {
      wire = Wire { from: ids[from % ids.size], to: ids[to % ids.size], kind }
      if diagram.wire_between(wire.from, wire.to) is none { diagram.connect(wire) }
    }
    :use_in_product(at, to) => if chosen(parts, at) is some(from) {
      if diagram.wire_between(from, to) is none {
        diagram.connect(Wire { from, to, kind: :linked })
      }
    }
    :rekind(at, kind) => if chosen(wires, at) is some(wire) {
      diagram.connect(Wire { ..wire, kind })
    }
    :delete_box(at) => if chosen(parts, at) is some(id) { diagram.remove(id) }
    :delete_wire(at) => if chosen(wires, at) is some(it) { diagram.disconnect(it.from, it.to) }
    :rename(at, (name, version)) => if chosen(parts, at) is some(id) {
      diagram.revise(id, it => it = Component { ..it, name: name.name, version: "{version}" })
    }
    :relicense(at) => if chosen(parts, at) is some(id) {
      diagram.revise(id, it => it.offers = Set.of(["Hallmark"]))
    }
    :move_and_mark(at) => if chosen(parts, at) is some(id) {
      diagram.revise(id, it => it = Component {
        ..it,
        origin: :in_house,
        center: Point { x: 8.0, y: 8.0 },
      })
    }
  }

  for _, edit last in @brought {
    last.boxes.retain((_, id) => diagram.components.has(id))
    last.wires.retain(((from, to), _) => diagram.wire_between(from, to) is not none)
  }
}

fn chosen<T: Copy + Owned>(all: [T], at: u8) -> T? {
  if all.is_empty() { none } else { all[at % all.size] }
}

// Returns the release of the last file whose box this one takes.
fn predecessor(release: Release, last: File, file: File) -> Release? {
  if last.releases().has(release) { return release }
  going = last.releases().filter(it => it.0 == release.0 and not file.releases().has(it))
  coming = file.releases().filter(it => it.0 == release.0 and not last.releases().has(it))
  if going.size == 1 and coming.size == 1 { going[0] } else { none }
}

fn wires_of(file: File, boxes: Map<Release, Int>, product: Int) -> Map<Ends, Kind> {
  var wires = Map<Ends, Kind>()
  for (user, used) in file.needs {
    release = file.items.get(used)?.release else continue
    from = boxes.get(release) else continue
    to = if user == 4 { product } else { boxes.get(file.items[user].release) else continue }
    if from != to { wires[(from, to)] = file.kind_of(release) }
  }

  leading = reaching(product, wires.keys())
  shipped = reaching(product, wires.keys().filter(ends => wires[ends] == :linked))
  for release, id in boxes {
    kind = file.kind_of(release)
    if not leading.has(id) or (kind == :linked and not shipped.has(id)) {
      wires[(id, product)] = kind
    }
  }

  wires
}

// What the reviewer can see of a box.
fn plain(box: Component) -> Component { Component { ..box, imported: none, last_listed: none } }

fn license_on(box: Component) -> Text { box.offers.keys().join("|").lower_ascii() }

fn World.check_box(self, box: Component, release: Release, file: File, product: Int, id: Int) {
  last = @brought[product]
  was: Release? = last.file.map(it => predecessor(release, it, file)) else none
  if was is some(earlier) and last.boxes.has(earlier) and last.file is some(last_file) {
    expect id == last.boxes[earlier]
    before = @work.diagram.components[id]
    is_kept = earlier == release and last_file.license_of(earlier) == file.license_of(release)
    expect license_on(box) == if is_kept { license_on(before) } else { file.license_of(release) }
    expect box.version == if earlier == release { before.version } else { "{release.1}" }
    expect (box.name, box.origin, box.center) == (before.name, before.origin, before.center)
  } else {
    expect not @work.diagram.components.has(id) and box.origin == :third_party
    expect box.heading() == heading(release) and license_on(box) == file.license_of(release)
  }
}

// Returns the wires that become mine. Each leads into a box that's no longer listed, from which a
// wire of mine leads on.
fn World.wires_handed_over(self, product: Int, listed: [Int]) -> List<Wire> {
  (last, mine) = (@brought[product], @my_wires())
  var handed = List<Wire>()
  for _ in last.wires.keys() {
    handed = @work.diagram.wires.filter(wire => {
      last.wires.has((wire.from, wire.to))
        and last.boxes.values().has(wire.to)
        and not listed.has(wire.to)
        and (mine + handed).any(onward => onward.from == wire.to)
    })
  }

  handed
}

// Another product can only be affected through this one, or through a box that's still listed.
fn World.check_other_product(self, after: Workspace, product: Int, listed: [Int]) {
  other = 3 - product
  used = reaching(other, @work.diagram.wires.map(wire => (wire.from, wire.to)))
  if used.has(product) or listed.any(id => used.has(id)) { return }
  expect report_text(review_of(after, other), after) == report_text(review_of(@work, other), @work)
}

fn World.import_and_check(edit self, file: File, product: Int) {
  var work = copy @work
  expect take_in(edit work, file.text(product)) == product and work.policy == @work.policy
  (before, after, last) = (@work.diagram, work.diagram, @brought[product])

  var boxes = Map<Release, Int>()
  for id, box in after.components {
    imported = box.imported else continue
    if imported.product != product { continue }
    release = file.releases().first_where(it => heading(it) == imported.entry.heading())
      else panic("every imported box is listed")
    expect boxes.put(release, id) is none
    @check_box(box, release, file, product, id)
  }

  @check_other_product(work, product, boxes.values())
  mine = @my_wires() + @wires_handed_over(product, boxes.values())

  // Any other box is as it was, or has gone if it was this product's and has no wire of mine.
  for id, box in before.components {
    if boxes.values().has(id) { continue }
    goes = last.boxes.values().has(id) and not mine.any(wire => wire.from == id or wire.to == id)
    version: Text = if id == product { "{file.version}" } else { box.version }
    expect after.components.get(id).map(it => plain(it))
      == if goes { none } else { some(Component { ..plain(box), version }) }
  }

  expect after.components.all((id, _) => before.components.has(id) or boxes.values().has(id))

  var wires = wires_of(file, boxes, product)
  wires.retain(((from, to), _) => not mine.any(wire => wire.joins(from, to)))
  var kinds = Map.of(before.wires, wire => ((wire.from, wire.to), wire.kind))
  kinds.retain((ends, _) => {
    not last.wires.has(ends)
      or last.wires.get(ends) == wires.get(ends)
      or mine.any(wire => wire.joins(ends.0, ends.1))
  })

  for ends, kind in wires { _ = kinds.get_or_insert(ends, kind) }
  expect Map.of(after.wires, wire => ((wire.from, wire.to), wire.kind)) == kinds

  // It's a change too if a box only becomes mine, or is upgraded to a version that I'd already
  // typed.
  is_unchanged = before.wires.map(it => (it.from, it.to, it.kind))
      == after.wires.map(it => (it.from, it.to, it.kind))
    and before.components.map((_, it) => plain(it)) == after.components.map((_, it) => plain(it))
    and last.boxes.all((release, id) => boxes.get(release) == id)
  expect preview_of(@work, read_bill(file.text(product))).changes_nothing() == is_unchanged

  @brought[product] = Brought { file, boxes, wires }
  @work = work
  @check_skipped(file, product)
  @check_notices(file, product)

  // The same file changes nothing the second time, in either order, and after a save.
  var again = json.decode_strict<Workspace>(json.encode(@work))
  take_in(edit again, file.text(product, is_reversed: true))
  expect again.is_same_as(@work)
}

fn World.check_skipped(self, file: File, product: Int) {
  shipping = @my_wires().filter(wire => wire.kind is :copied | :linked)
  own = reaching(product, shipping.map(wire => (wire.from, wire.to))).filter(id => @is_my_box(id))
  for release in file.releases() {
    is_twin = own.any(id => @work.diagram.components[id].heading() == heading(release))
    expect @brought[product].boxes.has(release) == not is_twin
  }
}

// Only a wire that doesn't ship, and that I drew or corrected, can keep a library out.
fn World.check_notices(self, file: File, product: Int) {
  (diagram, last) = (@work.diagram, @brought[product])
  is_held_back = diagram.wires.any(wire => {
    wire.kind is :network | :build
      and last.boxes.any((release, id) => id == wire.from and file.kind_of(release) == :linked)
  })

  if is_held_back { return }
  for item in file.items.filter(it => it.role == :library) {
    shown: Text = last.boxes.get(item.release).map(id => diagram.components[id].heading())
      else heading(item.release)
    expect headings_in(@work, product).has(shown)
  }
}

test "each import in a history does what a plain model says" (rounds: [Round; 5]) {
  set_time_limit(120s)
  var world = World { work: lone_app(), brought: Map.of([1, 2], id => (id, Brought {})) }
  world.work.diagram.revise(1, it => it.name = "app")
  _ = world.work.diagram.add(Component { name: "other", origin: :product })
  for round in rounds {
    for step in round.edits { world.apply(step) }
    product = if round.is_other { 2 } else { 1 }
    var file = round.file
    if world.brought[product].file is some(last) {
      for i in 0..4 {
        if round.keeps[i] { file.items[i] = last.items[i] }
      }
    }

    world.import_and_check(file, product)
  }
}
