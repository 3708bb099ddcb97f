// Bills of materials for the tests, and the pieces to build others from.
import ../approval { approve }
import ../helpers { id_of, revise }
import ../report { describe_path }
import ../sample { sample }
import ../wires { ComponentId, Kind, Wire }
import ../workspace { Workspace }
import ./bill { read_bill }
import ./importing { import_bill }

pub const forms = `{"bom-ref": "a", "type": "library", "group": "@oak", "name": "forms", "version": "2.1", "copyright": "Oak Guild", "licenses": [{"license": {"id": "breeze"}}]}`
pub const glyph = `{"bom-ref": "b", "type": "library", "name": "glyph", "version": "3.0", "licenses": [{"expression": "(Commonwell OR Hedgerow)"}]}`
pub const crc = `{"bom-ref": "c", "type": "library", "name": "crc", "version": "0.9", "purl": "pkg:generic/crc@0.9"}`
pub const anvil = `{"bom-ref": "d", "type": "application", "name": "Anvil Compiler", "version": "12", "scope": "excluded", "licenses": [{"license": {"name": "Hallmark"}}]}`

pub const maps =
  `{"bom-ref": "e", "name": "Maps", "version": "4", "licenses": [{"license": {"name": "Breeze"}}]}`

// The product's `bom-ref` is "app". Each of `needs` is a ref and then those that it depends on, as
// in "app a b".
pub fn file_of(
  product: Str,
  version: Str,
  components: [Text],
  services: [Text] = [],
  needs: [Text] = [],
) -> Text {
  dependencies = needs.map(line => {
    refs = line.words().list().map(ref => "\"{ref}\"")
    if refs.size == 1 { return "\{\"ref\": {refs[0]}}" }
    "\{\"ref\": {refs[0]}, \"dependsOn\": [{refs[1..].join(", ")}]}"
  })

  last = if needs.is_empty() { "" } else { ",\n \"dependencies\": [{dependencies.join(", ")}]" }
  """
    \{"bomFormat": "CycloneDX", "specVersion": "1.5",
     "metadata": \{"component": \{"bom-ref": "app", "type": "application", "name": "{product}", "version": "{version}"}},
     "components": [{components.join(",\n")}],
     "services": [{services.join(",\n")}]{last}}
    """
}

// An entry whose `bom-ref` is its name and version run together. `more` is further members.
pub fn item(name: Str, version: Str = "", license: Str = "Breeze", more: Str = "") -> Text {
  var members: List<Text> = [
    "\"bom-ref\": \"{name.replace(" ", "")}{version}\", \"name\": \"{name}\"",
  ]
  if not version.is_empty() { members.push("\"version\": \"{version}\"") }
  if not license.is_empty() {
    members.push("\"licenses\": [\{\"expression\": \"{license}\"}]")
  }

  if not more.is_empty() { members.push(more) }
  "\{{members.join(", ")}}"
}

pub const excluded = `"scope": "excluded"`

// Kiosk uses forms, which uses glyph. It also has a build tool, a service, and crc, which has no
// license and which nothing depends on.
pub fn release_1_0(is_reversed: Bool = false) -> Text {
  var components: List<Text> = [forms, glyph, crc, anvil]
  if is_reversed { components.reverse() }
  file_of("Kiosk", "1.0", components, services: [maps], needs: ["app a d e", "a b", "b"])
}

// Upgrades glyph and crc, drops Maps, and no longer excludes Anvil Compiler.
pub fn release_1_1() -> Text {
  components: List<Text> = [
    forms,
    glyph.replace("3.0", "3.1"),
    crc.replace("0.9", "1.0"),
    anvil.replace("{excluded}, ", ""),
  ]
  file_of("Kiosk", "1.1", components, needs: ["app a d", "a b", "b"])
}

// Kiosk 1.0 again, with a license for crc, and with neither forms nor glyph.
pub fn without_forms() -> Text {
  components: List<Text> = [item("crc", version: "0.9", license: "Commonwell"), anvil]
  file_of("Kiosk", "1.0", components, services: [maps], needs: ["app d e"])
}

// It also has licenses that are joined, a nested entry, and two entries that are twins.
pub fn without_dependencies() -> Text {
  two = `"licenses": [{"license": {"id": "Commonwell"}}, {"license": {"id": "Breeze"}}]`
  file_of("Plain", "1", [
    item("p", license: "Breeze AND Commonwell", more: "\"components\": [{item("t")}]"),
    item("q", license: "", more: two),
    item("r", license: "Breeze OR (Hedgerow AND Hallmark)"),
    `{"name": "s", "version": "1", "scope": "excluded"}`,
    item("s", version: "1"),
  ])
}

// A file for one of the sample's products, which lists some of the boxes that are drawn there.
pub fn field_desktop() -> Text {
  components: List<Text> = [
    item("Imaging Core", license: ""),
    item("OtterDB", version: "9.4", license: "Commonwell"),
    item("tool", more: excluded),
    item("inkjson", version: "1.8", license: "Commonwell"),
    item("zip"),
    item("rt"),
  ]
  needs: List<Text> = ["app ImagingCore OtterDB9.4 tool", "ImagingCore inkjson1.8 zip", "tool rt"]
  file_of("field desktop", "5.4", components, needs: needs)
}

pub fn take_in(edit work: Workspace, file: Str) -> ignorable ComponentId {
  import_bill(edit work, read_bill(file)).product
}

// Returns the wires that imports brought, in words and sorted.
pub fn imported_wires(work: Workspace) -> List<Text> {
  diagram = work.diagram
  wires = diagram.wires.filter(wire => diagram.importer_of(wire) is not none)
  wires.map(wire => describe_path([wire], diagram)).sorted()
}

// Changes a wire's kind as its form does.
pub fn correct_wire(edit work: Workspace, from: Str, to: Str, kind: Kind) {
  wire = work.diagram.wire_between(id_of(work, from), id_of(work, to)) else panic("no such wire")
  work.diagram.connect(Wire { ..wire, kind })
}

// The sample, with Kiosk 1.0 imported, corrected and approved.
pub fn approved_kiosk() -> Workspace {
  var work = sample()
  kiosk = take_in(edit work, release_1_0())
  revise(edit work, "crc", it => it.offers.add("Breeze"))
  correct_wire(edit work, "crc", "Kiosk", :copied)
  work.pick(kiosk, id_of(work, "glyph"), "Hedgerow")
  expect approve(edit work, kiosk, Moment.epoch())
  work
}

// Big depends on lib1, and each libN on lib2N and the one after it, or else on the last of all.
pub fn many_libraries(count: Int, version: Str = "") -> Text {
  var needs: List<Text> = ["app lib1{version}"]
  for n in 1..count {
    used: List<Int> = if 2 * n > count {
      [count]
    } else {
      [2 * n, 2 * n + 1].filter(it => it <= count)
    }

    needs.push("lib{n}{version} {used.map(it => "lib{it}{version}").join(" ")}")
  }

  file_of(
    "Big",
    "1",
    List.filled_by(count, i => item("lib{i + 1}", version: version)),
    needs: needs,
  )
}

// Lists lib1 to lib500. The product depends on lib1, and each libN on those from 2N to 2N+5.
pub fn five_hundred_libraries(product: Str) -> Text {
  var needs: List<Text> = ["app lib1"]
  for n in 1..=250 {
    needs.push("lib{n} {List.filled_by(min(6, 501 - 2 * n), i => "lib{2 * n + i}").join(" ")}")
  }

  file_of(product, "", List.filled_by(500, i => item("lib{i + 1}")), needs: needs)
}

// App lists zip in each of the versions, as in "1 2".
pub fn zips(versions: Str) -> Text {
  file_of("App", "", versions.words().list().map(version => item("zip", version: version)))
}
