import ./releases { excluded, file_of, item, release_1_0, without_dependencies }

fn summary(file: Str) -> List<Text> {
  read_bill(file).parts
    .map((_, it) => "{it.entry.heading()}, {it.kind.name}: {it.entry.offers.join("|")}")
}

fn refusal_of(file: Str) -> Text {
  _ = read_bill(file) catch refusal { return refusal.reason }
  "none"
}

test "a release is read the same in either order" {
  bill = read_bill(release_1_0())
  expect bill.name == "Kiosk" and bill.version == "1.0"
  expect summary(release_1_0(is_reversed: each(false, true))) == [
    "@oak/forms 2.1, linked: breeze",
    "Anvil Compiler 12, build: Hallmark",
    "crc 0.9, linked: ",
    "glyph 3.0, linked: Commonwell|Hedgerow",
    "Maps 4, network: Breeze",
  ]
  expect bill.parts["@oak/forms 2.1"].entry.holder == "Oak Guild"
  expect bill.parts["glyph 3.0"].users.keys() == [:part("@oak/forms 2.1")]
  expect bill.parts["maps 4"].users.keys() == [:product]
}

test "nested entries are read, and twins are merged" {
  expect summary(without_dependencies()) == [
    "p, linked: Breeze AND Commonwell",
    "q, linked: Breeze AND Commonwell",
    "r, linked: Breeze OR (Hedgerow AND Hallmark)",
    "s 1, linked: Breeze",
    "t, linked: Breeze",
  ]
}

test "an entry may be nested in the product or a service, and has just its own scope" {
  file = file_of(
    "App",
    "1",
    [item("tool", more: "{excluded}, \"components\": [{item("rt")}]")],
    services: [item("api", more: "{excluded}, \"services\": [{item("auth")}]")],
  )
  expect summary(file.replace(`"type":`, "\"components\": [{item("core")}], \"type\":")) == [
    "api, network: Breeze",
    "auth, network: Breeze",
    "core, linked: Breeze",
    "rt, linked: Breeze",
    "tool, build: Breeze",
  ]
}

test "an entry is found under 490 others" {
  var nest = item("n0")
  for depth in 1..=490 { nest = item("n{depth}", more: "\"components\": [{nest}]") }
  expect read_bill(file_of("App", "1", [nest])).parts.size == 491
}

test "twins keep all their licenses, copyrights and users, whichever comes first" {
  var twins: List<Text> = [
    item("zip", version: "1", more: "{excluded}, \"copyright\": \"Zed\""),
    item("ZIP 1", license: "Hallmark", more: "{excluded}, \"copyright\": \" Abe \""),
  ]
  if each(false, true) { twins.reverse() }
  service = `{"bom-ref": "s", "name": "zip", "version": "1", "copyright": "Zed"}`
  needs: List<Text> = ["app zip1", "user ZIP1", "zip1 ZIP1 app"]
  bill = read_bill(file_of("App", "1", twins + [item("user")], services: [service], needs: needs))
  expect bill.parts["zip 1"] == Part {
    entry: Entry { name: "ZIP 1", holder: "Abe; Zed", offers: ["Breeze AND Hallmark"] },
    kind: :network,
    users: Set.of([User.product, User.part("user")]),
  }
}

test "a license is its id, or else its name, and a null is as good as missing" {
  file = file_of("App", "1", [
    `{"name": "a", "licenses": [{"license": {"name": "Long name", "id": "Breeze"}}]}`,
    `{"name": "b", "group": "", "licenses": [{"license": {"id": " ", "name": "Hallmark"}}]}`,
    `{"name": "c", "version": null, "licenses": null, "components": null}`,
  ])
  expect summary(file) == ["a, linked: Breeze", "b, linked: Hallmark", "c, linked: "]
}

test "a refusal says what's wrong and where" {
  (sound, broken, reason) = each(
    (`"CycloneDX"`, `"SPDX"`, "That file isn't CycloneDX JSON: its “bomFormat” isn't “CycloneDX”."),
    (`"metadata"`, `"other"`, "The product has no name, at metadata.component."),
    (`"Kiosk"`, `" "`, "The product has no name, at metadata.component."),
    (`"name": "forms", `, "", "An entry has no name, at components[0]."),
    (
      `"name": "Maps"`,
      `"name": "Maps", "services": [{}]`,
      "An entry has no name, at services[0].services[0].",
    ),
    (
      `"bom-ref": "c"`,
      `"bom-ref": "b"`,
      "The bom-ref “b” is repeated, at components[1] and at components[2].",
    ),
    (
      `"bom-ref": "e"`,
      `"bom-ref": "app"`,
      "The bom-ref “app” is repeated, at metadata.component and at services[0].",
    ),
    (
      `["b"]`,
      `["b", "zz"]`,
      "A dependency names “zz”, which isn't listed, at dependencies[1].dependsOn[1].",
    ),
    (
      `{"ref": "b"}`,
      `{"ref": "zz"}`,
      "A dependency names “zz”, which isn't listed, at dependencies[2].ref.",
    ),
  )
  expect release_1_0().contains(sound)
  expect refusal_of(release_1_0().replace(sound, broken)) == reason
}

test "a repeated key or a value of the wrong type is refused, and never passed over" {
  (sound, broken, place) = each(
    (`"version": "0.9"`, `"version": 0.9`, "components[2].version"),
    (`"services": [`, `"services": {"name": "x"}, "other": [`, "services"),
    (`{"license": {"id": "breeze"}}`, `"breeze"`, "components[0].licenses[0]"),
    (`"name": "crc"`, `"name": "crc", "name": "x"`, "components[2]"),
    (`"services": [`, `"components": [`, "has the same key twice"),
    (`["b"]`, `"b"`, "dependencies[1].dependsOn"),
    (`{"ref": "b"}`, `{}`, "dependencies[2].ref"),
  )
  reason = refusal_of(release_1_0().replace(sound, broken))
  expect reason.starts_with("That file isn't CycloneDX JSON") and reason.contains(place)
}

test "a file that's cut off anywhere is refused" {
  file = release_1_0()
  for size in 0..file.size {
    expect refusal_of(file.first_bytes(size)).starts_with("That file isn't CycloneDX JSON")
  }
}

expect refusal_of("\{\n\"bomFormat\":").ends_with("ends too soon at line 2, column 13")
