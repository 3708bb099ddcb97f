import ./helpers { id_of }
import ./sample { give_credit, publish_source, sample, show_badge }

fn sources_of(work: Workspace, product: Str, duty: DutyId) -> List<Text> {
  owed = obligations_of(work, id_of(work, product)).filter(it => it.duty == duty)
  owed.map(it => work.diagram.title_of(it.source))
}

test "the same duty crosses a network under one license and not under another" {
  expect sources_of(sample(), "Field Desktop", publish_source)
    == ["pixelmill", "Panelry UI", "Atlas Tiles"]
}

test "one duty of a license crosses a build wire, while another stays behind" {
  expect sources_of(sample(), "Trail Camera", show_badge) == ["Anvil Compiler"]
  expect sources_of(sample(), "Trail Camera", give_credit) == ["inkjson", "pixelmill"]
}

test "a duty has to cross every wire of its path, and not just the first" {
  var work = sample()
  work.policy.set_crossing("Hallmark", show_badge, :linked, false)
  expect sources_of(work, "Trail Camera", show_badge).is_empty()
}

test "copying a library in brings a duty that linking it didn't" {
  var work = sample()
  (camera, pixel) = (id_of(work, "Trail Camera"), id_of(work, "pixelmill"))
  work.pick(camera, pixel, "Hedgerow")
  expect sources_of(work, "Trail Camera", publish_source).is_empty()
  work.diagram.connect(Wire { from: pixel, to: camera, kind: :copied })
  expect sources_of(work, "Trail Camera", publish_source) == ["pixelmill"]
}
