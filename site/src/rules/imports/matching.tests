// Which of the diagram's boxes each entry of the next release is taken for.
import ../diagram { Point }
import ../helpers { add_wired, headings_in, id_of, lone_app, third_party }
import ../wires { Wire }
import ./releases { file_of, item, take_in, zips }

test "it's an upgrade only if just one version goes and just one comes" {
  (before, after, becomes) = each(
    ("1", "2", "2"),
    ("1 2", "2 3", "3"),
    ("1", "1 2", "1"),
    ("1", "2 3", ""),
    ("1 2", "3", ""),
    ("1 2", "2", ""),
  )
  var work = lone_app()
  take_in(edit work, zips(before))
  first = id_of(work, "zip")

  // The files decide, even if I've deleted the other version.
  if each(false, true) and before == "1 2" { work.diagram.remove(first + 1) }
  work.diagram.revise(first, it => it.center = Point { x: 8.0, y: 8.0 })
  take_in(edit work, zips(after))
  moved = work.diagram.components.values().filter(it => it.center.x == 8.0)
  expect moved.map(it => it.version).join("") == becomes
  expect headings_in(work, 1)[1..].sorted() == after.words().list().map(it => "zip {it}")
}

test "an imported box gives way to a twin that I've since drawn" {
  var work = lone_app()
  take_in(edit work, zips("1"))
  mine = add_wired(edit work, third_party("ZIP", version: "1"), :copied, "App")
  take_in(edit work, zips("1"))
  expect work.diagram.components.keys() == [1, mine]
}

test "a box that becomes mine gets its twin skipped at once, and not the second time" {
  var work = lone_app()
  take_in(edit work, file_of("App", "", [item("fork"), item("zip", version: "1")]))
  fork = id_of(work, "fork")
  work.diagram.revise(fork, it => it.name = "zip 1")
  work.diagram.connect(Wire { from: fork, to: 1, kind: :copied })
  take_in(edit work, zips("1"))
  expect work.diagram.components.keys() == [1, fork]
}
