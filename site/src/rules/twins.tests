import ./helpers { lone_app }
import ./imports/releases { file_of, take_in }

test "an imported file's entries that differ only in their spaces make one box" {
  var work = lone_app()
  entries: List<Text> = [`{"name": "a b", "version": "1"}`, `{"name": "a  b", "version": "1"}`]
  take_in(edit work, file_of("App", "", entries))
  expect work.diagram.components.size == 2
}
