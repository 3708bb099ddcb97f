import json
import ./helpers { lone_app }
import ./imports/releases { take_in, zips }

test "a listing's keys are saved as plain text, as earlier versions of the page saved them" {
  var work = lone_app()
  take_in(edit work, zips("1 2"))
  expect json.encode(work).contains(`"last_listed":{"zip 1":"zip","zip 2":"zip"}`)
}
