const credit = 1
const source = 2

fn small_policy() -> Policy {
  var policy = Policy()
  for name in ["Credit", "Source"] { _ = policy.add_duty(Duty { name, task: "" }) }
  policy.put_license("Open", "", [credit, source])
  policy.put_license("Easy", "", [credit])
  policy.add_clash(Clash { first: credit, second: source })
  policy
}

test "revising a license keeps how far its duties travel" {
  var policy = small_policy()
  policy.set_crossing("Easy", credit, :linked, false)
  policy.put_license("Easy", "New words", [credit, source])
  expect policy.reach_of("Easy", credit) == Reach.across([:copied])
  expect policy.reach_of("Easy", source) == Reach.across([:copied, :linked])
  expect policy.reach_of("Open", credit) == Reach.across([:copied, :linked])
}

test "a duty that's removed leaves the licenses and the clashes too" {
  var policy = small_policy()
  policy.remove_duty(credit)
  expect policy.licenses["Open"].terms.keys() == [source] and policy.clashes.is_empty()
  expect policy.add_duty(Duty { name: "Fee", task: "" }) != source
}

test "a renamed license keeps its place, and can't replace another" {
  var policy = small_policy()
  expect not policy.rename_license("Open", "Easy")
  expect policy == small_policy()
  expect policy.rename_license("Open", "Wide Open")
  expect policy.licenses.keys() == ["Wide Open", "Easy"]
}

test "of two licenses that differ only in capitals, each answers to its own name" {
  var policy = small_policy()
  policy.put_license("OPEN", "", [])
  for name in ["Open", "OPEN"] { expect policy.license_called(name) == name }
}

expect small_policy().license_called("OPEN") == "Open"
expect small_policy().license_called("Opens") is none
expect small_policy().duty_called("source") == source
expect Clash.between(2, 1) == Clash.between(1, 2) and Clash.between(1, 1) is none
