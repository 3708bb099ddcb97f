test "an expression whose only operator is OR gives a choice, in its order" {
  (text, offers) = each(
    ("(Commonwell OR Hedgerow)", "Commonwell|Hedgerow"),
    ("Hedgerow OR (Breeze OR Commonwell)", "Hedgerow|Breeze|Commonwell"),
    ("(Hedgerow)OR(Breeze)", "Hedgerow|Breeze"),
    ("Acme Public 2+ OR\nBreeze OR breeze", "Acme Public 2+|Breeze"),
    ("ORCA OR SAND", "ORCA|SAND"),
    ("Breeze", "Breeze"),
  )
  expect offers_from([:expression(text)]).join("|") == offers
}

test "any other expression stays whole" {
  text = each(
    "Breeze AND Commonwell",
    "Breeze OR (Hedgerow AND Hallmark)",
    "Breeze OR Hedgerow WITH Classpath",
    "Breeze OR Hedgerow and Hallmark",
    "Breeze or later",
    "Breeze OR",
    "OR Breeze",
    "(Breeze OR Hedgerow",
    "Breeze) OR (Hedgerow",
    "Breeze (old) OR Hedgerow",
    "()",
  )
  expect offers_from([:expression(text)]) == [text]
}

test "a license's own name is never read for operators" {
  expect offers_from([:named("Breeze OR Hedgerow")]) == ["Breeze OR Hedgerow"]
}

test "different entries are joined alphabetically, and repeated ones count once" {
  expect offers_from([:named("Commonwell"), :named("Breeze")]) == ["Breeze AND Commonwell"]
  expect offers_from([:named("Commonwell"), :named("breeze")]) == ["breeze AND Commonwell"]
  expect offers_from([:named("breeze"), :expression("Breeze")]) == ["Breeze"]
  expect offers_from([:expression("B OR A"), :expression("(B OR A)")]) == ["B", "A"]
  expect offers_from([:expression("C OR A"), :named("B")]) == ["B AND (C OR A)"]
  expect offers_from([:expression("A OR B AND C"), :named("D")]) == ["(A OR B AND C) AND D"]
}

test "a license with no name is never taken for a known one" {
  expect offers_from([]).is_empty() and offers_from([:unnamed]).is_empty()
  expect offers_from([:unnamed, :named("Breeze")]) == ["an unnamed license AND Breeze"]
}

type Pick = Int where 0 <= it <= 6

test "the order of the entries doesn't matter" (picks: List<Pick>) {
  pool: List<Declared> = [
    :named("A"),
    :named("a"),
    :named("A OR B"),
    :expression("A OR B"),
    :expression("b OR A"),
    :expression("A AND B"),
    :unnamed,
  ]
  declared = picks.map(at => pool[at])
  expect offers_from(declared) == offers_from(declared.reversed())
}
