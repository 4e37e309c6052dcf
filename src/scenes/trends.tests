// Whether a suspect's loss is said to have ended.
import server/scenarios
import ./helpers {
  a_while_ago, add_report, add_route, at, expect_diagnosis, expect_site, just_now, with_server,
}

with scenarios

// Two offices share a core link, and the busier one has recovered.
fn add_recovered_office() {
  for office in ["a", "b"] { add_route("{office} hq", at("11:00"), "{office}-up core") }
  add_report("b hq", a_while_ago, 3_000, 10_000)
  add_report("b hq", just_now, 0, 10_000)
}

test "a fault that was mended is still a suspect, but its trend says that it has ended" {
  with_server(() => {
    add_route("a b", at("11:00"), "x y")
    add_report("a b", a_while_ago, 100, 600)
    suspect = "suspect x,y paths=1 indistinguishable"
    expect_diagnosis([suspect, "trend x,y lost=0/0 unclear", "lossy a b lost=100/600 x,y"])

    add_report("a b", just_now, 0, 400)
    expect_diagnosis([suspect, "trend x,y lost=0/400 ended", "lossy a b lost=100/1000 x,y"])
  })
}

test "a trend adds up the lossy paths alone, and is unclear until they have enough probes" {
  with_server(() => {
    for pair in ["a b", "c d", "e f"] {
      add_route(pair, at("11:00"), "x")
      add_report(pair, just_now, 0, 199)
    }

    for pair in ["a b", "c d"] { add_report(pair, a_while_ago, 100, 600) }
    expect_diagnosis([
      "suspect x paths=2",
      "trend x lost=0/398 unclear",
      "lossy a b lost=100/799 x",
      "lossy c d lost=100/799 x",
      "measure e f confirm",
    ])
  })
}

test "an office that's losing every probe isn't told that the loss has ended" {
  with_server(() => {
    add_recovered_office()
    add_report("a hq", just_now, 60, 60)
    expect_site("a", [
      "suspect core paths=2",
      "possible a-up paths=1",
      "trend core lost=60/10060 unclear",
      "lossy a hq lost=60/60 a-up,core",
    ])
  })
}

test "a loss has ended once its total is good, and no path's recent probes are bad" {
  (lost, sent, trend) =
    each((0, 0, "0/10000 ended"), (6, 300, "6/10300 ended"), (7, 300, "7/10300 unclear"))
  with_server(() => {
    add_recovered_office()
    add_report("a hq", a_while_ago, 60, 60)
    if sent > 0 { add_report("a hq", just_now, lost, sent) }
    expect_site("a", [
      "suspect core paths=2",
      "possible a-up paths=1",
      "trend core lost={trend}",
      "lossy a hq lost={60 + lost}/{60 + sent} a-up,core",
    ])
  })
}

test "probes that are sent after a loss has ended still clear part of its suspect" {
  with_server(() => {
    add_route("a b", at("11:00"), "x y")
    add_route("c d", at("11:00"), "x")
    add_report("a b", a_while_ago, 100, 600)
    for pair in ["a b", "c d"] { add_report(pair, just_now, 0, 400) }
    expect_diagnosis([
      "suspect y paths=1",
      "trend y lost=0/400 ended",
      "lossy a b lost=100/1000 x,y",
      "healthy x",
    ])
  })
}

test "a mended suspect stays ongoing if one of its paths crosses another that's still losing" {
  with_server(() => {
    for (pair, links) in [("a b", "x"), ("c d", "x y"), ("e f", "y")] {
      add_route(pair, at("11:00"), links)
    }

    add_report("a b", a_while_ago, 100, 600)
    add_report("a b", just_now, 0, 400)
    for pair in ["c d", "e f"] { add_report(pair, just_now, 100, 400) }
    expect_diagnosis([
      "suspect x paths=2",
      "suspect y paths=2",
      "trend x lost=100/800 ongoing",
      "trend y lost=200/800 ongoing",
      "lossy a b lost=100/1000 x",
      "lossy c d lost=100/400 x,y",
      "lossy e f lost=100/400 y",
    ])
  })
}
