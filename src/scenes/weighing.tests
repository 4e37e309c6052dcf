// How firm and how recent the evidence has to be, to clear a link or to blame it.
import server/scenarios { move_clock }
import ./helpers {
  a_while_ago, add_report, add_route, arguments, at, between, expect_diagnosis, just_now, lenient,
  restart, send, with_options, with_server,
}

with scenarios

// Expects these lines from a new server, whose only path has just this report.
fn expect_of_one_report(lost: Int, sent: Int, lines: [Text], options: Str = "") {
  with_options(options, () => {
    add_route("a b", at("11:00"), "x")
    add_report("a b", just_now, lost, sent)
    expect_diagnosis(lines)
  })
}

// Three offices share a core link, and two of them are losing probes.
fn add_offices() {
  for office in ["a", "b", "c"] { add_route("{office} hq", at("11:00"), "{office}-up core") }
  for pair in ["b hq", "c hq"] { add_report(pair, just_now, 300, 1_000) }
}

const core_is_blamed: List<Text> = [
  "suspect core paths=2",
  "possible b-up paths=1",
  "possible c-up paths=1",
  "trend core lost=600/2000 ongoing",
  "lossy b hq lost=300/1000 b-up,core",
  "lossy c hq lost=300/1000 c-up,core",
]

// ## Firm evidence

test "a loss that's under the tolerance by the margin clears a link" {
  (lost, sent) = each((0, 400), (3, 900))
  expect_of_one_report(lost, sent, ["healthy x"])
}

test "a loss that's under the tolerance by less leaves a link uncleared" {
  (lost, sent) = each((0, 399), (4, 900), (9, 900))
  expect_of_one_report(lost, sent, ["uncleared x", "measure a b explore"])
}

test "a loss that's over the tolerance, but within the margin, is listed and blames nothing" {
  (lost, sent) = each((10, 900), (15, 900), (42_962_780, 4_294_967_295))
  expect_of_one_report(lost, sent, [
    "inconclusive a b lost={lost}/{sent} too_close",
    "uncleared x",
    "measure a b explore",
  ])
}

test "a loss that's beyond the margin, or of every probe, blames a link" {
  (lost, sent, options) =
    each((16, 900, ""), (42_962_781, 4_294_967_295, ""), (1, 1, ""), (1, 1, "--tolerance 50"))
  expect_of_one_report(
    lost,
    sent,
    ["suspect x paths=1", "trend x lost={lost}/{sent} ongoing", "lossy a b lost={lost}/{sent} x"],
    options,
  )
}

test "too few probes don't split a group, until there are more" {
  with_server(() => {
    add_route("a b", at("11:00"), "x y")
    add_route("c d", at("11:00"), "y z")
    add_report("a b", just_now, 100, 600)
    add_report("c d", just_now, 0, 100)
    expect_diagnosis([
      "suspect x,y paths=1 indistinguishable",
      "trend x,y lost=100/600 ongoing",
      "lossy a b lost=100/600 x,y",
      "uncleared z",
      "measure c d separate",
    ])

    add_report("c d", between("11:58", "11:59"), 0, 300)
    expect_diagnosis([
      "suspect x paths=1",
      "trend x lost=100/600 ongoing",
      "lossy a b lost=100/600 x,y",
      "healthy y,z",
    ])
  })
}

test "reports that are set aside go by the plain tolerance" {
  with_server(() => {
    add_report("a b", just_now, 10, 900)
    add_report("c d", just_now, 9, 900)
    expect_diagnosis(["unexplained a b lost=10/900 no_route", "unjudged c d lost=9/900 no_route"])
  })
}

test "one lucky probe doesn't clear a link" {
  with_server(() => {
    add_offices()
    add_report("a hq", just_now, 0, 1)
    expect_diagnosis(core_is_blamed + ["uncleared a-up", "measure a hq confirm"])
  })
}

// ## Recent evidence

test "an agent that went quiet clears nothing, unless --recent reaches back to its report" {
  with_server(() => {
    add_offices()
    add_report("a hq", a_while_ago, 0, 1_000)
    expect_diagnosis(
      core_is_blamed
        + ["inconclusive a hq lost=0/1000 stale", "uncleared a-up", "measure a hq confirm"]
    )

    restart(arguments(each("--recent 12", lenient)))
    expect_diagnosis([
      "suspect b-up paths=1",
      "suspect c-up paths=1",
      "trend b-up lost=300/1000 ongoing",
      "trend c-up lost=300/1000 ongoing",
      "lossy b hq lost=300/1000 b-up,core",
      "lossy c hq lost=300/1000 c-up,core",
      "healthy a-up,core",
    ])
  })
}

test "by default, a report is recent for five minutes" {
  with_server(() => {
    add_route("a b", at("11:00"), "x")
    add_report("a b", just_now, 0, 400)
    move_clock(295s)
    expect_diagnosis(["healthy x"])
    move_clock(5s)
    expect_diagnosis(["inconclusive a b lost=0/400 stale", "uncleared x", "measure a b explore"])
  })
}

test "a fault that has just begun is blamed, however good the window was before it" {
  with_server(() => {
    add_route("a b", at("11:00"), "x")
    add_report("a b", a_while_ago, 0, 9_000)
    add_report("a b", just_now, 30, 300)
    expect_diagnosis([
      "suspect x paths=1",
      "trend x lost=30/300 ongoing",
      "lossy a b lost=30/9300 x recent=30/300",
    ])
  })
}

test "a report that's set aside isn't a path's recent evidence" {
  with_server(() => {
    add_route("a b", at("11:00"), "x")
    add_report("a b", a_while_ago, 0, 400)
    expect send("team", "ROUTE a b 2030-01-01T11:59:30Z y") == "OK"
    add_report("a b", just_now, 0, 400)
    expect_diagnosis([
      "unjudged a b lost=0/400 route_changed",
      "inconclusive a b lost=0/400 stale",
      "uncleared x",
      "unknown y",
      "measure a b explore",
    ])
  })
}
