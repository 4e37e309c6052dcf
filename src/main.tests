// These tests run the real main on a simulated network, disk and clock.
import server/scenarios { move_clock }
import ./scenes/helpers {
  a_while_ago, add_report, add_route, arguments, at, between, expect_diagnosis, expect_listing,
  expect_site, just_now, lenient, reader_token, restart, send, sign_in, with_options, with_server,
  withdraw,
}

with scenarios

// ## Diagnosis

test "a reader is told the suspects, what's unexplained, and what's known of each other link" {
  with_options(lenient, () => {
    sign_in("reader", reader_token)
    expect_listing("reader", "DIAGNOSE", [])

    add_route("nyc lon", at("11:00"), "nyc-up sea-2 sea-1 lon-up")
    add_route("nyc par", at("11:00"), "nyc-up sea-2 sea-1 par-up")
    add_route("nyc bos", at("11:00"), "nyc-up bos-up")
    add_route("bos nyc", at("11:00"), "bos-up nyc-up")
    add_route("lon par", at("11:00"), "lon-up tunnel par-up")
    for (pair, lost) in [
      ("nyc lon", 12),
      ("nyc par", 100),
      ("nyc bos", 1),
      ("bos nyc", 2),
      ("rio nyc", 50),
      ("nyc rio", 0),
    ] {
      add_report(pair, between("11:58", "11:59"), lost, 100)
    }

    expect_listing("reader", "DIAGNOSE", [
      "suspect sea-1,sea-2 paths=2 indistinguishable",
      "possible lon-up paths=1",
      "possible par-up paths=1",
      "trend sea-1,sea-2 lost=112/200 ongoing",
      "lossy bos nyc lost=2/100 bos-up,nyc-up",
      "lossy nyc lon lost=12/100 nyc-up,sea-2,sea-1,lon-up",
      "lossy nyc par lost=100/100 nyc-up,sea-2,sea-1,par-up",
      "unexplained bos nyc lost=2/100 links_cleared",
      "unjudged nyc rio lost=0/100 no_route",
      "unexplained rio nyc lost=50/100 no_route",
      "healthy bos-up,nyc-up",
      "unknown tunnel",
      "measure lon par rule_out",
    ])
  })
}

test "possible links that can't be told apart share a line, as suspects do" {
  with_server(() => {
    add_route("nyc lon", at("11:00"), "sea lon-2 lon-1")
    add_route("nyc par", at("11:00"), "sea")
    for pair in ["nyc lon", "nyc par"] { add_report(pair, between("11:58", "11:59"), 20, 100) }
    expect_diagnosis([
      "suspect sea paths=2",
      "possible lon-1,lon-2 paths=1 indistinguishable",
      "trend sea lost=40/200 ongoing",
      "lossy nyc lon lost=20/100 sea,lon-2,lon-1",
      "lossy nyc par lost=20/100 sea",
    ])
  })
}

test "a report counts at once, even if its agent's clock is ahead of the server's" {
  with_server(() => {
    add_route("nyc lon", at("11:00"), "a")
    add_report("nyc lon", between("12:00", "12:01"), 20, 100)
    expect_diagnosis([
      "suspect a paths=1",
      "trend a lost=20/100 ongoing",
      "lossy nyc lon lost=20/100 a",
    ])
  })
}

test "the links of past and future routes are unknown too" {
  with_server(() => {
    add_route("nyc lon", at("11:00"), "past")
    withdraw("nyc lon", at("11:30"))
    add_route("nyc lon", at("13:00"), "future")
    expect send("team", "ROUTE nyc par 9999-12-31T23:59:59Z distant") == "OK"
    expect_diagnosis(["unknown distant,future,past"])
  })
}

test "a link is unknown again once its reports are older than the window" {
  with_options(lenient, () => {
    add_route("nyc lon", at("11:00"), "a")
    add_report("nyc lon", between("11:40", "11:45"), 10, 100)
    add_report("nyc lon", between("11:45", "11:58"), 0, 100)
    expect_listing("team", "DIAGNOSE 2", ["unknown a", "measure nyc lon explore"])
    expect_diagnosis(["healthy a"])
    expect_listing("team", "DIAGNOSE 60", [
      "suspect a paths=1",
      "trend a lost=10/200 ongoing",
      "lossy nyc lon lost=10/200 a",
    ])
  })
}

test "the pair to measure is chosen by the routes in force now, and not once it's measured" {
  with_options(lenient, () => {
    add_route("nyc lon", at("11:00"), "a b")
    add_report("nyc lon", between("11:58", "11:59"), 20, 100)
    add_route("nyc ams", at("13:00"), "a")
    add_route("nyc bos", at("11:00"), "a")
    expect send("team", "WITHDRAW nyc bos now") == "OK"
    add_route("nyc par", at("11:00"), "b")
    loss = "lossy nyc lon lost=20/100 a,b"
    expect_diagnosis([
      "suspect a,b paths=1 indistinguishable",
      "trend a,b lost=20/100 ongoing",
      loss,
      "measure nyc par separate",
    ])

    add_report("nyc par", just_now, 0, 100)
    expect_diagnosis(["suspect a paths=1", "trend a lost=20/100 ongoing", loss, "healthy b"])
  })
}

// ## Firm, recent evidence

// Three offices share a core link, and two of them are losing probes.
fn add_offices() {
  for office in ["a", "b", "c"] { add_route("{office} hq", at("11:00"), "{office}-up core") }
  for pair in ["b hq", "c hq"] { add_report(pair, just_now, 300, 1_000) }
}

const core_is_blamed: List<Text> = [
  "suspect core paths=2",
  "possible b-up paths=1",
  "possible c-up paths=1",
  "trend core lost=600/2000 ongoing",
  "lossy b hq lost=300/1000 b-up,core",
  "lossy c hq lost=300/1000 c-up,core",
]

test "one lucky probe doesn't clear a link" {
  with_server(() => {
    add_offices()
    add_report("a hq", just_now, 0, 1)
    expect_diagnosis(core_is_blamed + ["uncleared a-up", "measure a hq confirm"])
  })
}

test "an agent that went quiet clears nothing, unless --recent reaches back to its report" {
  with_server(() => {
    add_offices()
    add_report("a hq", a_while_ago, 0, 1_000)
    expect_diagnosis(
      core_is_blamed
        + ["inconclusive a hq lost=0/1000 stale", "uncleared a-up", "measure a hq confirm"]
    )

    restart(arguments(each("--recent 12", lenient)))
    expect_diagnosis([
      "suspect b-up paths=1",
      "suspect c-up paths=1",
      "trend b-up lost=300/1000 ongoing",
      "trend c-up lost=300/1000 ongoing",
      "lossy b hq lost=300/1000 b-up,core",
      "lossy c hq lost=300/1000 c-up,core",
      "healthy a-up,core",
    ])
  })
}

test "by default, a report is recent for five minutes" {
  with_server(() => {
    add_route("a b", at("11:00"), "x")
    add_report("a b", just_now, 0, 400)
    move_clock(295s)
    expect_diagnosis(["healthy x"])
    move_clock(5s)
    expect_diagnosis(["inconclusive a b lost=0/400 stale", "uncleared x", "measure a b explore"])
  })
}

test "a fault that has just begun is blamed, however good the window was before it" {
  with_server(() => {
    add_route("a b", at("11:00"), "x")
    add_report("a b", a_while_ago, 0, 9_000)
    add_report("a b", just_now, 30, 300)
    expect_diagnosis([
      "suspect x paths=1",
      "trend x lost=30/300 ongoing",
      "lossy a b lost=30/9300 x recent=30/300",
    ])
  })
}

test "a fault that was mended is still a suspect, but its trend says that it has ended" {
  with_server(() => {
    add_route("a b", at("11:00"), "x y")
    add_report("a b", a_while_ago, 100, 600)
    suspect = "suspect x,y paths=1 indistinguishable"
    expect_diagnosis([suspect, "trend x,y lost=0/0 unclear", "lossy a b lost=100/600 x,y"])

    add_report("a b", just_now, 0, 400)
    expect_diagnosis([suspect, "trend x,y lost=0/400 ended", "lossy a b lost=100/1000 x,y"])
  })
}

test "a trend adds up the lossy paths alone, and is unclear until they have enough probes" {
  with_server(() => {
    for pair in ["a b", "c d", "e f"] {
      add_route(pair, at("11:00"), "x")
      add_report(pair, just_now, 0, 199)
    }

    for pair in ["a b", "c d"] { add_report(pair, a_while_ago, 100, 600) }
    expect_diagnosis([
      "suspect x paths=2",
      "trend x lost=0/398 unclear",
      "lossy a b lost=100/799 x",
      "lossy c d lost=100/799 x",
      "measure e f confirm",
    ])
  })
}

// Two offices share a core link, and the busier one has recovered.
fn add_recovered_office() {
  for office in ["a", "b"] { add_route("{office} hq", at("11:00"), "{office}-up core") }
  add_report("b hq", a_while_ago, 3_000, 10_000)
  add_report("b hq", just_now, 0, 10_000)
}

test "an office that's losing every probe isn't told that the loss has ended" {
  with_server(() => {
    add_recovered_office()
    add_report("a hq", just_now, 60, 60)
    expect_site("a", [
      "suspect core paths=2",
      "possible a-up paths=1",
      "trend core lost=60/10060 unclear",
      "lossy a hq lost=60/60 a-up,core",
    ])
  })
}

test "a loss has ended once its total is good, and no path's recent probes are bad" {
  (lost, sent, trend) =
    each((0, 0, "0/10000 ended"), (6, 300, "6/10300 ended"), (7, 300, "7/10300 unclear"))
  with_server(() => {
    add_recovered_office()
    add_report("a hq", a_while_ago, 60, 60)
    if sent > 0 { add_report("a hq", just_now, lost, sent) }
    expect_site("a", [
      "suspect core paths=2",
      "possible a-up paths=1",
      "trend core lost={trend}",
      "lossy a hq lost={60 + lost}/{60 + sent} a-up,core",
    ])
  })
}

test "a report that's set aside isn't a path's recent evidence" {
  with_server(() => {
    add_route("a b", at("11:00"), "x")
    add_report("a b", a_while_ago, 0, 400)
    expect send("team", "ROUTE a b 2030-01-01T11:59:30Z y") == "OK"
    add_report("a b", just_now, 0, 400)
    expect_diagnosis([
      "unjudged a b lost=0/400 route_changed",
      "inconclusive a b lost=0/400 stale",
      "uncleared x",
      "unknown y",
      "measure a b explore",
    ])
  })
}

// Expects these lines from a new server, whose only path has just this report.
fn expect_of_one_report(lost: Int, sent: Int, lines: [Text], options: Str = "") {
  with_options(options, () => {
    add_route("a b", at("11:00"), "x")
    add_report("a b", just_now, lost, sent)
    expect_diagnosis(lines)
  })
}

test "a loss that's under the tolerance by the margin clears a link" {
  (lost, sent) = each((0, 400), (3, 900))
  expect_of_one_report(lost, sent, ["healthy x"])
}

test "a loss that's under the tolerance by less leaves a link uncleared" {
  (lost, sent) = each((0, 399), (4, 900), (9, 900))
  expect_of_one_report(lost, sent, ["uncleared x", "measure a b explore"])
}

test "a loss that's over the tolerance, but within the margin, is listed and blames nothing" {
  (lost, sent) = each((10, 900), (15, 900), (42_962_780, 4_294_967_295))
  expect_of_one_report(lost, sent, [
    "inconclusive a b lost={lost}/{sent} too_close",
    "uncleared x",
    "measure a b explore",
  ])
}

test "a loss that's beyond the margin, or of every probe, blames a link" {
  (lost, sent, options) =
    each((16, 900, ""), (42_962_781, 4_294_967_295, ""), (1, 1, ""), (1, 1, "--tolerance 50"))
  expect_of_one_report(
    lost,
    sent,
    ["suspect x paths=1", "trend x lost={lost}/{sent} ongoing", "lossy a b lost={lost}/{sent} x"],
    options,
  )
}

test "too few probes don't split a group, until there are more" {
  with_server(() => {
    add_route("a b", at("11:00"), "x y")
    add_route("c d", at("11:00"), "y z")
    add_report("a b", just_now, 100, 600)
    add_report("c d", just_now, 0, 100)
    expect_diagnosis([
      "suspect x,y paths=1 indistinguishable",
      "trend x,y lost=100/600 ongoing",
      "lossy a b lost=100/600 x,y",
      "uncleared z",
      "measure c d separate",
    ])

    add_report("c d", between("11:58", "11:59"), 0, 300)
    expect_diagnosis([
      "suspect x paths=1",
      "trend x lost=100/600 ongoing",
      "lossy a b lost=100/600 x,y",
      "healthy y,z",
    ])
  })
}

test "reports that are set aside go by the plain tolerance" {
  with_server(() => {
    add_report("a b", just_now, 10, 900)
    add_report("c d", just_now, 9, 900)
    expect_diagnosis(["unexplained a b lost=10/900 no_route", "unjudged c d lost=9/900 no_route"])
  })
}

// ## One site

// The offices a and b share a bad core link, c and d are fine, and e hasn't been measured.
fn add_five_offices() {
  for (office, trunk, lost) in [
    ("a", "core", 300),
    ("b", "core", 200),
    ("c", "east", 0),
    ("d", "east", 0),
  ] {
    add_route("{office} hq", at("11:00"), "{office}-up {trunk}")
    add_report("{office} hq", just_now, lost, 1_000)
  }

  add_route("hq e", at("11:00"), "west e-up")
}

test "an office that shares a fault is shown its own links, with the whole network's evidence" {
  with_server(() => {
    add_five_offices()
    sign_in("reader", reader_token)
    expect_listing(each("team", "reader"), "SITE a", [
      "suspect core paths=2",
      "possible a-up paths=1",
      "trend core lost=500/2000 ongoing",
      "lossy a hq lost=300/1000 a-up,core",
    ])
  })
}

test "an office that's fine is shown just its healthy links, and those of a future route" {
  with_server(() => {
    add_five_offices()
    expect_site("c", ["healthy c-up,east"])
    add_route("c hq", at("13:00"), "c-up west e-up")
    expect_site("c", ["healthy c-up,east", "unknown e-up,west"])
  })
}

test "the site at the end of every pair is shown the whole diagnosis" {
  with_server(() => {
    add_five_offices()
    expect_listing("team", each("SITE hq", "DIAGNOSE"), [
      "suspect core paths=2",
      "possible a-up paths=1",
      "possible b-up paths=1",
      "trend core lost=500/2000 ongoing",
      "lossy a hq lost=300/1000 a-up,core",
      "lossy b hq lost=200/1000 b-up,core",
      "healthy c-up,d-up,east",
      "unknown e-up,west",
      "measure hq e explore",
    ])
  })
}

test "a site is told the best of its own pairs to measure, even if another site's is better" {
  with_server(() => {
    add_five_offices()
    add_route("a d", at("11:00"), "a-up d-up")
    expect send("team", "DIAGNOSE").ends_with("\nmeasure a d rule_out")
    expect_site("e", ["unknown e-up,west", "measure hq e explore"])
    expect_site("d", ["possible a-up paths=1", "healthy d-up,east", "measure a d rule_out"])
  })
}

test "a site with no route is shown its losses, if they're in the window" {
  with_server(() => {
    add_five_offices()
    add_report("f hq", a_while_ago, 50, 100)
    expect_site("f", ["unexplained f hq lost=50/100 no_route"])
    expect_site("f 5", [])
    expect_site("c", ["healthy c-up,east"])
  })
}

test "a site that has part of a group is shown all of it, but only its own healthy links" {
  with_server(() => {
    for (pair, links, lost) in [
      ("a hq", "core-1 core-2 a-1 a-2", 300),
      ("b hq", "core-1 core-2", 200),
      ("c hq", "c-1 c-2", 0),
    ] {
      add_route(pair, at("11:00"), links)
      add_report(pair, just_now, lost, 1_000)
    }

    add_route("hq d", at("11:00"), "core-2 a-1 c-1")
    expect_site("d", [
      "suspect core-1,core-2 paths=2 indistinguishable",
      "possible a-1,a-2 paths=1 indistinguishable",
      "trend core-1,core-2 lost=500/2000 ongoing",
      "healthy c-1",
      "measure hq d separate",
    ])
  })
}

test "a mistake in asking about a site leaves the connection open" {
  with_server(() => {
    add_five_offices()
    for (command, expected) in [
      ("SITE nowhere", "OK 0"),
      ("SITE A", "OK 0"),
      ("SITE 5", "OK 0"),
      ("SITE", "ERR bad_arguments"),
      ("SITE a 15 x", "ERR bad_arguments"),
      ("SITE a,b", "ERR bad_name"),
      ("SITE a,b 0", "ERR bad_name"),
      ("SITE a 0", "ERR bad_window"),
      ("SITE a 61", "ERR bad_window"),
    ] {
      expect send("team", command) == expected
    }

    expect_site("c 60", ["healthy c-up,east"])
  })
}

// ## Measuring after a fault is mended

fn add_mended_fault() {
  for (pair, links) in [("a b", "x y"), ("c d", "w x"), ("e f", "z")] {
    add_route(pair, at("11:00"), links)
  }

  add_report("a b", a_while_ago, 100, 600)
}

test "once a loss has ended, nobody is told to measure across part of its suspect" {
  with_server(() => {
    add_mended_fault()
    add_report("a b", just_now, 0, 400)
    suspect: List<Text> = ["suspect x,y paths=1 indistinguishable", "trend x,y lost=0/400 ended"]
    expect_diagnosis(
      suspect + ["lossy a b lost=100/1000 x,y", "unknown w,z", "measure e f explore"]
    )
    expect_site("c", suspect + ["unknown w"])
  })
}

test "a suspect is worth separating only while its recent loss is over the plain tolerance" {
  (lost, sent, advice) =
    each((0, 0, "e f explore"), (3, 300, "e f explore"), (4, 300, "c d separate"))
  with_server(() => {
    add_mended_fault()
    if sent > 0 { add_report("a b", just_now, lost, sent) }
    expect send("team", "DIAGNOSE").ends_with("\nmeasure {advice}")
  })
}
