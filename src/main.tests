// These tests run the real main on a simulated network, disk and clock.
import server/scenarios
import ./scenes/helpers {
  a_while_ago, add_report, add_route, at, between, expect_diagnosis, expect_listing, expect_site,
  just_now, lenient, reader_token, send, sign_in, with_options, with_server, withdraw,
}

with scenarios

// ## Diagnosis

test "a reader is told the suspects, what's unexplained, and what's known of each other link" {
  with_options(lenient, () => {
    sign_in("reader", reader_token)
    expect_listing("reader", "DIAGNOSE", [])

    add_route("nyc lon", at("11:00"), "nyc-up sea-2 sea-1 lon-up")
    add_route("nyc par", at("11:00"), "nyc-up sea-2 sea-1 par-up")
    add_route("nyc bos", at("11:00"), "nyc-up bos-up")
    add_route("bos nyc", at("11:00"), "bos-up nyc-up")
    add_route("lon par", at("11:00"), "lon-up tunnel par-up")
    for (pair, lost) in [
      ("nyc lon", 12),
      ("nyc par", 100),
      ("nyc bos", 1),
      ("bos nyc", 2),
      ("rio nyc", 50),
      ("nyc rio", 0),
    ] {
      add_report(pair, between("11:58", "11:59"), lost, 100)
    }

    expect_listing("reader", "DIAGNOSE", [
      "suspect sea-1,sea-2 paths=2 indistinguishable",
      "possible lon-up paths=1",
      "possible par-up paths=1",
      "trend sea-1,sea-2 lost=112/200 ongoing",
      "lossy bos nyc lost=2/100 bos-up,nyc-up",
      "lossy nyc lon lost=12/100 nyc-up,sea-2,sea-1,lon-up",
      "lossy nyc par lost=100/100 nyc-up,sea-2,sea-1,par-up",
      "unexplained bos nyc lost=2/100 links_cleared",
      "unjudged nyc rio lost=0/100 no_route",
      "unexplained rio nyc lost=50/100 no_route",
      "healthy bos-up,nyc-up",
      "unknown tunnel",
      "measure lon par rule_out",
    ])
  })
}

test "possible links that can't be told apart share a line, as suspects do" {
  with_server(() => {
    add_route("nyc lon", at("11:00"), "sea lon-2 lon-1")
    add_route("nyc par", at("11:00"), "sea")
    for pair in ["nyc lon", "nyc par"] { add_report(pair, between("11:58", "11:59"), 20, 100) }
    expect_diagnosis([
      "suspect sea paths=2",
      "possible lon-1,lon-2 paths=1 indistinguishable",
      "trend sea lost=40/200 ongoing",
      "lossy nyc lon lost=20/100 sea,lon-2,lon-1",
      "lossy nyc par lost=20/100 sea",
    ])
  })
}

test "a report counts at once, even if its agent's clock is ahead of the server's" {
  with_server(() => {
    add_route("nyc lon", at("11:00"), "a")
    add_report("nyc lon", between("12:00", "12:01"), 20, 100)
    expect_diagnosis([
      "suspect a paths=1",
      "trend a lost=20/100 ongoing",
      "lossy nyc lon lost=20/100 a",
    ])
  })
}

test "the links of past and future routes are unknown too" {
  with_server(() => {
    add_route("nyc lon", at("11:00"), "past")
    withdraw("nyc lon", at("11:30"))
    add_route("nyc lon", at("13:00"), "future")
    expect send("team", "ROUTE nyc par 9999-12-31T23:59:59Z distant") == "OK"
    expect_diagnosis(["unknown distant,future,past"])
  })
}

test "a link is unknown again once its reports are older than the window" {
  with_options(lenient, () => {
    add_route("nyc lon", at("11:00"), "a")
    add_report("nyc lon", between("11:40", "11:45"), 10, 100)
    add_report("nyc lon", between("11:45", "11:58"), 0, 100)
    expect_listing("team", "DIAGNOSE 2", ["unknown a", "measure nyc lon explore"])
    expect_diagnosis(["healthy a"])
    expect_listing("team", "DIAGNOSE 60", [
      "suspect a paths=1",
      "trend a lost=10/200 ongoing",
      "lossy nyc lon lost=10/200 a",
    ])
  })
}

test "the pair to measure is chosen by the routes in force now, and not once it's measured" {
  with_options(lenient, () => {
    add_route("nyc lon", at("11:00"), "a b")
    add_report("nyc lon", between("11:58", "11:59"), 20, 100)
    add_route("nyc ams", at("13:00"), "a")
    add_route("nyc bos", at("11:00"), "a")
    expect send("team", "WITHDRAW nyc bos now") == "OK"
    add_route("nyc par", at("11:00"), "b")
    loss = "lossy nyc lon lost=20/100 a,b"
    expect_diagnosis([
      "suspect a,b paths=1 indistinguishable",
      "trend a,b lost=20/100 ongoing",
      loss,
      "measure nyc par separate",
    ])

    add_report("nyc par", just_now, 0, 100)
    expect_diagnosis(["suspect a paths=1", "trend a lost=20/100 ongoing", loss, "healthy b"])
  })
}

// ## One site

// The offices a and b share a bad core link, c and d are fine, and e hasn't been measured.
fn add_five_offices() {
  for (office, trunk, lost) in [
    ("a", "core", 300),
    ("b", "core", 200),
    ("c", "east", 0),
    ("d", "east", 0),
  ] {
    add_route("{office} hq", at("11:00"), "{office}-up {trunk}")
    add_report("{office} hq", just_now, lost, 1_000)
  }

  add_route("hq e", at("11:00"), "west e-up")
}

test "an office that shares a fault is shown its own links, with the whole network's evidence" {
  with_server(() => {
    add_five_offices()
    sign_in("reader", reader_token)
    expect_listing(each("team", "reader"), "SITE a", [
      "suspect core paths=2",
      "possible a-up paths=1",
      "trend core lost=500/2000 ongoing",
      "lossy a hq lost=300/1000 a-up,core",
    ])
  })
}

test "an office that's fine is shown just its healthy links, and those of a future route" {
  with_server(() => {
    add_five_offices()
    expect_site("c", ["healthy c-up,east"])
    add_route("c hq", at("13:00"), "c-up west e-up")
    expect_site("c", ["healthy c-up,east", "unknown e-up,west"])
  })
}

test "the site at the end of every pair is shown the whole diagnosis" {
  with_server(() => {
    add_five_offices()
    expect_listing("team", each("SITE hq", "DIAGNOSE"), [
      "suspect core paths=2",
      "possible a-up paths=1",
      "possible b-up paths=1",
      "trend core lost=500/2000 ongoing",
      "lossy a hq lost=300/1000 a-up,core",
      "lossy b hq lost=200/1000 b-up,core",
      "healthy c-up,d-up,east",
      "unknown e-up,west",
      "measure hq e explore",
    ])
  })
}

test "a site is told the best of its own pairs to measure, even if another site's is better" {
  with_server(() => {
    add_five_offices()
    add_route("a d", at("11:00"), "a-up d-up")
    expect send("team", "DIAGNOSE").ends_with("\nmeasure a d rule_out")
    expect_site("e", ["unknown e-up,west", "measure hq e explore"])
    expect_site("d", ["possible a-up paths=1", "healthy d-up,east", "measure a d rule_out"])
  })
}

test "a site with no route is shown its losses, if they're in the window" {
  with_server(() => {
    add_five_offices()
    add_report("f hq", a_while_ago, 50, 100)
    expect_site("f", ["unexplained f hq lost=50/100 no_route"])
    expect_site("f 5", [])
    expect_site("c", ["healthy c-up,east"])
  })
}

test "a site that has part of a group is shown all of it, but only its own healthy links" {
  with_server(() => {
    for (pair, links, lost) in [
      ("a hq", "core-1 core-2 a-1 a-2", 300),
      ("b hq", "core-1 core-2", 200),
      ("c hq", "c-1 c-2", 0),
    ] {
      add_route(pair, at("11:00"), links)
      add_report(pair, just_now, lost, 1_000)
    }

    add_route("hq d", at("11:00"), "core-2 a-1 c-1")
    expect_site("d", [
      "suspect core-1,core-2 paths=2 indistinguishable",
      "possible a-1,a-2 paths=1 indistinguishable",
      "trend core-1,core-2 lost=500/2000 ongoing",
      "healthy c-1",
      "measure hq d separate",
    ])
  })
}

test "a mistake in asking about a site leaves the connection open" {
  with_server(() => {
    add_five_offices()
    for (command, expected) in [
      ("SITE nowhere", "OK 0"),
      ("SITE A", "OK 0"),
      ("SITE 5", "OK 0"),
      ("SITE", "ERR bad_arguments"),
      ("SITE a 15 x", "ERR bad_arguments"),
      ("SITE a,b", "ERR bad_name"),
      ("SITE a,b 0", "ERR bad_name"),
      ("SITE a 0", "ERR bad_window"),
      ("SITE a 61", "ERR bad_window"),
    ] {
      expect send("team", command) == expected
    }

    expect_site("c 60", ["healthy c-up,east"])
  })
}

// ## Measuring after a fault is mended

fn add_mended_fault() {
  for (pair, links) in [("a b", "x y"), ("c d", "w x"), ("e f", "z")] {
    add_route(pair, at("11:00"), links)
  }

  add_report("a b", a_while_ago, 100, 600)
}

test "once a loss has ended, nobody is told to measure across part of its suspect" {
  with_server(() => {
    add_mended_fault()
    add_report("a b", just_now, 0, 400)
    suspect: List<Text> = ["suspect x,y paths=1 indistinguishable", "trend x,y lost=0/400 ended"]
    expect_diagnosis(
      suspect + ["lossy a b lost=100/1000 x,y", "unknown w,z", "measure e f explore"]
    )
    expect_site("c", suspect + ["unknown w"])
  })
}

test "a suspect is worth separating only while its recent loss is over the plain tolerance" {
  (lost, sent, advice) =
    each((0, 0, "e f explore"), (3, 300, "e f explore"), (4, 300, "c d separate"))
  with_server(() => {
    add_mended_fault()
    if sent > 0 { add_report("a b", just_now, lost, sent) }
    expect send("team", "DIAGNOSE").ends_with("\nmeasure {advice}")
  })
}
