// What `SITE` shows of the whole diagnosis.
import server/scenarios
import ./helpers {
  a_while_ago, add_report, add_route, at, expect_diagnosis, expect_listing, expect_site, just_now,
  reader_token, send, sign_in, with_server,
}

with scenarios

// The offices a and b share a bad core link, c and d are fine, and e hasn't been measured.
fn add_five_offices() {
  for (office, trunk, lost) in [
    ("a", "core", 300),
    ("b", "core", 200),
    ("c", "east", 0),
    ("d", "east", 0),
  ] {
    add_route("{office} hq", at("11:00"), "{office}-up {trunk}")
    add_report("{office} hq", just_now, lost, 1_000)
  }

  add_route("hq e", at("11:00"), "west e-up")
}

test "an office that shares a fault is shown its own links, with the whole network's evidence" {
  with_server(() => {
    add_five_offices()
    sign_in("reader", reader_token)
    expect_listing(each("team", "reader"), "SITE a", [
      "suspect core paths=2",
      "possible a-up paths=1",
      "trend core lost=500/2000 ongoing",
      "lossy a hq lost=300/1000 a-up,core",
    ])
  })
}

test "an office that's fine is shown just its healthy links, and those of a future route" {
  with_server(() => {
    add_five_offices()
    expect_site("c", ["healthy c-up,east"])
    add_route("c hq", at("13:00"), "c-up west e-up")
    expect_site("c", ["healthy c-up,east", "unknown e-up,west"])
  })
}

test "the site at the end of every pair is shown the whole diagnosis" {
  with_server(() => {
    add_five_offices()
    expect_listing("team", each("SITE hq", "DIAGNOSE"), [
      "suspect core paths=2",
      "possible a-up paths=1",
      "possible b-up paths=1",
      "trend core lost=500/2000 ongoing",
      "lossy a hq lost=300/1000 a-up,core",
      "lossy b hq lost=200/1000 b-up,core",
      "healthy c-up,d-up,east",
      "unknown e-up,west",
      "measure hq e explore",
    ])
  })
}

test "a site is told the best of its own pairs to measure, even if another site's is better" {
  with_server(() => {
    add_five_offices()
    add_route("a d", at("11:00"), "a-up d-up")
    expect send("team", "DIAGNOSE").ends_with("\nmeasure a d rule_out")
    expect_site("e", ["unknown e-up,west", "measure hq e explore"])
    expect_site("d", ["possible a-up paths=1", "healthy d-up,east", "measure a d rule_out"])
  })
}

test "a site with no route is shown its losses, if they're in the window" {
  with_server(() => {
    add_five_offices()
    add_report("f hq", a_while_ago, 50, 100)
    expect_site("f", ["unexplained f hq lost=50/100 no_route"])
    expect_site("f 5", [])
    expect_site("c", ["healthy c-up,east"])
  })
}

test "a site that has part of a group is shown all of it, but only its own healthy links" {
  with_server(() => {
    for (pair, links, lost) in [
      ("a hq", "core-1 core-2 a-1 a-2", 300),
      ("b hq", "core-1 core-2", 200),
      ("c hq", "c-1 c-2", 0),
    ] {
      add_route(pair, at("11:00"), links)
      add_report(pair, just_now, lost, 1_000)
    }

    add_route("hq d", at("11:00"), "core-2 a-1 c-1")
    expect_site("d", [
      "suspect core-1,core-2 paths=2 indistinguishable",
      "possible a-1,a-2 paths=1 indistinguishable",
      "trend core-1,core-2 lost=500/2000 ongoing",
      "healthy c-1",
      "measure hq d separate",
    ])
  })
}

test "a site isn't shown another site's unexplained loss on its link" {
  with_server(() => {
    for pair in ["a b", "c d", "e f"] { add_route(pair, at("11:00"), "x") }
    add_report("a b", a_while_ago, 0, 1_000)
    add_report("a b", just_now, 0, 1)  // This lets the older probes clear the link.
    add_report("c d", a_while_ago, 0, 9_000)
    add_report("c d", just_now, 30, 300)
    expect_site("e", ["healthy x"])
    expect_diagnosis([
      "lossy c d lost=30/9300 x recent=30/300",
      "unexplained c d lost=30/9300 links_cleared",
      "healthy x",
    ])
  })
}

test "a mistake in asking about a site leaves the connection open" {
  with_server(() => {
    add_five_offices()
    for (command, expected) in [
      ("SITE nowhere", "OK 0"),
      ("SITE A", "OK 0"),
      ("SITE 5", "OK 0"),
      ("SITE", "ERR bad_arguments"),
      ("SITE a 15 x", "ERR bad_arguments"),
      ("SITE a,b", "ERR bad_name"),
      ("SITE a,b 0", "ERR bad_name"),
      ("SITE a 0", "ERR bad_window"),
      ("SITE a 61", "ERR bad_window"),
    ] {
      expect send("team", command) == expected
    }

    expect_site("c 60", ["healthy c-up,east"])
  })
}
