// The lines of a diagnosis, and which reports and links it covers.
import server/scenarios
import ./helpers {
  add_report, add_route, at, between, expect_diagnosis, expect_listing, lenient, reader_token, send,
  sign_in, with_options, with_server, withdraw,
}

with scenarios

test "a reader is told the suspects, what's unexplained, and what's known of each other link" {
  with_options(lenient, () => {
    sign_in("reader", reader_token)
    expect_listing("reader", "DIAGNOSE", [])

    add_route("nyc lon", at("11:00"), "nyc-up sea-2 sea-1 lon-up")
    add_route("nyc par", at("11:00"), "nyc-up sea-2 sea-1 par-up")
    add_route("nyc bos", at("11:00"), "nyc-up bos-up")
    add_route("bos nyc", at("11:00"), "bos-up nyc-up")
    add_route("lon par", at("11:00"), "lon-up tunnel par-up")
    for (pair, lost) in [
      ("nyc lon", 12),
      ("nyc par", 100),
      ("nyc bos", 1),
      ("bos nyc", 2),
      ("rio nyc", 50),
      ("nyc rio", 0),
    ] {
      add_report(pair, between("11:58", "11:59"), lost, 100)
    }

    expect_listing("reader", "DIAGNOSE", [
      "suspect sea-1,sea-2 paths=2 indistinguishable",
      "possible lon-up paths=1",
      "possible par-up paths=1",
      "trend sea-1,sea-2 lost=112/200 ongoing",
      "lossy bos nyc lost=2/100 bos-up,nyc-up",
      "lossy nyc lon lost=12/100 nyc-up,sea-2,sea-1,lon-up",
      "lossy nyc par lost=100/100 nyc-up,sea-2,sea-1,par-up",
      "unexplained bos nyc lost=2/100 links_cleared",
      "unjudged nyc rio lost=0/100 no_route",
      "unexplained rio nyc lost=50/100 no_route",
      "healthy bos-up,nyc-up",
      "unknown tunnel",
      "measure lon par rule_out",
    ])
  })
}

test "possible links that can't be told apart share a line, as suspects do" {
  with_server(() => {
    add_route("nyc lon", at("11:00"), "sea lon-2 lon-1")
    add_route("nyc par", at("11:00"), "sea")
    for pair in ["nyc lon", "nyc par"] { add_report(pair, between("11:58", "11:59"), 20, 100) }
    expect_diagnosis([
      "suspect sea paths=2",
      "possible lon-1,lon-2 paths=1 indistinguishable",
      "trend sea lost=40/200 ongoing",
      "lossy nyc lon lost=20/100 sea,lon-2,lon-1",
      "lossy nyc par lost=20/100 sea",
    ])
  })
}

test "a report counts at once, even if its agent's clock is ahead of the server's" {
  with_server(() => {
    add_route("nyc lon", at("11:00"), "a")
    add_report("nyc lon", between("12:00", "12:01"), 20, 100)
    expect_diagnosis([
      "suspect a paths=1",
      "trend a lost=20/100 ongoing",
      "lossy nyc lon lost=20/100 a",
    ])
  })
}

test "the links of past and future routes are unknown too" {
  with_server(() => {
    add_route("nyc lon", at("11:00"), "past")
    withdraw("nyc lon", at("11:30"))
    add_route("nyc lon", at("13:00"), "future")
    expect send("team", "ROUTE nyc par 9999-12-31T23:59:59Z distant") == "OK"
    expect_diagnosis(["unknown distant,future,past"])
  })
}

test "a link is unknown again once its reports are older than the window" {
  with_options(lenient, () => {
    add_route("nyc lon", at("11:00"), "a")
    add_report("nyc lon", between("11:40", "11:45"), 10, 100)
    add_report("nyc lon", between("11:45", "11:58"), 0, 100)
    expect_listing("team", "DIAGNOSE 2", ["unknown a", "measure nyc lon explore"])
    expect_diagnosis(["healthy a"])
    expect_listing("team", "DIAGNOSE 60", [
      "suspect a paths=1",
      "trend a lost=10/200 ongoing",
      "lossy nyc lon lost=10/200 a",
    ])
  })
}
