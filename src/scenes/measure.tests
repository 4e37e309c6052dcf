// The pair that a reader is told to measure next.
import server/scenarios
import ./helpers {
  a_while_ago, add_report, add_route, at, between, expect_diagnosis, expect_site, just_now, lenient,
  send, with_options, with_server,
}

with scenarios

fn add_mended_fault() {
  for (pair, links) in [("a b", "x y"), ("c d", "w x"), ("e f", "z")] {
    add_route(pair, at("11:00"), links)
  }

  add_report("a b", a_while_ago, 100, 600)
}

test "the pair to measure is chosen by the routes in force now, and not once it's measured" {
  with_options(lenient, () => {
    add_route("nyc lon", at("11:00"), "a b")
    add_report("nyc lon", between("11:58", "11:59"), 20, 100)
    add_route("nyc ams", at("13:00"), "a")
    add_route("nyc bos", at("11:00"), "a")
    expect send("team", "WITHDRAW nyc bos now") == "OK"
    add_route("nyc par", at("11:00"), "b")
    loss = "lossy nyc lon lost=20/100 a,b"
    expect_diagnosis([
      "suspect a,b paths=1 indistinguishable",
      "trend a,b lost=20/100 ongoing",
      loss,
      "measure nyc par separate",
    ])

    add_report("nyc par", just_now, 0, 100)
    expect_diagnosis(["suspect a paths=1", "trend a lost=20/100 ongoing", loss, "healthy b"])
  })
}

test "once a loss has ended, nobody is told to measure across part of its suspect" {
  with_server(() => {
    add_mended_fault()
    add_report("a b", just_now, 0, 400)
    suspect: List<Text> = ["suspect x,y paths=1 indistinguishable", "trend x,y lost=0/400 ended"]
    expect_diagnosis(
      suspect + ["lossy a b lost=100/1000 x,y", "unknown w,z", "measure e f explore"]
    )
    expect_site("c", suspect + ["unknown w"])
  })
}

test "a suspect is worth separating only while its recent loss is over the plain tolerance" {
  (lost, sent, advice) =
    each((0, 0, "e f explore"), (3, 300, "e f explore"), (4, 300, "c d separate"))
  with_server(() => {
    add_mended_fault()
    if sent > 0 { add_report("a b", just_now, lost, sent) }
    expect send("team", "DIAGNOSE").ends_with("\nmeasure {advice}")
  })
}
