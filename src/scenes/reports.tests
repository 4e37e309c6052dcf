// Accepting, refusing and saving reports.
import tasks
import server/scenarios { move_clock, set_disk_fault, wait }
import ./helpers {
  add_report, add_route, add_short_reports, at, between, expect_diagnosis, expect_listing,
  expect_site, just_now, reconnect, report, restart, send_datagram, send_report, sign, with_server,
}

with scenarios

test "a report that's sent again is confirmed again, and one that contradicts it is refused" {
  with_server(() => {
    for _ in 0..2 {
      expect send_report("nyc lon", between("11:58", "11:59"), 10, 100)
        == "OK nyc lon {at("11:58")}"
    }

    expect send_report("nyc lon", between("11:58", "11:59"), 9, 100)
      == "ERR overlap nyc lon {at("11:58")}"
    expect send_report("nyc lon", just_now, -1, 100) == "ERR bad_counts"
  })
}

test "a report counts once however its times and signature are spelled, and its reply is in UTC" {
  with_server(() => {
    with_offsets = sign("REPORT a b 2030-01-01T12:59:00+01:00 2030-01-01T13:00:00+01:00 100 90")
    in_utc = "REPORT a b 2030-01-01T11:59:00Z 2030-01-01T12:00:00Z 100 90"
    with_capitals = in_utc + sign(in_utc).trim_prefix(in_utc).upper_ascii()
    for datagram in [with_offsets, with_capitals] {
      expect send_datagram("agent", datagram) == "OK a b 2030-01-01T11:59:00.000Z"
    }

    expect_diagnosis(["unexplained a b lost=10/100 no_route"])
  })
}

test "a key that begins with hex: or base64: stands for the bytes that it encodes" {
  setting = each("hex:30313233343536373839616263646566", "base64:MDEyMzQ1Njc4OWFiY2RlZg==")
  with_server(() => {
    restart(["REPORT_KEY={setting}"])
    message = report("a b", just_now, 10, 100)
    expect send_datagram("agent", sign(message, "0123456789abcdef")) == "OK a b {just_now.start}"
    expect send_datagram("agent", sign(message, setting)) == "ERR bad_signature"
  })
}

test "a report isn't accepted without the agents' signature" {
  with_server(() => {
    message = report("nyc lon", between("11:58", "11:59"), 0, 100)
    altered = sign(message).replace(" 100 100 ", " 100 0 ")
    for forgery in [
      message,
      sign(message, "the-key-of-a-stranger"),
      altered,
      sign(message).first_bytes(message.size + 3),
    ] {
      expect send_datagram("stranger", forgery) == "ERR bad_signature"
    }

    // This would overlap a forgery that had been saved.
    expect send_report("nyc lon", between("11:58", "11:59"), 50, 100).starts_with("OK")
  })
}

test "a datagram that isn't a report gets no reply" {
  with_server(() => {
    for message in [
      "ERR bad_counts\n",
      sign("ROUTE nyc lon now a"),
      "REPORT x",
      "REPORT {"x".repeat(600)}",
    ] {
      expect send_datagram("stranger", message) == ""
    }
  })
}

test "of several reports that cover the same time and arrive together, one is accepted" {
  with_server(() => {
    replies = simulate(
      only: [],
      () => tasks.map_index(
        3,
        i => send_report("nyc lon", between("11:5{i}", "11:5{i + 3}"), 10, 100, "agent-{i}"),
      ),
    )
    expect replies.count(reply => reply.starts_with("OK")) == 1
    expect replies.count(reply => reply.starts_with("ERR overlap")) == 2
  })
}

test "whatever fails, a confirmed report is kept, and one that's sent again counts once" {
  with_server(() => {
    replies = simulate(
      () => tasks.map_index(
        2,
        i => send_report("nyc lon", between("11:58", "11:59"), 10, 100, "agent-{i}"),
      )
    )
    counted_once = "unexplained nyc lon lost=10/100 no_route"
    reconnect()
    if replies.any(reply => reply.starts_with("OK")) {
      expect_listing("team", "DIAGNOSE 60", [counted_once])
    }

    expect send_report("nyc lon", between("11:58", "11:59"), 10, 100, "later-agent")
      .starts_with("OK")
    expect_listing("team", "DIAGNOSE 60", [counted_once])
  })
}

test "a report that can't be saved isn't confirmed" {
  with_server(() => {
    set_disk_fault(:full)
    expect send_report("nyc lon", between("11:58", "11:59"), 10, 100)
      == "ERR try_again nyc lon {at("11:58")}"
    expect_diagnosis([])
  })
}

test "a second server can't take the folder that the first saves its reports in" {
  with_server(() => {
    add_route("a b", at("11:00"), "x")
    add_report("a b", just_now, 0, 400)
    expect_diagnosis(["healthy x"])
    expect scenarios.run_command("--listen 127.0.0.1:8092 --reports 127.0.0.1:8093").exit_code == 3
    expect_diagnosis(["healthy x"])
  })
}

test "readers are told of a pair that has no room for its next report, until it has" {
  set_time_limit(120s)
  with_server(() => {
    add_route("a b", at("11:00"), "x")
    add_route("c d", at("11:00"), "y")
    add_report("c d", just_now, 0, 400)
    add_short_reports("a b", 0, 3_999)
    expect_diagnosis(["healthy x,y"])

    add_short_reports("a b", 3_999, 1)
    expect_diagnosis(["full a b", "healthy x,y"])
    expect send_report("a b", between("12:00", "12:01"), 100, 100)
      == "ERR too_many_reports a b {at("12:00")}"
    expect_diagnosis(["full a b", "healthy x,y"])
    for site in ["a", "b"] { expect_site(site, ["full a b", "healthy x"]) }
    expect_site("c", ["healthy y"])

    scenarios.kill()
    restart()
    expect_diagnosis(["full a b", "healthy x,y"])

    // Its reports are all outside the window by now, but none has expired.
    move_clock(20m)
    reconnect()
    expect_site("a", ["full a b", "unknown x", "measure a b explore"])

    move_clock(10m)
    wait(1m)
    reconnect()
    expect_site("a", ["unknown x", "measure a b explore"])
    add_report("a b", between("12:29", "12:30"), 100, 100)
  })
}
