const now = Moment.from_seconds(1_000)

test "a route can begin now" {
  expect parse_command("ROUTE nyc lon now a ge-0/0/1.5", now) == :change_route(
    Pair { from: "nyc", to: "lon" },
    Change { since: now, route: ["a", "ge-0/0/1.5"] },
  )
}

test "a bad command is told what's wrong" {
  for (line, expected) in [
    ("", Rejection.unknown_command),
    ("route nyc lon now a", :unknown_command),
    ("ROUTE nyc lon now", :bad_arguments),
    ("WITHDRAW nyc lon now a", :bad_arguments),
    ("ROUTES nyc", :bad_arguments),
    ("DIAGNOSE 1 2", :bad_arguments),
    ("DIAGNOSE 0", :bad_window),
    ("DIAGNOSE 61", :bad_window),
    ("DIAGNOSE 9223372036854775807", :bad_window),
    ("SITE a,b 0 x", :bad_arguments),
    ("SITE {"a".repeat(65)}", :bad_name),
    ("SITE a x", :bad_window),
    ("ROUTE nyc nyc now a", :same_site),
    ("ROUTE nyc lön now a", :bad_name),
    ("ROUTE nyc lon now a,b", :bad_name),
    ("ROUTE nyc lon 2030-02-30T00:00:00Z a", :bad_time),
  ] {
    expect parse_command(line, now) fails Rejection(reason) and reason == expected
  }
}

test "a route has at most 32 links, and a name at most 64 bytes" {
  _ = parse_command("ROUTE nyc lon now{" {"a".repeat(64)}".repeat(32)}", now)
  expect parse_command("ROUTE nyc lon now{" a".repeat(33)}", now) fails :route_too_long
  expect parse_command("ROUTE nyc lon now {"a".repeat(65)}", now) fails :bad_name
}

test "a bad report is told what's wrong" {
  (early, late) = ("2030-01-01T00:00:00Z", "2030-01-01T00:01:00Z")
  for (rest, expected) in [
    ("{early} {late} 5", Rejection.bad_arguments),
    ("{early} now 5 5", :bad_time),
    ("{early} {early} 5 5", :bad_span),
    ("{late} {early} 5 5", :bad_span),
    ("{early} {late} 0 0", :bad_counts),
    ("{early} {late} 5 6", :bad_counts),
    ("{early} {late} 5 -1", :bad_counts),
    ("{early} {late} 4294967296 5", :bad_counts),
  ] {
    expect parse_report("REPORT nyc lon {rest}") fails Rejection(reason) and reason == expected
  }
}

test "no line makes the parser panic" (line: List<u8>) {
  _ = parse_command(line, now) catch _ {}
  _ = parse_report(line) catch _ {}
}
