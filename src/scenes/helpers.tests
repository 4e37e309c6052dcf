// What the scenes in this folder share. A scene is a test that runs the real main on a simulated
// network, disk and clock. Counts of probes are given as in a reply: those lost, then those sent.
import codec
import sha256
import time
import server/scenarios { move_clock, udp_connect_to, write_bytes }
import ../main
import ../routes { Span }

pub const agents_key = "the-key-of-the-agents"
pub const team_token = "the-token-of-the-team"
pub const reader_token = "the-token-of-a-reader"

// ## Times

// Returns a time on the day of the tests, as in `at("11:59")`.
pub fn at(clock: Str) -> Moment {
  time.parse("2030-01-01T{clock}:00Z") else panic("that's a time")
}

// So a reply that's compared with such a time has to spell it this way.
expect "{at("11:59")}" == "2030-01-01T11:59:00.000Z"

pub fn between(start: Str, end: Str) -> Span { Span { start: at(start), end: at(end) } }

// By default, both of these are in the window, but only the first is recent.
pub const just_now = between("11:59", "12:00")
pub const a_while_ago = between("11:49", "11:50")

// ## The server and its connections

pub fn arguments(options: Str) -> List<Text> {
  "--listen 127.0.0.1:8090 --reports 127.0.0.1:8091 {options}".words().map(word => "{word}")
}

// With these, the tolerance alone decides, so a few probes of any age are enough.
pub const lenient = "--margin 0 --recent 60"

pub fn with_server(scenario: fn()) { with_options("", scenario) }

// Starts the server, sets its clock to noon, signs the connection "team" in, and runs `scenario`.
pub fn with_options(options: Str, scenario: fn()) {
  settings = arguments(options)
    + ["REPORT_KEY={agents_key}", "TEAM_TOKENS=ann:{team_token}", "READER_TOKENS=bo:{reader_token}"]
  scenarios.run(main.main, settings: settings.map(setting => setting[..]), () => {
    move_clock(at("12:00") - Clock.now())
    sign_in("team")
    scenario()
  })
}

// Sends a command on the named connection, which stays open. Returns the reply, which is empty if
// there wasn't one.
pub fn send(connection: Str, command: Str) -> Text {
  write_bytes(connection, "{command}\n", 10s).bytes().utf8_lossy().trim_end()
}

pub fn sign_in(connection: Str, token: Str = team_token) {
  expect send(connection, "AUTH {token}") == "OK"
}

// Gives "team" a new connection, after a crash, a fault or five idle minutes may have closed it.
pub fn reconnect() {
  scenarios.close("team")
  sign_in("team")
}

// Starts the server again, with any settings that are to change, and reconnects "team". If it's
// still running, it's stopped with SIGTERM first.
pub fn restart(settings: [Text] = []) {
  scenarios.start(settings)
  reconnect()
}

// ## Reports

// Sends a datagram from the named agent. Returns the reply, which is empty if there wasn't one.
pub fn send_datagram(agent: Str, message: Str) -> Text {
  udp_connect_to(agent, 8091)
  write_bytes(agent, message, 2s).bytes().utf8_lossy().trim_end()
}

pub fn sign(message: Str, key: Str = agents_key) -> Text {
  "{message} {codec.hex(sha256.hmac(key, message).to_send())}"
}

// The message that an agent signs.
pub fn report(pair: Str, span: Span, lost: Int, sent: Int) -> Text {
  "REPORT {pair} {span.start} {span.end} {sent} {sent - lost}"
}

pub fn send_report(pair: Str, span: Span, lost: Int, sent: Int, agent: Str = "agent") -> Text {
  send_datagram(agent, sign(report(pair, span, lost, sent)))
}

pub fn add_report(pair: Str, span: Span, lost: Int, sent: Int) {
  expect send_report(pair, span, lost, sent) == "OK {pair} {span.start}"
}

// Adds some of a run of reports of 0/5 that last half a second each, and whose 4,000th ends ten
// seconds before noon.
pub fn add_short_reports(pair: Str, first: Int, count: Int) {
  for i in first..first + count {
    start = at("12:00") - 2_010s + 500ms * i
    add_report(pair, Span { start, end: start + 500ms }, 0, 5)
  }
}

// ## Commands

pub fn add_route(pair: Str, since: Moment, links: Str) {
  expect send("team", "ROUTE {pair} {since} {links}") == "OK"
}

pub fn withdraw(pair: Str, since: Moment) { expect send("team", "WITHDRAW {pair} {since}") == "OK" }

// The reply that has these lines.
pub fn listing(lines: [Text]) -> Text { "OK {lines.size}" + lines.map(line => "\n{line}").join("") }

pub fn expect_listing(connection: Str, command: Str, lines: [Text]) {
  expect send(connection, command) == listing(lines)
}

pub fn expect_routes(pair: Str, lines: [Text]) { expect_listing("team", "ROUTES {pair}", lines) }

pub fn expect_diagnosis(lines: [Text]) { expect_listing("team", "DIAGNOSE", lines) }

pub fn expect_site(words: Str, lines: [Text]) { expect_listing("team", "SITE {words}", lines) }
