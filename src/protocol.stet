// Parses what clients and agents send. README.md describes the protocol.
import time
import ./network { Name, Pair, Route, Site }
import ./rejection { Rejection }
import ./reports { Probes, Report }
import ./routes { Change, Span }

const default_window = 15m

pub type Command =
  | change_route(Pair, Change)
  | cancel_change(Pair, since: Moment)
  | list_routes(Pair)
  | diagnose(site: Site?, window: Duration)  // With no site, it's for the whole network.

// Returns the token in a connection's first line.
pub fn parse_sign_in(line: [u8]) -> Text {
  text = line.utf8() else fail Rejection.sign_in_first
  ["AUTH", token] = text.words().list()[..] else fail Rejection.sign_in_first
  token
}

pub fn parse_command(line: [u8], now: Moment) -> Command {
  text = line.utf8() else fail Rejection.unknown_command
  words = text.words().list()
  match words[..] {
    ["ROUTE", from, to, since, _, ..] => :change_route(parse_pair(from, to), Change {
      since: parse_since(since, now),
      route: parse_route(words[4..]),
    })
    ["WITHDRAW", from, to, since] =>
      :change_route(parse_pair(from, to), Change { since: parse_since(since, now), route: [] })
    ["CANCEL", from, to, since] => :cancel_change(parse_pair(from, to), parse_since(since, now))
    ["ROUTES", from, to] => :list_routes(parse_pair(from, to))
    ["DIAGNOSE"] => :diagnose(none, default_window)
    ["DIAGNOSE", minutes] => :diagnose(none, parse_window(minutes))
    ["SITE", name] => :diagnose(parse_name(name), default_window)
    ["SITE", name, minutes] => :diagnose(parse_name(name), parse_window(minutes))
    ["ROUTE" | "WITHDRAW" | "CANCEL" | "ROUTES" | "DIAGNOSE" | "SITE", ..] =>
      fail Rejection.bad_arguments
    else => fail Rejection.unknown_command
  }
}

pub fn parse_report(message: [u8]) -> Report {
  text = message.utf8() else fail Rejection.bad_arguments
  ["REPORT", from, to, start, end, sent, received] =
    text.words().list()[..] else fail Rejection.bad_arguments
  Report {
    pair: parse_pair(from, to),
    span: parse_span(start, end),
    probes: parse_probes(sent, received),
  }
}

fn parse_name(word: Str) -> Name { Name.of(word) else fail Rejection.bad_name }

fn parse_pair(from: Str, to: Str) -> Pair {
  if from == to { fail Rejection.same_site }
  Pair { from: parse_name(from), to: parse_name(to) }
}

fn parse_route(words: [Str]) -> Route {
  Route.of(words.map(word => parse_name(word))) else fail Rejection.route_too_long
}

fn parse_time(word: Str) -> Moment { time.parse(word) else fail Rejection.bad_time }

fn parse_since(word: Str, now: Moment) -> Moment {
  if word == "now" { now } else { parse_time(word) }
}

fn parse_window(word: Str) -> Duration {
  minutes = word.parse_digits(10) else fail Rejection.bad_window
  window = 1m * minutes
  if minutes == 0 or window > reports.max_age { fail Rejection.bad_window }
  window
}

fn parse_span(start_word: Str, end_word: Str) -> Span {
  (start, end) = (parse_time(start_word), parse_time(end_word))
  if start >= end { fail Rejection.bad_span }
  Span { start, end }
}

// A count has 32 bits, so that any number of reports can be added up.
fn parse_count(word: Str) -> u32 {
  number = word.parse_digits(10) else fail Rejection.bad_counts
  u32.of(number) else fail Rejection.bad_counts
}

fn parse_probes(sent_word: Str, received_word: Str) -> Probes {
  (sent, received) = (parse_count(sent_word), parse_count(received_word))
  if sent == 0 or received > sent { fail Rejection.bad_counts }
  Probes { sent, received }
}
