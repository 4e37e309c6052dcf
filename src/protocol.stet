// Parses what clients send. README.md describes the protocol.
import time
import ./network { Name, Pair, Route }
import ./rejection { Rejection }
import ./routes { Change }

pub type Command = change_route(Pair, Change) | list_routes(Pair)

pub fn parse_command(line: [u8], now: Moment) -> Command {
  text = line.utf8() else fail Rejection.unknown_command
  words = text.words().list()
  match words[..] {
    ["ROUTE", from, to, since, _, ..] => :change_route(parse_pair(from, to), Change {
      since: parse_since(since, now),
      route: parse_route(words[4..]),
    })
    ["WITHDRAW", from, to, since] =>
      :change_route(parse_pair(from, to), Change { since: parse_since(since, now), route: [] })
    ["ROUTES", from, to] => :list_routes(parse_pair(from, to))
    ["ROUTE" | "WITHDRAW" | "ROUTES", ..] => fail Rejection.bad_arguments
    else => fail Rejection.unknown_command
  }
}

fn parse_name(word: Str) -> Name { Name.of(word) else fail Rejection.bad_name }

fn parse_pair(from: Str, to: Str) -> Pair {
  if from == to { fail Rejection.same_site }
  Pair { from: parse_name(from), to: parse_name(to) }
}

fn parse_route(words: [Str]) -> Route {
  Route.of(words.map(word => parse_name(word))) else fail Rejection.route_too_long
}

fn parse_time(word: Str) -> Moment { time.parse(word) else fail Rejection.bad_time }

fn parse_since(word: Str, now: Moment) -> Moment {
  if word == "now" { now } else { parse_time(word) }
}
