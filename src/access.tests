import fake_net
import random
import system

// Guesses are limited only for short tokens, and from a public address.
const short_tokens =
  Map.of_pairs<Text, Text>([("TEAM_TOKENS", "ann:team"), ("READER_TOKENS", "bo:reader")])

with Env = system.FakeEnv { vars: short_tokens }
with fake_net.Network = fake_net.new_fake_network(fake_net.no_faults)
with Net = fake_net.FakeNet {}

// Runs `scenario` with the server's end of a connection from a public address.
fn from_outside(scenario: fn(net.Conn, Tokens)) {
  tokens = tokens_from_env()
  simulate(only: [], () => {
    door = net.listen("127.0.0.1", 7400)
    fake_net.at(fake_net.nth_address(1))
    _client = net.connect("127.0.0.1", 7400)
    :ok(socket) = Net.accept(door) else panic("the client has connected")
    scenario(socket, tokens)
  })
}

test "a reader can sign in often without locking anyone out" {
  from_outside((socket, tokens) => {
    for _ in 0..40 { expect sign_in(socket, "reader", tokens).name == "bo" }
    expect sign_in(socket, "team", tokens).is_on_team
  })
}

test "an address is stopped by its thirtieth wrong token, and by nothing else" (seed: u64) {
  from_outside((socket, tokens) => {
    var rng = random.new(seed), wrong_tries = 0
    while wrong_tries < 30 {
      match rng.below(3) {
        0 => expect sign_in(socket, "team", tokens).is_on_team
        1 => expect not sign_in(socket, "reader", tokens).is_on_team
        else => {
          expect sign_in(socket, "guess", tokens) fails :bad_token
          wrong_tries += 1
        }
      }
    }

    for token in ["team", "reader", "guess"] {
      expect sign_in(socket, token, tokens) fails :try_again
    }

    expect sign_in(socket, "a-token-too-long-to-guess", tokens) fails :bad_token
  })
}
