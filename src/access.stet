// Who may do what over TCP. The team may do everything, and readers may only read.
import net
import settings
import server/auth
import server/auth_throttle
import server/config
import ./rejection { Rejection }

pub type Tokens { team: config.Tokens, readers: config.Tokens }

// A client who has signed in. Only this module can make one.
pub type Client { pub readonly name: Text, pub readonly is_on_team: Bool }

pub fn tokens_from_env() -> Tokens {
  team = config.tokens_from_env("TEAM_TOKENS")
  readers = if settings.has("READER_TOKENS") {
    config.tokens_from_env("READER_TOKENS")
  } else {
    config.empty_tokens()
  }

  if readers.overlaps(team) {
    fail settings.invalid("READER_TOKENS", "shares a token with TEAM_TOKENS")
  }

  Tokens { team, readers }
}

// Both lists are searched in one attempt, so that only a token that's in neither counts as a guess.
pub fn sign_in(socket: net.Conn, token: Str, tokens: Tokens) -> Client {
  claim if succeeds {
    any auth.verify_token_text(given, listed) returned some(_) {
      given == token
        and identical(listed, if result.is_on_team { tokens.team } else { tokens.readers })
    }
  }

  origin = auth_throttle.from_conn(socket).unless_long_token_text(token)
  match auth_throttle.attempt(origin, () => owner(token, tokens)) {
    :valid(client) => client
    :invalid => fail Rejection.bad_token
    :try_later => fail Rejection.try_again
  }
}

fn owner(token: Str, tokens: Tokens) -> Client? {
  if auth.verify_token_text(token, tokens.team) is some(member) {
    return Client { name: member.subject, is_on_team: true }
  }

  reader = try auth.verify_token_text(token, tokens.readers)
  Client { name: reader.subject, is_on_team: false }
}
