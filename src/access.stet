// Who may do what over TCP. The team may do everything, and readers may only read.
import net
import settings
import server/auth_throttle
import server/config
import ./rejection { Rejection }

pub type Tokens { team: config.Tokens, readers: config.Tokens }

// A client who has signed in. Only this module can make one.
pub type Client { pub readonly name: Text, pub readonly is_on_team: Bool }

pub fn tokens_from_env() -> Tokens {
  team = config.tokens_from_env("TEAM_TOKENS")
  readers = if settings.has("READER_TOKENS") {
    config.tokens_from_env("READER_TOKENS")
  } else {
    config.empty_tokens()
  }

  if readers.overlaps(team) {
    fail settings.invalid("READER_TOKENS", "shares a token with TEAM_TOKENS")
  }

  Tokens { team, readers }
}

pub fn sign_in(socket: net.Conn, token: Str, tokens: Tokens) -> Client {
  claim if succeeds {
    any auth_throttle.verify_token_text(_, given, listed) returned :valid(_) {
      given == token
        and identical(listed, if result.is_on_team { tokens.team } else { tokens.readers })
    }
  }

  if owner(socket, token, tokens.team) is some(name) { return Client { name, is_on_team: true } }
  name = owner(socket, token, tokens.readers) else fail Rejection.bad_token
  Client { name, is_on_team: false }
}

fn owner(socket: net.Conn, token: Str, tokens: config.Tokens) -> Text? {
  match auth_throttle.verify_token_text(socket, token, tokens) {
    :valid(name) => name
    :invalid => none
    :try_later => fail Rejection.try_again
  }
}
