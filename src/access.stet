// Who a client is. Each role has its own tokens, so that nobody can report for both sides.
import net
import settings
import server/auth
import server/auth_throttle
import server/config
import ./name { Name }
import ./refusal { Refusal }

pub type Caller = coordinator | skipper(boat: Name) | leader(name: Name) | screen

pub type Keys {
  coordinators: config.Tokens,
  skippers: config.Tokens,
  leaders: config.Tokens,
  screens: config.Tokens,
}

pub fn keys_from_env() -> Keys {
  keys = Keys {
    coordinators: config.tokens_from_env("COORDINATORS"),
    skippers: config.tokens_from_env("SKIPPERS"),
    leaders: config.tokens_from_env("LEADERS"),
    screens: if settings.has("SCREENS") {
      config.tokens_from_env("SCREENS")
    } else {
      config.empty_tokens()
    },
  }

  roles = [keys.coordinators, keys.skippers, keys.leaders, keys.screens]
  for i, tokens in roles {
    if roles[..i].any(earlier => earlier.overlaps(tokens)) {
      fail config.exit_error(2, "one token is given for two roles")
    }
  }

  for owner in keys.skippers.names() + keys.leaders.names() {
    if Name.of(owner) is none {
      fail config.exit_error(2, "{owner} isn't a name of up to 32 of a-z, 0-9 and -")
    }
  }

  keys
}

// All the roles are looked up in one try, or a right token would count as wrong for the others.
pub fn Keys.identify(self, socket: net.Conn, token: Str) -> Caller {
  source = auth_throttle.from_conn(socket).unless_long_token_text(token)
  match auth_throttle.attempt(source, () => @caller_with(token)) {
    :valid(caller) => caller
    :invalid => fail Refusal.denied
    :try_later => fail Refusal.try_later
  }
}

fn Keys.caller_with(self, token: Str) -> Caller? {
  if owner_of(token, @skippers) is some(boat) { return :skipper(checked_name(boat)) }
  if owner_of(token, @leaders) is some(name) { return :leader(checked_name(name)) }
  if owner_of(token, @coordinators) is not none { return :coordinator }
  if owner_of(token, @screens) is not none { return :screen }
  none
}

fn owner_of(token: Str, tokens: config.Tokens) -> Text? {
  auth.verify_token_text(token, tokens)?.subject
}

fn checked_name(owner: Str) -> Name {
  Name.of(owner) else panic("the owners' names were checked at startup")
}

pub fn Caller.describe(self) -> Text {
  match self {
    :coordinator => "coordinator"
    :skipper(boat) => "skipper {boat}"
    :leader(name) => "leader {name}"
    :screen => "screen"
  }
}
