// Who may connect. A machine's name comes from its token and never from what it says, since the
// name decides which client's text it's sent.
import json
import net
import settings
import server/auth_throttle
import server/config
import ./protocol { Goodbye }

const token_rule: LogLine = "a token has to be 16 to 512 bytes, with no white space"
const list_rule: LogLine = "it has to be NAME:TOKEN pairs or a JSON object from tokens to names"

pub type Tokens { desk: config.Tokens, machines: config.Tokens }

// Names appear in the protocol's lines, so they have no spaces or slashes.
fn is_machine_name(name: Str) -> Bool {
  not name.is_empty()
    and name.bytes.all(byte => byte is 'a'..='z' | 'A'..='Z' | '0'..='9' | '-' | '_' | '.')
}

// A shorter token could be guessed. A longer one, or one with a space, may not get through a
// client's first line.
fn is_token(text: Str) -> Bool {
  16 <= text.size <= 512 and not text.chars.any(char => char.is_space())
}

// Returns the tokens in either form of MACHINE_TOKENS, or none if it has neither form.
fn tokens_in(list: Str) -> List<Text>? {
  if list.trim().starts_with("\{") { return (try json.try_decode<Map<Text, Text>>(list)).keys() }

  var tokens = List<Text>()
  for pair in list.split(',') { tokens.push(try pair.cut(':').1) }
  tokens
}

// `config` accepts weak tokens and keeps only their hashes, so the settings are read here first.
fn check_token_settings() {
  desk = settings.secret("DESK_TOKEN")
    else fail config.invalid("DESK_TOKEN", "it isn't set, and {token_rule}")
  if not is_token(desk.expose()) { fail config.invalid("DESK_TOKEN", token_rule) }

  list = settings.secret("MACHINE_TOKENS") else return  // `config` says that it has to be set.
  tokens = tokens_in(list.expose())
    else fail config.invalid("MACHINE_TOKENS", "{list_rule}, and {token_rule}")
  if not tokens.all(token => is_token(token)) { fail config.invalid("MACHINE_TOKENS", token_rule) }
}

pub fn tokens_from_env() -> Tokens {
  check_token_settings()
  desk = config.token_from_env("DESK_TOKEN", "desk")
  machines = config.tokens_from_env("MACHINE_TOKENS")
  if machines.overlaps(desk) {
    fail config.invalid("MACHINE_TOKENS", "a machine mustn't have the desk's token")
  }

  if not machines.names().all(name => is_machine_name(name)) {
    fail config.invalid("MACHINE_TOKENS", "a name can only have letters, digits, -, _ and .")
  }

  Tokens { desk, machines }
}

pub fn Tokens.machine_names(self) -> List<Text> { @machines.names() }

pub fn Tokens.verify_desk(self, socket: net.Conn, token: Str) {
  claim if succeeds {
    any auth_throttle.verify_token_text(_, shown, known) returned :valid(_) {
      shown == token and identical(known, @desk)
    }
  }

  _ = owner_of(socket, token, @desk)
}

pub fn Tokens.verify_machine(self, socket: net.Conn, token: Str) -> Text {
  claim if succeeds {
    any auth_throttle.verify_token_text(_, shown, known) returned :valid(owner) {
      shown == token and identical(known, @machines) and owner == result
    }
  }

  owner_of(socket, token, @machines)
}

fn owner_of(socket: net.Conn, token: Str, tokens: config.Tokens) -> Text {
  match auth_throttle.verify_token_text(socket, token, tokens) {
    :valid(name) => name
    :invalid => fail Goodbye.bad_token
    :try_later => fail Goodbye.try_later
  }
}
