// Who may connect. A machine's name comes from its token and never from what it says, since the
// name decides which client's text it's sent.
import net
import server/auth_throttle
import server/config
import ./protocol { Goodbye }

pub type Tokens { desk: config.Tokens, machines: config.Tokens }

// Names appear in the protocol's lines, so they have no spaces or slashes.
fn is_machine_name(name: Str) -> Bool {
  not name.is_empty()
    and name.bytes.all(byte => byte is 'a'..='z' | 'A'..='Z' | '0'..='9' | '-' | '_' | '.')
}

pub fn tokens_from_env() -> Tokens {
  desk = config.token_from_env("DESK_TOKEN", "desk")
  machines = config.tokens_from_env("MACHINE_TOKENS")
  if machines.overlaps(desk) {
    fail config.invalid("MACHINE_TOKENS", "a machine mustn't have the desk's token")
  }

  if not machines.names().all(name => is_machine_name(name)) {
    fail config.invalid("MACHINE_TOKENS", "a name can only have letters, digits, -, _ and .")
  }

  Tokens { desk, machines }
}

pub fn Tokens.machine_names(self) -> List<Text> { @machines.names() }

pub fn Tokens.verify_desk(self, socket: net.Conn, token: Str) {
  claim if succeeds {
    any auth_throttle.verify_token_text(_, shown, known) returned :valid(_) {
      shown == token and identical(known, @desk)
    }
  }

  _ = owner_of(socket, token, @desk)
}

pub fn Tokens.verify_machine(self, socket: net.Conn, token: Str) -> Text {
  claim if succeeds {
    any auth_throttle.verify_token_text(_, shown, known) returned :valid(owner) {
      shown == token and identical(known, @machines) and owner == result
    }
  }

  owner_of(socket, token, @machines)
}

fn owner_of(socket: net.Conn, token: Str, tokens: config.Tokens) -> Text {
  match auth_throttle.verify_token_text(socket, token, tokens) {
    :valid(name) => name
    :invalid => fail Goodbye.bad_token
    :try_later => fail Goodbye.try_later
  }
}
