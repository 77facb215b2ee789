// relay --listen HOST:PORT --layout FILE [--timeout 10s] [--cert FILE --key FILE]
//
// Carries one mouse and keyboard across several computers' screens. DESK_TOKEN holds the token of
// the desk, where the mouse and keyboard are, and MACHINE_TOKENS has NAME:TOKEN for each machine.

import cli
import net
import tasks
import tls
import server/config
import server/listener
import ./access
import ./hub { Hub }
import ./layout
import ./reloading
import ./talk

// The rules on who may do what are claims of `serve_client`, so nothing may go around it.
claim never uses Hub except [talk.serve_client, Hub.set_layout, Hub.refuse_layout]

data Options is cli.Cli {
  listen: net.Address,      // where the desk and the machines connect
  layout: cli.File,         // the JSON file that says how the screens are arranged
  timeout: Duration = 10s,  // how long a client may be silent before it's taken to be gone
  cert: cli.File?,          // the relay's certificate, if clients are to use TLS
  key: cli.File?,           // that certificate's private key
}

fn load_identity(cert: cli.File?, key: cli.File?) -> tls.Identity? {
  if cert is some(chain) and key is some(secret) {
    return config.load_identity(chain.path(), secret.path())
  }

  if cert is not none or key is not none {
    fail cli.invalid("relay", "--cert and --key go together")
  }

  none
}

// The exit code is 2 for a bad setting, and 1 for any other failure.
fn main() {
  Options { listen: address, layout: layout_file, timeout, cert, key } = cli.read<Options>("relay")
  if timeout <= 0s {
    fail cli.invalid("relay", "--timeout has to be more than zero")
  }

  identity = load_identity(cert, key)
  tokens = access.tokens_from_env()
  (file, names) = (layout_file.path(), tokens.machine_names())
  at_start = reloading.look_at(file)
  with Hub = hub.new(layout.load(file, names)) {
    has_listened = listener.serve(
      address.host,
      address.port,
      talk.options(timeout),
      port => Console.line("listening on {address.line_with_port(port)}"),
      connection => talk.handle_connection(edit connection, tokens, identity),
      talk.send_goodbye,
      background: () => reloading.follow_layout(file, names, at_start),
    )
    if not has_listened { tasks.quit(1) }
  }
}
