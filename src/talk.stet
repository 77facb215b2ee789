// Handles one connection, from its first line to its goodbye.
import net
import tasks
import server/listener
import ./access { Tokens }
import ./protocol { Goodbye }

const max_line_size = 1024

pub fn options(timeout: Duration) -> listener.Options {
  listener.Options {
    idle_timeout: timeout,
    write_timeout: timeout,
    shutdown_timeout: 4s,
    files_per_connection: 0,
    limits: tasks.Limits { cpu: :per_slice(10s), memory: 1 << 20 },
  }
}

pub fn handle_connection(edit connection: listener.Connection, tokens: Tokens) {
  serve_client(edit connection, tokens) catch Goodbye(goodbye) { connection.send(goodbye.line()) }
}

fn serve_client(edit connection: listener.Connection, tokens: Tokens) {
  connection.mark_idle()
  hello = protocol.parse_hello(connection.read_line(max_line_size)) else fail Goodbye.bad_line
  match hello {
    :desk(token) => {
      tokens.verify_desk(connection.socket, token)
      connection.send("welcome\n")
    }
    :machine(token) =>
      connection.send("welcome {tokens.verify_machine(connection.socket, token)}\n")
  }

  loop {
    connection.mark_idle()
    if connection.read_line(max_line_size) != "ping" { fail Goodbye.bad_line }
    connection.send("pong\n")
  }
}

// The listener calls this whenever a connection ends, unless handle_connection returned normally.
pub fn send_goodbye(socket: net.Conn, reason: listener.EndReason) {
  if goodbye_for(reason) is some(goodbye) { _ = Net.write(socket, goodbye.line()) }
}

table goodbye_for(reason: listener.EndReason) -> Goodbye? {
  :full                              => :try_later
  :idle                              => :silent
  :draining                          => :shutting_down
  :too_long                          => :too_long
  :stopped(_) or :closed or :aborted => none
}
