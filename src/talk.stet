// Signs a client in, hands it to the desk's session or a machine's, and says goodbye at the end.
import net
import tasks
import tls { Tls }
import server/listener
import ./access { Tokens }
import ./desk_session
import ./duplex
import ./hub { Hub }
import ./machine_session
import ./protocol { Goodbye, max_copied_line_size, max_line_size }

pub fn options(timeout: Duration) -> listener.Options {
  listener.Options {
    idle_timeout: timeout,
    write_timeout: timeout,
    shutdown_timeout: duplex.shutdown_timeout,
    files_per_connection: 0,
    limits: tasks.Limits { cpu: :per_slice(10s), memory: 16 * max_copied_line_size },
  }
}

pub fn handle_connection(
  edit connection: listener.Connection,
  tokens: Tokens,
  identity: tls.Identity?,
) {
  if identity is some(own) {
    connection.start_tls(socket => Tls.accept(socket, own, [], none) is :secured)
  }

  serve_client(edit connection, tokens) catch Goodbye(goodbye) { connection.send(goodbye.line()) }
}

fn serve_client(edit connection: listener.Connection, tokens: Tokens) {
  // Input is only taken from a client that has shown the desk's token, and a machine's messages
  // only go to one that has shown that machine's token.
  claim before Hub.handle(_) { Tokens.verify_desk returned _ }
  claim before Hub.collect(name) {
    any Tokens.verify_machine returned owner { owner == name }
  }

  claim before Hub.store_copy(name, _) {
    any Tokens.verify_machine returned owner { owner == name }
  }

  // The same goes for taking a seat.
  claim before Hub.add_desk() { Tokens.verify_desk returned _ }
  claim before Hub.add_machine(name) {
    any Tokens.verify_machine returned owner { owner == name }
  }

  // Only a connection that got its seat can use it. Giving one up is a cleanup, which a claim can't
  // cover.
  claim before Hub.handle(_) { Hub.add_desk returned true }
  claim before Hub.focus() { Hub.add_desk returned true }
  claim before Hub.collect_verdicts() { Hub.add_desk returned true }
  claim before Hub.set_screens(name, _) { Hub.add_machine(name) returned true }
  claim before Hub.store_copy(name, _) { Hub.add_machine(name) returned true }
  claim before Hub.collect(name) { Hub.add_machine(name) returned true }

  connection.mark_idle()
  hello = protocol.parse_hello(connection.read_line(max_line_size)) else fail Goodbye.bad_line
  match take hello {
    :desk(token) => {
      tokens.verify_desk(connection.socket, token)
      desk_session.serve(edit connection)
    }
    :machine(token, extents) => {
      name = tokens.verify_machine(connection.socket, token)
      machine_session.serve(edit connection, name, extents)
    }
  }
}

// The listener calls this whenever a connection ends, unless handle_connection returned normally.
pub fn send_goodbye(socket: net.Conn, reason: listener.EndReason) {
  if goodbye_for(reason) is some(goodbye) { _ = Net.write(socket, goodbye.line()) }
}

table goodbye_for(reason: listener.EndReason) -> Goodbye? {
  :full                              => :try_later
  :idle                              => :silent
  :draining                          => :shutting_down
  :too_long                          => :too_long
  :stopped(_) or :closed or :aborted => none
}
