// Handles one connection, from its first line to its goodbye.
import net
import tasks
import tls { Tls }
import server/listener
import ./access { Tokens }
import ./hub { Hub }
import ./protocol { Goodbye, max_copied_line_size, max_line_size }
import ./relay { Focus }
import ./screens { Extent }

pub fn options(timeout: Duration) -> listener.Options {
  listener.Options {
    idle_timeout: timeout,
    write_timeout: timeout,
    shutdown_timeout: 4s,
    files_per_connection: 0,
    limits: tasks.Limits { cpu: :per_slice(10s), memory: 16 * max_copied_line_size },
  }
}

pub fn handle_connection(
  edit connection: listener.Connection,
  tokens: Tokens,
  identity: tls.Identity?,
) {
  if identity is some(own) {
    connection.start_tls(socket => Tls.accept(socket, own, [], none) is :secured)
  }

  serve_client(edit connection, tokens) catch Goodbye(goodbye) { connection.send(goodbye.line()) }
}

fn serve_client(edit connection: listener.Connection, tokens: Tokens) {
  // Input is only taken from a client that has shown the desk's token, and a machine's messages
  // only go to one that has shown that machine's token.
  claim before Hub.handle(_) { Tokens.verify_desk returned _ }
  claim before Hub.collect(name) {
    any Tokens.verify_machine returned owner { owner == name }
  }

  claim before Hub.store_copy(name, _) {
    any Tokens.verify_machine returned owner { owner == name }
  }

  // The same goes for taking a seat.
  claim before Hub.add_desk() { Tokens.verify_desk returned _ }
  claim before Hub.add_machine(name) {
    any Tokens.verify_machine returned owner { owner == name }
  }

  // Only a connection that got its seat can use it. Giving one up is a cleanup, which a claim can't
  // cover.
  claim before Hub.handle(_) { Hub.add_desk returned true }
  claim before Hub.focus() { Hub.add_desk returned true }
  claim before Hub.collect_verdicts() { Hub.add_desk returned true }
  claim before Hub.set_screens(name, _) { Hub.add_machine(name) returned true }
  claim before Hub.store_copy(name, _) { Hub.add_machine(name) returned true }
  claim before Hub.collect(name) { Hub.add_machine(name) returned true }

  connection.mark_idle()
  hello = protocol.parse_hello(connection.read_line(max_line_size)) else fail Goodbye.bad_line
  match take hello {
    :desk(token) => {
      tokens.verify_desk(connection.socket, token)
      serve_desk(edit connection)
    }
    :machine(token, extents) => {
      name = tokens.verify_machine(connection.socket, token)
      serve_machine(edit connection, name, extents)
    }
  }
}

// ## The desk

// However a connection ends, even in a panic, its seat is dropped, and that runs the cleanup.
unique type DeskSeat {} cleanup Hub.remove_desk()

fn serve_desk(edit connection: listener.Connection) {
  if not Hub.add_desk() { fail Goodbye.already_connected }
  _seat = DeskSeat {}
  var focus = Hub.focus()
  connection.send("welcome\n{protocol.focus_line(focus)}")
  loop {
    for verdict in Hub.collect_verdicts() { connection.send(protocol.verdict_line(verdict)) }
    if Hub.focus() != focus {
      focus = Hub.focus()
      connection.send(protocol.focus_line(focus))
    }

    connection.mark_idle()
    if connection.read_line_or(max_line_size, hub.changed, () => has_news(focus)) is some(line) {
      handle_desk_line(edit connection, line)
    }
  }
}

fn has_news(known: Focus?) -> Bool { Hub.focus() != known or Hub.has_verdicts() }

fn handle_desk_line(edit connection: listener.Connection, line: [u8]) {
  request = protocol.parse_desk_line(line) else fail Goodbye.bad_line
  match request {
    :ping => connection.send("pong\n")
    :input(input) => Hub.handle(input) catch refusal {
      connection.send(protocol.refusal_line(refusal))
    }
  }
}

// ## A machine

unique type MachineSeat { name: Text } cleanup Hub.remove_machine(name)

fn serve_machine(edit connection: listener.Connection, name: Str, take extents: List<Extent>) {
  if not Hub.add_machine(name) { fail Goodbye.already_connected }
  _seat = MachineSeat { name }
  Hub.set_screens(name, extents)
  converse(edit connection, name) catch ending {
    // Taking away its screens releases its keys, and the machine has to get that before its
    // goodbye.
    Hub.set_screens(name, [])
    loop {
      lines = protocol.delivery_lines(Hub.collect(name))
      if lines.is_empty() { fail ending }
      send_to_machine(edit connection, lines)
      connection.mark_idle()  // Or the listener would reset the connection, and lose those lines.
    }
  }
}

fn converse(edit connection: listener.Connection, name: Str) {
  // If the machine's last connection broke, releases may have been lost with it.
  send_to_machine(edit connection, "welcome {name}\nrelease-all\n")
  loop {
    delivery = Hub.collect(name)
    send_to_machine(edit connection, protocol.delivery_lines(delivery))
    match delivery.dismissal {
      some(:too_slow) => fail Goodbye.too_slow
      some(:regrouped) => fail Goodbye.regrouped
      none => {}
    }

    connection.mark_idle()
    line = connection.read_line_or(max_copied_line_size, hub.changed, () => Hub.has_output(name))
      else continue
    request = protocol.parse_machine_line(line) else fail Goodbye.bad_line
    match take request {
      :ping => send_to_machine(edit connection, "pong\n")
      :screens(changed) => Hub.set_screens(name, changed)
      :copied(text) => Hub.store_copy(name, text)
    }
  }
}

// A machine may be sending a long text just as it's sent one. If the relay didn't go on reading,
// each would wait for the other.
fn send_to_machine(edit connection: listener.Connection, lines: Str) {
  connection.send_while_reading(lines, max_buffered: 2 * max_copied_line_size)
}

// ## Hanging up

// The listener calls this whenever a connection ends, unless handle_connection returned normally.
pub fn send_goodbye(socket: net.Conn, reason: listener.EndReason) {
  if goodbye_for(reason) is some(goodbye) { _ = Net.write(socket, goodbye.line()) }
}

table goodbye_for(reason: listener.EndReason) -> Goodbye? {
  :full                              => :try_later
  :idle                              => :silent
  :draining                          => :shutting_down
  :too_long                          => :too_long
  :stopped(_) or :closed or :aborted => none
}
