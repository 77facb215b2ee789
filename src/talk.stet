// Handles one connection, from its first line to its goodbye.
import net
import tasks
import tls { Tls }
import server/listener
import ./access { Tokens }
import ./hub { Hub }
import ./protocol { Goodbye, max_copied_line_size, max_line_size }
import ./relay { Focus }
import ./screens { Extent }

pub fn options(timeout: Duration) -> listener.Options {
  listener.Options {
    idle_timeout: timeout,
    write_timeout: timeout,
    shutdown_timeout: 4s,
    files_per_connection: 0,
    limits: tasks.Limits { cpu: :per_slice(10s), memory: 16 * max_copied_line_size },
  }
}

pub fn handle_connection(
  edit connection: listener.Connection,
  tokens: Tokens,
  identity: tls.Identity?,
) {
  if identity is some(own) {
    connection.start_tls(socket => Tls.accept(socket, own, [], none) is :secured)
  }

  serve_client(edit connection, tokens) catch Goodbye(goodbye) { connection.send(goodbye.line()) }
}

fn serve_client(edit connection: listener.Connection, tokens: Tokens) {
  // Input is only taken from a client that has shown the desk's token, and a machine's messages
  // only go to one that has shown that machine's token.
  claim before Hub.handle(_) { Tokens.verify_desk returned _ }
  claim before Hub.collect(name) {
    any Tokens.verify_machine returned owner { owner == name }
  }

  claim before Hub.store_copy(name, _) {
    any Tokens.verify_machine returned owner { owner == name }
  }

  // The same goes for taking a seat.
  claim before Hub.add_desk() { Tokens.verify_desk returned _ }
  claim before Hub.add_machine(name) {
    any Tokens.verify_machine returned owner { owner == name }
  }

  // Only a connection that got its seat can use it. Giving one up is a cleanup, which a claim can't
  // cover.
  claim before Hub.handle(_) { Hub.add_desk returned true }
  claim before Hub.focus() { Hub.add_desk returned true }
  claim before Hub.collect_verdicts() { Hub.add_desk returned true }
  claim before Hub.set_screens(name, _) { Hub.add_machine(name) returned true }
  claim before Hub.store_copy(name, _) { Hub.add_machine(name) returned true }
  claim before Hub.collect(name) { Hub.add_machine(name) returned true }

  connection.mark_idle()
  hello = protocol.parse_hello(connection.read_line(max_line_size)) else fail Goodbye.bad_line
  match take hello {
    :desk(token) => {
      tokens.verify_desk(connection.socket, token)
      serve_desk(edit connection)
    }
    :machine(token, extents) => {
      name = tokens.verify_machine(connection.socket, token)
      serve_machine(edit connection, name, extents)
    }
  }
}

// ## The desk

// However a connection ends, even in a panic, its seat is dropped, and that runs the cleanup.
unique type DeskSeat {} cleanup Hub.remove_desk()

fn serve_desk(edit connection: listener.Connection) {
  if not Hub.add_desk() { fail Goodbye.already_connected }
  _seat = DeskSeat {}
  var focus = Hub.focus()
  connection.send("welcome\n{protocol.focus_line(focus)}")
  loop {
    for verdict in Hub.collect_verdicts() { connection.send(protocol.verdict_line(verdict)) }
    if Hub.focus() != focus {
      focus = Hub.focus()
      connection.send(protocol.focus_line(focus))
    }

    connection.mark_idle()
    if connection.read_line_or(max_line_size, hub.changed, () => has_news(focus)) is some(line) {
      handle_desk_line(edit connection, line)
    }
  }
}

fn has_news(known: Focus?) -> Bool { Hub.focus() != known or Hub.has_verdicts() }

fn handle_desk_line(edit connection: listener.Connection, line: [u8]) {
  request = protocol.parse_desk_line(line) else fail Goodbye.bad_line
  match request {
    :ping => connection.send("pong\n")
    :input(input) => Hub.handle(input) catch refusal {
      connection.send(protocol.refusal_line(refusal))
    }
  }
}

// ## A machine

unique type MachineSeat { name: Text } cleanup Hub.remove_machine(name)

fn serve_machine(edit connection: listener.Connection, name: Str, take extents: List<Extent>) {
  if not Hub.add_machine(name) { fail Goodbye.already_connected }
  _seat = MachineSeat { name }
  Hub.set_screens(name, extents)
  var pings = 0  // Those that have yet to be answered.
  converse(edit connection, name, edit pings) catch ending {
    if ending is listener.EndReason(:aborted) { fail ending }

    // Taking away its screens releases its keys, and the machine has to get that before its
    // goodbye. It may be sending a long text, so the relay goes on reading.
    Hub.set_screens(name, [])
    loop {
      lines = protocol.delivery_lines(Hub.collect(name)) + answer(edit pings)
      if lines.is_empty() { fail ending }
      connection.send_while_reading(lines, max_buffered: 2 * max_copied_line_size)
      connection.mark_idle()  // Or the listener would reset the connection, and lose those lines.
    }
  }
}

fn converse(edit connection: listener.Connection, name: Str, edit pings: Int) {
  // If the machine's last connection broke, releases may have been lost with it.
  send_to_machine(edit connection, name, "welcome {name}\nrelease-all\n", edit pings)
  loop {
    delivery = Hub.collect(name)
    lines = protocol.delivery_lines(delivery) + answer(edit pings)
    send_to_machine(edit connection, name, lines, edit pings)
    match delivery.dismissal {
      some(:too_slow) => fail Goodbye.too_slow
      some(:regrouped) => fail Goodbye.regrouped
      none => {}
    }

    connection.mark_idle()
    if pings > 0 { continue }
    line = connection.read_line_or(max_copied_line_size, hub.changed, () => Hub.has_output(name))
      else continue
    handle_machine_line(name, line, edit pings)
  }
}

fn handle_machine_line(name: Str, line: [u8], edit pings: Int) {
  request = protocol.parse_machine_line(line) else fail Goodbye.bad_line
  match take request {
    :ping => pings += 1
    :screens(changed) => {
      // This can add to its messages, so one that isn't reading could pile them up without end.
      if Hub.is_too_slow(name) { fail Goodbye.too_slow }
      Hub.set_screens(name, changed)
    }
    :copied(text) => Hub.store_copy(name, text)
  }
}

fn answer(edit pings: Int) -> Text { "pong\n".repeat(replace(edit pings, 0)) }

// ## Writing to a machine

const write_time_after_sigterm = 3s
const write_finished = tasks.Notify.new()

shared port Write = WriteState { finish, is_done }
type WriteState { is_all_sent: Bool = false }

fn WriteState.finish(edit self) {
  @is_all_sent = true
  write_finished.wake_all()
}

fn WriteState.is_done(self) -> Bool { @is_all_sent }

// A write that has to wait can take many seconds, so it has a task of its own, and what the machine
// reports meanwhile takes effect at once. Until it ends, the timeout is for reading nothing, and
// not for silence.
fn send_to_machine(edit connection: listener.Connection, name: Str, lines: Str, edit pings: Int) {
  if lines.is_empty() { return }
  socket = connection.socket
  sent = if Net.write_some(socket, lines) is :sent(size) { size } else { 0 }
  if sent == lines.size { return }

  timeout = replace(edit connection.idle_timeout, forever)
  with Write = WriteState {} {
    _ = tasks.all(
      () => listen_during_write(edit connection, name, edit pings),
      () => write(socket, lines.bytes[sent..], timeout),
    ) catch ending {
      if not Write.is_done() { fail listener.EndReason.aborted }  // No more can be sent.
      fail ending
    }
  }

  connection.idle_timeout = timeout
}

// The listener doesn't know of this write, and a shutdown would cancel it at once, with any
// releases in it or behind it. So it has a time limit of its own.
fn write(socket: net.Conn, bytes: [u8], timeout: Duration) {
  outcome = tasks.uncanceled(
    forever,
    () => tasks.cancel_when(
      () => tasks.idle_write_timeout(timeout, () => Net.write(socket, bytes)),
      () => {
        _ = Signal.wait_for_term()
        _ = tasks.sleep(write_time_after_sigterm)
      },
    ),
  )
  if outcome is not :sent { fail listener.EndReason.aborted }
  Write.finish()
}

fn listen_during_write(edit connection: listener.Connection, name: Str, edit pings: Int) {
  handle_input(edit connection, name, edit pings) catch ending {
    // The connection is over, though the write goes on to its end.
    Hub.set_screens(name, [])
    discard_input(edit connection) catch _ {}
    fail ending
  }
}

fn handle_input(edit connection: listener.Connection, name: Str, edit pings: Int) {
  while not Write.is_done() {
    line = connection.read_line_or(max_copied_line_size, write_finished, () => Write.is_done())
      else return
    handle_machine_line(name, line, edit pings)
  }
}

// A machine may not read until it has sent a long line, and then each would wait for the other.
fn discard_input(edit connection: listener.Connection) {
  while not Write.is_done() {
    connection.skip(connection.buffered_size())
    _ = connection.wait_for_input_or(write_finished, forever, () => Write.is_done())
  }
}

// ## Hanging up

// The listener calls this whenever a connection ends, unless handle_connection returned normally.
pub fn send_goodbye(socket: net.Conn, reason: listener.EndReason) {
  if goodbye_for(reason) is some(goodbye) { _ = Net.write(socket, goodbye.line()) }
}

table goodbye_for(reason: listener.EndReason) -> Goodbye? {
  :full                              => :try_later
  :idle                              => :silent
  :draining                          => :shutting_down
  :too_long                          => :too_long
  :stopped(_) or :closed or :aborted => none
}
