// Serves a machine once it has signed in: sends what the relay has for it, and takes its reports.
import net
import tasks
import server/listener
import ./hub { Hub }
import ./protocol { Goodbye, max_copied_line_size }
import ./screens { Extent }

unique type MachineSeat { name: Text } cleanup Hub.remove_machine(name)

pub fn serve(edit connection: listener.Connection, name: Str, take extents: List<Extent>) {
  if not Hub.add_machine(name) { fail Goodbye.already_connected }
  _seat = MachineSeat { name }
  Hub.set_screens(name, extents)
  var pings = 0  // Those that have yet to be answered.
  converse(edit connection, name, edit pings) catch ending {
    if ending is listener.EndReason(:aborted) { fail ending }

    // Taking away its screens releases its keys, and the machine has to get that before its
    // goodbye. It may be sending a long text, so the relay goes on reading.
    Hub.set_screens(name, [])
    loop {
      lines = protocol.delivery_lines(Hub.collect(name)) + answer(edit pings)
      if lines.is_empty() { fail ending }
      connection.send_while_reading(lines, max_buffered: 2 * max_copied_line_size)
      connection.mark_idle()  // Or the listener would reset the connection, and lose those lines.
    }
  }
}

fn converse(edit connection: listener.Connection, name: Str, edit pings: Int) {
  // If the machine's last connection broke, releases may have been lost with it.
  send_to_machine(edit connection, name, "welcome {name}\nrelease-all\n", edit pings)
  loop {
    delivery = Hub.collect(name)
    lines = protocol.delivery_lines(delivery) + answer(edit pings)
    send_to_machine(edit connection, name, lines, edit pings)
    match delivery.dismissal {
      some(:too_slow) => fail Goodbye.too_slow
      some(:regrouped) => fail Goodbye.regrouped
      none => {}
    }

    connection.mark_idle()
    if pings > 0 { continue }
    line = connection.read_line_or(max_copied_line_size, hub.changed, () => Hub.has_output(name))
      else continue
    handle_machine_line(name, line, edit pings)
  }
}

fn handle_machine_line(name: Str, line: [u8], edit pings: Int) {
  request = protocol.parse_machine_line(line) else fail Goodbye.bad_line
  match take request {
    :ping => pings += 1
    :screens(changed) => {
      // This can add to its messages, so one that isn't reading could pile them up without end.
      if Hub.is_too_slow(name) { fail Goodbye.too_slow }
      Hub.set_screens(name, changed)
    }
    :copied(text) => Hub.store_copy(name, text)
  }
}

fn answer(edit pings: Int) -> Text { "pong\n".repeat(replace(edit pings, 0)) }

// ## Writing to a machine

const write_time_after_sigterm = 3s
const write_finished = tasks.Notify.new()

shared port Write = WriteState { finish, is_done }
type WriteState { is_all_sent: Bool = false }

fn WriteState.finish(edit self) {
  @is_all_sent = true
  write_finished.wake_all()
}

fn WriteState.is_done(self) -> Bool { @is_all_sent }

// A write that has to wait can take many seconds, so it has a task of its own, and what the machine
// reports meanwhile takes effect at once. Until it ends, the timeout is for reading nothing, and
// not for silence.
fn send_to_machine(edit connection: listener.Connection, name: Str, lines: Str, edit pings: Int) {
  if lines.is_empty() { return }
  socket = connection.socket
  sent = if Net.write_some(socket, lines) is :sent(size) { size } else { 0 }
  if sent == lines.size { return }

  timeout = replace(edit connection.idle_timeout, forever)
  with Write = WriteState {} {
    _ = tasks.all(
      () => listen_during_write(edit connection, name, edit pings),
      () => write(socket, lines.bytes[sent..], timeout),
    ) catch ending {
      if not Write.is_done() { fail listener.EndReason.aborted }  // No more can be sent.
      fail ending
    }
  }

  connection.idle_timeout = timeout
}

// The listener doesn't know of this write, and a shutdown would cancel it at once, with any
// releases in it or behind it. So it has a time limit of its own.
fn write(socket: net.Conn, bytes: [u8], timeout: Duration) {
  outcome = tasks.uncanceled(
    forever,
    () => tasks.cancel_when(
      () => tasks.idle_write_timeout(timeout, () => Net.write(socket, bytes)),
      () => {
        _ = Signal.wait_for_term()
        _ = tasks.sleep(write_time_after_sigterm)
      },
    ),
  )
  if outcome is not :sent { fail listener.EndReason.aborted }
  Write.finish()
}

fn listen_during_write(edit connection: listener.Connection, name: Str, edit pings: Int) {
  handle_input(edit connection, name, edit pings) catch ending {
    // The connection is over, though the write goes on to its end.
    Hub.set_screens(name, [])
    discard_input(edit connection) catch _ {}
    fail ending
  }
}

fn handle_input(edit connection: listener.Connection, name: Str, edit pings: Int) {
  while not Write.is_done() {
    line = connection.read_line_or(max_copied_line_size, write_finished, () => Write.is_done())
      else return
    handle_machine_line(name, line, edit pings)
  }
}

// A machine may not read until it has sent a long line, and then each would wait for the other.
fn discard_input(edit connection: listener.Connection) {
  while not Write.is_done() {
    connection.skip(connection.buffered_size())
    _ = connection.wait_for_input_or(write_finished, forever, () => Write.is_done())
  }
}
