// Serves a machine once it has signed in: sends what the relay has for it, and takes its reports.
import server/listener
import ./duplex
import ./hub { Hub }
import ./protocol { Goodbye, max_copied_line_size }
import ./relay { Delivery }
import ./screens { Extent }

type Session { name: Str, unanswered_pings: Int = 0 }

// However a connection ends, even in a panic, its seat is dropped, and that runs the cleanup.
unique type MachineSeat { name: Text } cleanup Hub.remove_machine(name)

pub fn serve(edit connection: listener.Connection, name: Str, take extents: List<Extent>) {
  if not Hub.add_machine(name) { fail Goodbye.already_connected }
  _seat = MachineSeat { name }
  Hub.set_screens(name, extents)
  var session = Session { name }
  session.converse(edit connection) catch ending {
    if ending is not listener.EndReason(:aborted) { session.send_last_lines(edit connection) }
    fail ending
  }
}

// This only ends by failing, with the reason that the connection is over.
fn Session.converse(edit self, edit connection: listener.Connection) {
  // If the machine's last connection broke, releases may have been lost with it.
  @send(edit connection, "welcome {@name}\nrelease-all\n")
  loop {
    delivery = Hub.collect(@name)
    @send(edit connection, @with_pongs(delivery))
    match delivery.dismissal {
      some(:too_slow) => fail Goodbye.too_slow
      some(:regrouped) => fail Goodbye.regrouped
      none => {}
    }

    connection.mark_idle()
    if @unanswered_pings > 0 { continue }
    line = connection.read_line_or(max_copied_line_size, hub.changed, () => Hub.has_output(@name))
      else continue
    @handle_report(line)
  }
}

fn Session.handle_report(edit self, line: [u8]) {
  report = protocol.parse_machine_line(line) else fail Goodbye.bad_line
  match take report {
    :ping => @unanswered_pings += 1
    :screens(changed) => {
      // This can add to its messages, so one that isn't reading could pile them up without end.
      if Hub.is_too_slow(@name) { fail Goodbye.too_slow }
      Hub.set_screens(@name, changed)
    }
    :copied(text) => Hub.store_copy(@name, text)
  }
}

// Returns the delivery's lines, and then an answer to each ping that has yet to have one.
fn Session.with_pongs(edit self, delivery: Delivery) -> Text {
  protocol.delivery_lines(delivery) + "pong\n".repeat(replace(edit @unanswered_pings, 0))
}

// ## The two ways to write to a machine
//
// While the session lasts, what the machine reports has to take effect even during a long write.
// Once it's over, nothing that it reports may, since a `screens` could bring the pointer back.

// If the session ends during this write, the pointer leaves at once, though the write goes on.
fn Session.send(edit self, edit connection: listener.Connection, lines: Str) {
  name = @name
  duplex.send(
    edit connection,
    lines,
    on_line: line => @handle_report(line),
    on_end: () => Hub.set_screens(name, []),
  )
}

// Taking away a machine's screens releases its keys, and it has to get that before its goodbye.
fn Session.send_last_lines(edit self, edit connection: listener.Connection) {
  Hub.set_screens(@name, [])
  loop {
    lines = @with_pongs(Hub.collect(@name))
    if lines.is_empty() { return }

    // It may not read until it has sent a long text, so that's buffered, and never looked at.
    connection.send_while_reading(lines, max_buffered: 2 * max_copied_line_size)
    connection.mark_idle()  // Or the listener would reset the connection, and lose those lines.
  }
}
