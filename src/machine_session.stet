// Serves a machine once it has signed in: sends what the relay has for it, and takes its reports.
import server/listener
import ./duplex
import ./hub { Hub }
import ./protocol { Goodbye, max_copied_line_size }
import ./screens { Extent }

unique type MachineSeat { name: Text } cleanup Hub.remove_machine(name)

pub fn serve(edit connection: listener.Connection, name: Str, take extents: List<Extent>) {
  if not Hub.add_machine(name) { fail Goodbye.already_connected }
  _seat = MachineSeat { name }
  Hub.set_screens(name, extents)
  var pings = 0  // Those that have yet to be answered.
  converse(edit connection, name, edit pings) catch ending {
    if ending is listener.EndReason(:aborted) { fail ending }

    // Taking away its screens releases its keys, and the machine has to get that before its
    // goodbye. It may be sending a long text, so the relay goes on reading.
    Hub.set_screens(name, [])
    loop {
      lines = protocol.delivery_lines(Hub.collect(name)) + answer(edit pings)
      if lines.is_empty() { fail ending }
      connection.send_while_reading(lines, max_buffered: 2 * max_copied_line_size)
      connection.mark_idle()  // Or the listener would reset the connection, and lose those lines.
    }
  }
}

fn converse(edit connection: listener.Connection, name: Str, edit pings: Int) {
  // If the machine's last connection broke, releases may have been lost with it.
  send_to_machine(edit connection, name, "welcome {name}\nrelease-all\n", edit pings)
  loop {
    delivery = Hub.collect(name)
    lines = protocol.delivery_lines(delivery) + answer(edit pings)
    send_to_machine(edit connection, name, lines, edit pings)
    match delivery.dismissal {
      some(:too_slow) => fail Goodbye.too_slow
      some(:regrouped) => fail Goodbye.regrouped
      none => {}
    }

    connection.mark_idle()
    if pings > 0 { continue }
    line = connection.read_line_or(max_copied_line_size, hub.changed, () => Hub.has_output(name))
      else continue
    handle_machine_line(name, line, edit pings)
  }
}

fn handle_machine_line(name: Str, line: [u8], edit pings: Int) {
  request = protocol.parse_machine_line(line) else fail Goodbye.bad_line
  match take request {
    :ping => pings += 1
    :screens(changed) => {
      // This can add to its messages, so one that isn't reading could pile them up without end.
      if Hub.is_too_slow(name) { fail Goodbye.too_slow }
      Hub.set_screens(name, changed)
    }
    :copied(text) => Hub.store_copy(name, text)
  }
}

fn answer(edit pings: Int) -> Text { "pong\n".repeat(replace(edit pings, 0)) }

fn send_to_machine(edit connection: listener.Connection, name: Str, lines: Str, edit pings: Int) {
  duplex.send(
    edit connection,
    lines,
    on_line: line => handle_machine_line(name, line, edit pings),
    on_end: () => Hub.set_screens(name, []),
  )
}
