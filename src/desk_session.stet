// Serves the desk once it has signed in: takes its input, and tells it of the focus and the layout.
import server/listener
import ./hub { Hub }
import ./protocol { Goodbye, max_line_size }
import ./relay { Focus }

// However a connection ends, even in a panic, its seat is dropped, and that runs the cleanup.
unique type DeskSeat {} cleanup Hub.remove_desk()

pub fn serve(edit connection: listener.Connection) {
  if not Hub.add_desk() { fail Goodbye.already_connected }
  _seat = DeskSeat {}
  var focus = Hub.focus()
  connection.send("welcome\n{protocol.focus_line(focus)}")
  loop {
    for verdict in Hub.collect_verdicts() { connection.send(protocol.verdict_line(verdict)) }
    if Hub.focus() != focus {
      focus = Hub.focus()
      connection.send(protocol.focus_line(focus))
    }

    connection.mark_idle()
    if connection.read_line_or(max_line_size, hub.changed, () => has_news(focus)) is some(line) {
      handle_line(edit connection, line)
    }
  }
}

fn has_news(known: Focus?) -> Bool { Hub.focus() != known or Hub.has_verdicts() }

fn handle_line(edit connection: listener.Connection, line: [u8]) {
  request = protocol.parse_desk_line(line) else fail Goodbye.bad_line
  match request {
    :ping => connection.send("pong\n")
    :input(input) => Hub.handle(input) catch refusal {
      connection.send(protocol.refusal_line(refusal))
    }
  }
}
