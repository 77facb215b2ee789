// Writes to a connection without ceasing to act on the lines that come from it. A write that has to
// wait can take many seconds, and the listener's own writes would only buffer those lines.
import net
import tasks
import server/listener
import ./protocol { Goodbye, max_copied_line_size }

// How long after SIGTERM the listener has to have finished. A write that's waiting gets all but the
// last second, which leaves time for the releases and the goodbye behind it.
pub const shutdown_timeout = 4s
const write_time_after_sigterm = shutdown_timeout - 1s

// How the task that writes tells the one that reads to stop.
shared port Write = WriteState { finish, is_done }
type WriteState { is_all_sent: Bool = false }
const write_finished = tasks.Notify.new()

fn WriteState.finish(edit self) {
  @is_all_sent = true
  write_finished.wake_all()
}

fn WriteState.is_done(self) -> Bool { @is_all_sent }

// Sends all of `lines`, and passes each line that arrives meanwhile to `on_line`. If a read or
// `on_line` fails, this calls `on_end` at once, but only fails when it has finished the write. It
// fails with `:aborted` if it can't finish, and then nothing more can be sent.
pub fn send(
  edit connection: listener.Connection,
  lines: Str,
  on_line: fn([u8]) fails Goodbye,
  on_end: fn(),
) {
  if lines.is_empty() { return }
  socket = connection.socket
  sent = if Net.write_some(socket, lines) is :sent(size) { size } else { 0 }
  if sent == lines.size { return }

  // Until the write ends, the timeout is for a peer that reads nothing, and not for a silent one.
  timeout = replace(edit connection.idle_timeout, forever)
  with Write = WriteState {} {
    _ = tasks.all(
      () => listen(edit connection, on_line, on_end),
      () => write(socket, lines.bytes[sent..], timeout),
    ) catch ending {
      if not Write.is_done() { fail listener.EndReason.aborted }
      fail ending
    }
  }

  connection.idle_timeout = timeout
}

// The listener doesn't know of this write, and a shutdown would cancel it at once, with any
// releases in it or behind it. So it has a time limit of its own.
fn write(socket: net.Conn, bytes: [u8], timeout: Duration) {
  outcome = tasks.uncanceled(
    forever,
    () => tasks.cancel_when(
      () => tasks.idle_write_timeout(timeout, () => Net.write(socket, bytes)),
      () => {
        _ = Signal.wait_for_term()
        _ = tasks.sleep(write_time_after_sigterm)
      },
    ),
  )
  if outcome is not :sent { fail listener.EndReason.aborted }
  Write.finish()
}

fn listen(edit connection: listener.Connection, on_line: fn([u8]) fails Goodbye, on_end: fn()) {
  pass_on_lines(edit connection, on_line) catch ending {
    on_end()
    discard_incoming(edit connection) catch _ {}
    fail ending
  }
}

fn pass_on_lines(edit connection: listener.Connection, on_line: fn([u8]) fails Goodbye) {
  while not Write.is_done() {
    line = connection.read_line_or(max_copied_line_size, write_finished, () => Write.is_done())
      else return
    on_line(line)
  }
}

// The peer may not read until it has sent a long line, and then each would wait for the other.
fn discard_incoming(edit connection: listener.Connection) {
  while not Write.is_done() {
    connection.skip(connection.buffered_size())
    _ = connection.wait_for_input_or(write_finished, forever, () => Write.is_done())
  }
}
