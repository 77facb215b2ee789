// What goes on while a write to a machine has to wait.
import net
import tasks
import server/scenarios { checkpoint, close, reload_config, send_sigterm, wait }
import ./cast {
  big_size, globex, huge_size, layout_with, briefly, copy_letters, receive, send, token_of,
  with_row,
}

with scenarios

// A machine with a socket of its own, since a scene's connection can't send without reading.
unique type SlowMachine { socket: net.Conn }

fn SlowMachine.report(self, text: Str) {
  @socket.add(text)
  wait(200ms)
}

// Reads all that it has coming, as `receive_briefly` does.
fn SlowMachine.catch_up(self, patience: Duration = 150ms) -> Text {
  var bytes = List<u8>()
  loop {
    match tasks.limit_waits(patience, () => Net.read(@socket, edit bytes, 1 << 16)) {
      :ok(_) => {}
      :closed => return briefly(bytes.utf8_lossy() + "(closed)")
      else => return briefly(bytes.utf8_lossy())
    }
  }
}

// She has jumped to c, which has then read nothing of a text of this size from a.
fn with_c_stalled(size: Size = big_size, flags: Str = "", scene: fn(SlowMachine)) {
  with_row(flags: flags, () => {
    close("c")
    wait(100ms)
    c = SlowMachine { socket: net.connect("127.0.0.1", scenarios.port) }
    c.report("machine {token_of("c")} 1920x1080\n")
    _ = send("desk", "jump c/1\n")
    expect c.catch_up() == "welcome c; release-all; enter 1 960 540"
    expect copy_letters("a", size) == "leave\n"
    scene(c)
  })
}

test "the pointer leaves a machine that loses its screens while it's being sent a text" {
  with_c_stalled(c => {
    c.report("screens\n")
    expect receive("desk") == "focus a/1 paused\n"
    _ = send("desk", "down p\nup p\n")
    expect receive("a") == "enter 1 960 540\n"
    expect c.catch_up() == "{big_size} letters; leave"
  })
}

test "a copy on a machine that's being sent a text doesn't replace a later one" {
  with_c_stalled(c => {
    c.report("copied \"first\"\n")
    _ = send("desk", "jump a/1\n")
    expect send("a", "copied \"second\"\n") == "clipboard \"first\"\nenter 1 960 540\n"
    expect c.catch_up() == "{big_size} letters; leave"
    _ = send("desk", "jump c/1\n")
    expect c.catch_up() == `clipboard "second"; enter 1 960 540`
    expect receive("a") == "leave\n"
  })
}

test "a machine that changes group while it's being sent a text gets it all, and shares no copy" {
  with_c_stalled(huge_size, c => {
    wait(500ms)
    reload_config([("layout.json", layout_with(c: globex))])
    c.report("copied \"secret\"\n")
    _ = send("desk", "jump b/1\njump a/1\n")
    expect c.catch_up() == "{huge_size} letters; leave; bye regrouped; (closed)"
    expect receive("a") == "enter 1 960 540\n"
    expect receive("b") == "enter 1 960 540\nleave\n"
  })
}

// Has all but c ping, and returns what else the desk is sent. That takes about half a second.
fn ping_others() -> Text {
  for name in ["a", "b"] { _ = send(name, "ping\n") }
  send("desk", "ping\n").replace("pong\n", "")
}

test "the timeout for silence is back once a text is sent, even in the middle of a line" {
  with_c_stalled(huge_size, "--timeout 3s", c => {
    expect ping_others() == ""
    c.report("pin")
    expect c.catch_up() == "{huge_size} letters"
    expect ping_others() == ""
    var told = send("desk", "down x\n")
    expect c.catch_up() == "down x"
    for _ in 0..8 { told.add(ping_others()) }
    expect told == "focus a/1 paused\n"
    expect c.catch_up() == "up x; leave; bye silent; (closed)"
  })
}

test "a machine that's being sent a text can't pile up messages by changing its screens" {
  with_c_stalled(c => {
    c.report("screens 10x10\nscreens 20x20\n".repeat(5_001))
    expect receive("desk") == "focus a/1 paused\n"
    sent = c.catch_up()
    expect sent.starts_with("{big_size} letters; move") and sent.count("move") == 10_001
    expect sent.ends_with("; leave; bye too-slow; (closed)")
  })
}

test "a text isn't cut short by a line that's too long, even if the machine sends it all first" {
  with_c_stalled(c => {
    c.report("x".repeat(5 << 20))
    expect receive("desk") == "focus a/1 paused\n"
    expect c.catch_up() == "{big_size} letters; leave; bye too-long; (closed)"
  })
}

test "a text isn't cut short by a shutdown, if the machine reads it in time" {
  with_c_stalled(c => {
    _ = send("desk", "down x\n")
    c.report(each("", "ping\n", "pin"))
    (_, sent) = tasks.all(
      () => send_sigterm(),
      () => {
        wait(1s)
        c.catch_up(patience: 4s)  // A shutdown waits for the rest of a line.
      },
    )

    expect sent.replace("pong; ", "")
      == "{big_size} letters; down x; up x; leave; bye shutting-down; (closed)"
  })
}

test "a shutdown doesn't wait long for a machine that isn't reading" {
  with_c_stalled(c => {
    c.report(each("", "ping\n"))
    (since, start) = (checkpoint(), Clock.monotonic())
    send_sigterm()
    expect since.exit_codes() == [0] and Clock.monotonic() - start < 4s
  })
}

table Report | line: Str {
  dark       | "screens\n"
  lit        | "screens 50x50\n"
  copy_text  | "copied \"plans\"\n"
  ping       | "ping\n"
}

type Rounds = List<(Report, Bool)> where it.size <= 5
type Ending = nonsense | half_close

// Has c make these reports, with her jumping to a or to c after each. Returns what the others are
// sent after each step, and then what c is sent after the text.
fn play_reports(size: Size, rounds: Rounds, ending: Ending?) -> (List<Text>, List<Text>) {
  var to_others = List<Text>(), to_c = List<Text>()
  with_c_stalled(size, c => {
    for (report, is_back) in rounds {
      c.report(report.line)
      to_others += [receive("desk"), receive("a")]
      to_others += [send("desk", if is_back { "jump a/1\n" } else { "jump c/1\n" }), receive("a")]
    }

    if ending is :nonsense { c.report("nonsense\nscreens 9x9\n") }
    if ending is :half_close { Net.shutdown(c.socket) }
    to_others += [receive("desk"), receive("a")]
    to_c = c.catch_up().split_text("; ").map(line => copy line)
  })

  expect to_c.remove(0) == "{size} letters"
  (to_others, to_c)
}

test "a machine's reports have the same effects, as soon, while it's being sent a text" (
  rounds: Rounds,
  ending: Ending?,
) {
  (usual, usual_to_c) = play_reports(10, rounds, ending)
  (stalled, stalled_to_c) = play_reports(big_size, rounds, ending)
  expect stalled == usual

  // Only the pongs may fall in other places.
  expect stalled_to_c.sorted_by(line => line == "pong")
    == usual_to_c.sorted_by(line => line == "pong")
}
