// Checks the built relay on real sockets, with many machines, a long burst and the longest text.
// The program's path is in PROGRAM, and a free port in PORT.
import exec
import io
import json
import net
import settings
import streams
import tasks

const machine_count = 100
const longest_line = 4 << 20
const burst_size = 5_000
const most_keys = 256

unique type Client { socket: net.Conn, lines: streams.LineReader }

fn token_of(name: Str) -> Text { "0123456789abcdef-{name}" }

fn connect(port: net.Port, hello: Str) -> Client {
  client = Client {
    socket: net.connect("127.0.0.1", port),
    lines: streams.LineReader.new(2 * longest_line),
  }

  client.send([hello])
  client
}

fn Client.send(self, lines: [Str]) { @socket.add(lines.join("\n") + "\n") }

fn Client.receive(edit self, expected: [Str]) {
  for line in expected {
    has_line = tasks.limit_waits(20s, () => @socket.next_line(edit @lines))
    if not has_line or @lines.line() != line { panic("didn't get {line.first_bytes(40)}") }
  }
}

fn presses(keys: [Text]) -> List<Text> { keys.map(key => "down {key}") }

fn releases(keys: [Text]) -> List<Text> { keys.reversed().map(key => "up {key}") }

data Profile is json.Json { group: Text, resist: Int }

// Puts the machines in one row, and in two groups by turns. The last resists as much as it may.
fn save_layout(names: [Text]) {
  var profiles = Map<Text, Profile>()
  for index, name in names {
    resist = if index == names.size - 1 { 1_000_000 } else { 0 }
    profiles[name] = Profile { group: "client-{index % 2}", resist }
  }

  rows: List<List<Text>> = [names.map(name => "{name}/1")]
  io.save("layout.json", json.object().put("rows", rows).put("machines", profiles).finish())
}

// Waits until the relay has taken in all that this client has sent.
fn Client.sync(edit self) {
  @send(["ping"])
  while tasks.limit_waits(20s, () => @socket.next_line(edit @lines)) {
    if @lines.line() == "pong" { return }
  }

  panic("didn't get pong")
}

// m0 copies the longest text while m2 has a key down, and m2 then leaves the text unread.
fn try_slow_reader(edit desk: Client, edit machines: List<Client>, quoted: Str) {
  desk.send(["jump m2/1", "down backspace"])
  machines[machine_count - 1].receive(["leave"])
  machines[2].receive(["enter 1 500 500", "down backspace"])
  machines[0].send(["copied {quoted}"])
  machines[0].sync()
  desk.send(["up backspace", "down v"])
  machines[2].receive(["up backspace"])

  // Her paste stays ahead of a later copy, and what m2 reports counts before it has read the text.
  desk.send(["up v", "down p", "up p"])
  desk.sync()
  machines[0].send(["copied \"second\""])
  machines[0].sync()
  machines[2].send(["screens"])
  desk.receive(["focus m0/1 paused"])
  machines[2].receive(["clipboard {quoted}", "down v", "up v", "down p", "up p"])
  machines[2].receive(["clipboard \"second\"", "leave"])
}

fn main() {
  program = Env.get("PROGRAM") else panic("PROGRAM isn't set")
  port = settings.port("PORT") else panic("PORT isn't set")
  names = List.filled_by(machine_count, index => "m{index}")
  save_layout(names)
  command = exec.any_program("env", [
    "DESK_TOKEN={token_of("desk")}",
    "MACHINE_TOKENS={names.map(name => "{name}:{token_of(name)}").join(",")}",
    copy Str(program),
    "--listen",
    "127.0.0.1:{port}",
    "--layout",
    "layout.json",
    "--timeout",
    "5m",
  ])
  :started(relay) = exec.start(command, exec.Start { output: :pipe, error: :inherit })
    else panic("the relay didn't start")
  if Exec.stream(relay, :output)?.next() is none { panic("the relay didn't start") }

  var machines = List<Client>()
  for name in names {
    var machine = connect(port, "machine {token_of(name)} 1000x1000")
    machine.receive(["welcome {name}", "release-all"])
    machines.push(machine)
  }

  var desk = connect(port, "desk {token_of("desk")}")
  desk.receive(["welcome", "focus m0/1 paused"])
  desk.send(["jump m0/1"])
  desk.receive(["focus m0/1"])
  machines[0].receive(["enter 1 500 500"])

  // Nothing in a burst is lost or reordered.
  desk.send(["down x\nup x\n".repeat(burst_size) + "ping"])
  for _ in 0..burst_size { machines[0].receive(["down x", "up x"]) }
  desk.receive(["pong"])

  // The longest text goes to every second machine, as the pointer crosses the row with a key down.
  quoted = json.quote("x".repeat(longest_line - `copied ""`.size))
  machines[0].send(["copied {quoted}", "ping"])
  machines[0].receive(["pong"])
  for index in 1..machine_count {
    desk.send(["down x", "move 1000 0", "up x"])
    machines[index - 1].receive(["down x", "up x", "leave"])
    if index % 2 == 0 { machines[index].receive(["clipboard {quoted}"]) }
    machines[index].receive(["enter 1 500 500"])
  }

  // The longest move is stopped by a lock and by a drag, and then takes two tries to cross the row.
  fling = "move -1000000 0"
  desk.send(["lock", fling, fling, "down mouse-left", "unlock", fling, fling, "up mouse-left"])
  desk.send([fling, "scroll 0 1", fling, "jump m{machine_count - 1}/1"])
  machines[machine_count - 1].receive(["move 1 0 500", "down mouse-left", "up mouse-left"])
  machines[machine_count - 1].receive(["scroll 0 1", "leave", "enter 1 500 500"])
  machines[0].receive(["enter 1 0 500", "leave"])

  // With as many keys down as there can be, just the eight modifiers cross the row and come back.
  modifiers = ["shift", "ctrl", "alt", "meta"].flat_map(name => ["left-{name}", "right-{name}"])
  keys = List.filled_by(most_keys - modifiers.size, index => "key-{index}") + modifiers
  desk.send(
    presses(keys) + [copy fling, copy fling, "jump m{machine_count - 1}/1"] + releases(keys)
  )
  machines[0].receive(["enter 1 0 500"] + presses(modifiers) + releases(modifiers) + ["leave"])
  machines[machine_count - 1].receive(presses(keys) + ["move 1 0 500"] + releases(keys) + ["leave"])
  machines[machine_count - 1].receive(
    ["enter 1 500 500"] + presses(modifiers) + releases(modifiers)
  )

  try_slow_reader(edit desk, edit machines, quoted)

  desk.send(["jump m{machine_count - 1}/1", "down x"])
  machines[machine_count - 1].receive(["enter 1 500 500", "down x"])
  if exec.stop(relay, :term, 10s) is not :exited(0) { panic("the relay didn't stop cleanly") }
  machines[machine_count - 1].receive(["up x"])
}
