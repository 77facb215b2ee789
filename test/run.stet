// Checks the built relay on real sockets, with many machines, a long burst and the longest text.
// The program's path is in PROGRAM, and a free port in PORT. Each scene starts a relay of its own.
import exec
import io
import json
import net
import settings
import streams
import tasks

const machine_count = 100
const last = machine_count - 1
const longest_line = 4 << 20
const burst_size = 5_000
const most_keys = 256
const fling = "move -1000000 0"

fn main() {
  play("nothing in a burst is lost or reordered", send_burst)
  play("the longest text goes to every second machine", carry_longest_text)
  play("a lock, a drag and the most resistance stop the longest move", fling_at_guards)
  play("of the most keys that can be down, just the modifiers cross", cross_with_most_keys)
  play("a machine that leaves the longest text unread is still heard", leave_text_unread)
  play("a machine that reads steadily gets a text that outlasts the timeout", read_steadily)
  play("a shutdown releases the keys", shut_down)
}

// A failure ends the run, since that scene's relay may still have the port.
fn play<E: Shown>(title: Str, scene: fn() fails E) {
  scene() catch problem { fail Problem { what: "{title}: {problem}" } }
}

type Problem { what: Text }

Problem is Shown {
  fn text(self) -> Text { @what }
}

// ## The scenes

fn send_burst() {
  var rig = Rig.start()
  rig.desk.send(["down x\nup x\n".repeat(burst_size) + "ping"])
  for _ in 0..burst_size { rig.machines[0].receive(["down x", "up x"]) }
  rig.desk.receive(["pong"])
  rig.finish()
}

// The pointer crosses the row with a key down.
fn carry_longest_text() {
  var rig = Rig.start()
  quoted = longest_text()
  rig.machines[0].send(["copied {quoted}", "ping"])
  rig.machines[0].receive(["pong"])
  for index in 1..machine_count {
    rig.desk.send(["down x", "move 1000 0", "up x"])
    rig.machines[index - 1].receive(["down x", "up x", "leave"])
    if index % 2 == 0 { rig.machines[index].receive(["clipboard {quoted}"]) }
    rig.machines[index].receive(["enter 1 500 500"])
  }

  rig.finish()
}

// With neither a lock nor a drag, it takes two tries to cross the row.
fn fling_at_guards() {
  var rig = Rig.start()
  rig.jump_to(last)
  rig.desk.send(["lock", fling, fling, "down mouse-left", "unlock", fling, fling, "up mouse-left"])
  rig.desk.send([fling, "scroll 0 1", fling, "jump m{last}/1"])
  rig.machines[last].receive(["move 1 0 500", "down mouse-left", "up mouse-left"])
  rig.machines[last].receive(["scroll 0 1", "leave", "enter 1 500 500"])
  rig.machines[0].receive(["enter 1 0 500", "leave"])
  rig.finish()
}

fn cross_with_most_keys() {
  var rig = Rig.start()
  rig.jump_to(last)
  modifiers = ["shift", "ctrl", "alt", "meta"].flat_map(name => ["left-{name}", "right-{name}"])
  keys = List.filled_by(most_keys - modifiers.size, index => "key-{index}") + modifiers
  rig.desk.send(presses(keys) + [copy fling, copy fling, "jump m{last}/1"] + releases(keys))
  rig.machines[0].receive(["enter 1 0 500"] + presses(modifiers) + releases(modifiers) + ["leave"])
  rig.machines[last].receive(presses(keys) + ["move 1 0 500"] + releases(keys) + ["leave"])
  rig.machines[last].receive(["enter 1 500 500"] + presses(modifiers) + releases(modifiers))
  rig.finish()
}

// m0 copies the text while m2 has a key down.
fn leave_text_unread() {
  var rig = Rig.start()
  quoted = longest_text()
  rig.jump_to(2)
  rig.desk.send(["down backspace"])
  rig.machines[2].receive(["down backspace"])
  rig.machines[0].send(["copied {quoted}"])
  rig.machines[0].sync()
  rig.desk.send(["up backspace", "down v"])
  rig.machines[2].receive(["up backspace"])

  // Her paste stays ahead of a later copy, and what m2 reports counts before it has read the text.
  rig.desk.send(["up v", "down p", "up p"])
  rig.desk.sync()
  rig.machines[0].send(["copied \"second\""])
  rig.machines[0].sync()
  rig.machines[2].send(["screens"])
  rig.desk.receive(["focus m0/1 paused"])
  rig.machines[0].receive(["enter 1 500 500"])
  rig.machines[2].receive(["clipboard {quoted}", "down v", "up v", "down p", "up p"])
  rig.machines[2].receive(["clipboard \"second\"", "leave"])
  rig.finish()
}

// m2 reads 500 KB a second, so the text takes eight seconds. Everyone pings meanwhile.
fn read_steadily() {
  var rig = Rig.start(count: 3, timeout: 3s)
  quoted = json.quote("x".repeat(4_000_000))
  line = "clipboard {quoted}\n"
  rig.jump_to(2)
  rig.machines[0].send(["copied {quoted}"])
  rig.machines[0].sync()
  for piece in line.bytes.chunks(50_000) {
    _ = tasks.sleep(100ms)
    rig.machines[2].receive_bytes(piece)
    for machine in rig.machines { machine.send(["ping"]) }
    rig.desk.sync()
  }

  for edit machine in rig.machines {
    for _ in 0..line.size.ceil_div(50_000) { machine.receive(["pong"]) }
  }

  rig.desk.send(["down x"])
  rig.machines[2].receive(["down x"])
  rig.finish()
}

fn shut_down() {
  var rig = Rig.start()
  rig.jump_to(last)
  rig.desk.send(["down x"])
  rig.machines[last].receive(["down x"])
  rig.stop()
  rig.machines[last].receive(["up x"])
}

fn longest_text() -> Text { json.quote("x".repeat(longest_line - `copied ""`.size)) }

fn presses(keys: [Text]) -> List<Text> { keys.map(key => "down {key}") }

fn releases(keys: [Text]) -> List<Text> { keys.reversed().map(key => "up {key}") }

// ## A relay and its clients

unique type Rig { relay: exec.Child, desk: Client, machines: List<Client> }

// Connects the desk and the machines m0, m1 and so on, and jumps to m0.
fn Rig.start(count: Size = machine_count, timeout: Duration = 5m) -> Rig {
  port = settings.port("PORT") else panic("PORT isn't set")
  names = List.filled_by(count, index => "m{index}")
  save_layout(names)
  relay = start_relay(port, names, timeout)

  var machines = List<Client>()
  for name in names {
    var machine = connect(port, name, "machine {token_of(name)} 1000x1000")
    machine.receive(["welcome {name}", "release-all"])
    machines.push(machine)
  }

  var desk = connect(port, "the desk", "desk {token_of("desk")}")
  desk.receive(["welcome", "focus m0/1 paused"])
  desk.send(["jump m0/1"])
  desk.receive(["focus m0/1"])
  machines[0].receive(["enter 1 500 500"])
  Rig { relay, desk, machines }
}

// Takes the pointer from m0 to another machine.
fn Rig.jump_to(edit self, index: Int) {
  @desk.send(["jump m{index}/1"])
  @machines[0].receive(["leave"])
  @machines[index].receive(["enter 1 500 500"])
}

// Checks that no machine was sent more than the scene expected, and stops the relay.
fn Rig.finish(edit self) {
  @desk.sync()
  for edit machine in @machines {
    machine.send(["ping"])
    machine.receive(["pong"])
  }

  @stop()
}

fn Rig.stop(self) {
  if exec.stop(@relay, :term, 10s) is not :exited(0) {
    fail Problem { what: "the relay didn't stop cleanly" }
  }
}

data Profile is json.Json { group: Text, resist: Int }

// Puts the machines in one row, and in two groups by turns. The last resists as much as it may.
fn save_layout(names: [Text]) {
  var profiles = Map<Text, Profile>()
  for index, name in names {
    resist = if index == names.size - 1 { 1_000_000 } else { 0 }
    profiles[name] = Profile { group: "client-{index % 2}", resist }
  }

  rows: List<List<Text>> = [names.map(name => "{name}/1")]
  io.save("layout.json", json.object().put("rows", rows).put("machines", profiles).finish())
}

fn token_of(name: Str) -> Text { "0123456789abcdef-{name}" }

// Returns once it's listening.
fn start_relay(port: net.Port, names: [Text], timeout: Duration) -> exec.Child {
  program = Env.get("PROGRAM") else panic("PROGRAM isn't set")
  command = exec.any_program("env", [
    "DESK_TOKEN={token_of("desk")}",
    "MACHINE_TOKENS={names.map(name => "{name}:{token_of(name)}").join(",")}",
    copy Str(program),
    "--listen",
    "127.0.0.1:{port}",
    "--layout",
    "layout.json",
    "--timeout",
    "{timeout}",
  ])
  :started(relay) = exec.start(command, exec.Start { output: :pipe, error: :inherit })
    else fail Problem { what: "the relay didn't start" }
  if Exec.stream(relay, :output)?.next() is none {
    fail Problem { what: "the relay didn't listen" }
  }

  relay
}

// ## A client

unique type Client { name: Text, socket: net.Conn, lines: streams.LineReader }

fn connect(port: net.Port, name: Str, hello: Str) -> Client {
  client = Client {
    name,
    socket: net.connect("127.0.0.1", port),
    lines: streams.LineReader.new(2 * longest_line),
  }

  client.send([hello])
  client
}

fn Client.send(self, lines: [Str]) { @socket.add(lines.join("\n") + "\n") }

fn Client.receive(edit self, expected: [Str]) {
  for line in expected {
    has_line = tasks.limit_waits(20s, () => @socket.next_line(edit @lines))
    if not has_line or @lines.line() != line { fail @missed(line) }
  }
}

// Reads no more than these bytes. `receive` mustn't have read any of them ahead.
fn Client.receive_bytes(self, expected: [u8]) {
  var bytes = List<u8>()
  while bytes.size < expected.size {
    outcome =
      tasks.limit_waits(20s, () => Net.read(@socket, edit bytes, expected.size - bytes.size))
    if outcome is not :ok(_) { break }
  }

  if bytes != expected { fail @missed(expected.utf8_lossy()) }
}

// Waits until the relay has taken in all that this client has sent.
fn Client.sync(edit self) {
  @send(["ping"])
  while tasks.limit_waits(20s, () => @socket.next_line(edit @lines)) {
    if @lines.line() == "pong" { return }
  }

  fail @missed("pong")
}

fn Client.missed(self, line: Str) -> Problem {
  Problem { what: "{@name} didn't get {line.first_bytes(40)}" }
}
