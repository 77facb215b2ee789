// What the scenes share. A scene runs the real main on a simulated network and clock, with the desk
// and the machines a, b and c as its clients.
import server/scenarios { reload_config, remove_file, write_bytes }
import ../main

with scenarios

// ## The machines and their layouts

pub const machine_names: List<Text> = ["a", "b", "c"]

pub const acme = `"group": "acme"`
pub const globex = `"group": "globex"`
pub const acme_mac = `"group": "acme", "modifiers": {"ctrl": "meta", "meta": "ctrl"}`

// Returns a layout that has the machines in one row, with these fields in their profiles. Unless
// it's told otherwise, the middle one is another client's. Few scenes connect a/2.
pub fn layout_with(a: Str = acme, b: Str = globex, c: Str = acme) -> Text {
  """
    \{
      "rows": [["a/1", "a/2", "b/1", "c/1"]],
      "machines": \{"a": \{{a}}, "b": \{{b}}, "c": \{{c}}}
    }
    """
}

pub const usual_layout: Text = layout_with()
pub const mac_layout: Text = layout_with(c: acme_mac)
pub const guarded_layout: Text = layout_with(a: `"resist": 100`, b: `"resist": 50`, c: "")

// The ways in which a layout file can be bad.
pub type Flaw = missing | blank | cut_short | unknown_field | unknown_machine | repeated_screen

pub fn spoil_layout(flaw: Flaw) {
  text: Text = match flaw {
    :missing => {
      remove_file("layout.json")
      return reload_config([])
    }
    :blank => "\n"
    :cut_short => `{"rows": [`
    :unknown_field => usual_layout.replace("group", "grope")
    :unknown_machine => usual_layout.replace("b/1", "bb/1")
    :repeated_screen => usual_layout.replace("a/2", "a/1")
  }

  reload_config([("layout.json", text)])
}

// ## Starting the relay

pub fn token_of(name: Str) -> Text { "0123456789abcdef-{name}" }

pub fn environment(names: [Text]) -> List<Text> {
  machine_tokens = names.map(name => "{name}:{token_of(name)}").join(",")
  ["DESK_TOKEN={token_of("desk")}", "MACHINE_TOKENS={machine_tokens}"]
}

pub const usual_variables: List<Text> = environment(machine_names)

pub fn command_line(flags: Str) -> Text { "--listen 127.0.0.1:8090 --layout layout.json {flags}" }

// Every scene runs the relay through this. Without `autostart`, the scene has to start it.
pub fn with_relay(
  layout_text: Str = usual_layout,
  variables: [Text] = usual_variables,
  flags: Str = "",
  autostart: Bool = true,
  scene: fn(),
) {
  settings = variables + command_line(flags).words().map(word => copy word)
  scenarios.run(main.main, autostart, settings, files: [("layout.json", layout_text)], scene)
}

// ## Being a client

// Sends text on the named connection, and returns what arrives. That ends with "(closed)" if the
// relay has hung up.
pub fn send(connection: Str, text: Str) -> Text {
  reply = write_bytes(connection, text, 150ms)
  reply.bytes().utf8_lossy() + if reply.is_closed() { "(closed)" } else { "" }
}

pub fn receive(connection: Str) -> Text { send(connection, "") }

pub fn dial_in(name: Str, size: Str = "1920x1080") -> Text {
  send(name, "machine {token_of(name)} {size}\n")
}

// Connects the desk, and each machine with one screen. Connections have their clients' names, and
// she has put the pointer in the middle of a's screen.
pub fn with_row(layout_text: Str = usual_layout, flags: Str = "", scene: fn()) {
  with_relay(layout_text, flags: flags, () => {
    for name in machine_names { _ = dial_in(name) }
    expect send("desk", "desk {token_of("desk")}\n") == "welcome\nfocus a/1 paused\n"
    expect send("desk", "jump a/1\n") == "focus a/1\n"
    scene()
  })
}

// ## Long texts

// This is several times what the simulated network holds. Most scenes use it, since it's quicker
// than a huge text and the relay treats the two alike.
pub const big_size = 300_000
pub const huge_size = 4_000_000

pub fn copy_letters(name: Str, size: Size = big_size) -> Text {
  send(name, "copied \"{"x".repeat(size)}\"\n")
}

pub fn receive_briefly(name: Str) -> Text { briefly(receive(name)) }

// Puts lines on one, with the size of each text of letters in place of its line.
pub fn briefly(received: Str) -> Text {
  var lines = List<Text>()
  for line in received.lines() {
    letters = line.strip_prefix(`clipboard "x`)?.strip_suffix(`"`)
    lines.push(if letters is some(rest) { "{rest.size + 1} letters" } else { line })
  }

  lines.join("; ")
}
