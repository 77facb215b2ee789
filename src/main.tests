// These tests run the real main on a simulated network and clock.
import json
import net
import tasks
import server/scenarios {
  checkpoint, close, reload_config, remove_file, run_command, send_sigterm, wait, write_bytes,
  write_file,
}
import ./helpers { collect_lines }
import ./protocol
import ./relay { Focus, Relay }
import ./screens { Extent }

with scenarios

const machine_names: List<Text> = ["a", "b", "c"]

fn token_of(name: Str) -> Text { "0123456789abcdef-{name}" }

const acme = `"group": "acme"`
const globex = `"group": "globex"`
const acme_mac = `"group": "acme", "modifiers": {"ctrl": "meta", "meta": "ctrl"}`

// Returns a layout that has the machines in one row, with these fields in their profiles. Unless
// it's told otherwise, the middle one is another client's. Few scenes connect a/2.
fn layout_with(a: Str = acme, b: Str = globex, c: Str = acme) -> Text {
  """
    \{
      "rows": [["a/1", "a/2", "b/1", "c/1"]],
      "machines": \{"a": \{{a}}, "b": \{{b}}, "c": \{{c}}}
    }
    """
}

const usual_layout: Text = layout_with()
const mac_layout: Text = layout_with(c: acme_mac)

fn environment(names: [Text]) -> List<Text> {
  machine_tokens = names.map(name => "{name}:{token_of(name)}").join(",")
  ["DESK_TOKEN={token_of("desk")}", "MACHINE_TOKENS={machine_tokens}"]
}

const usual_variables: List<Text> = environment(machine_names)

fn command_line(flags: Str) -> Text { "--listen 127.0.0.1:8090 --layout layout.json {flags}" }

// Every scene runs the relay through this. Without `autostart`, the scene has to start it.
fn with_relay(
  layout_text: Str = usual_layout,
  variables: [Text] = usual_variables,
  flags: Str = "",
  autostart: Bool = true,
  scene: fn(),
) {
  settings = variables + command_line(flags).words().map(word => copy word)
  scenarios.run(main, autostart, settings, files: [("layout.json", layout_text)], scene)
}

// Sends text on the named connection, and returns what arrives. That ends with "(closed)" if the
// relay has hung up.
fn send(connection: Str, text: Str) -> Text {
  reply = write_bytes(connection, text, 150ms)
  reply.bytes().utf8_lossy() + if reply.is_closed() { "(closed)" } else { "" }
}

fn receive(connection: Str) -> Text { send(connection, "") }

fn dial_in(name: Str, size: Str = "1920x1080") -> Text {
  send(name, "machine {token_of(name)} {size}\n")
}

// Connects the desk, and each machine with one screen. Connections have their clients' names, and
// she has put the pointer in the middle of a's screen.
fn with_row(layout_text: Str = usual_layout, scene: fn()) {
  with_relay(layout_text, () => {
    for name in machine_names { _ = dial_in(name) }
    expect send("desk", "desk {token_of("desk")}\n") == "welcome\nfocus a/1 paused\n"
    expect send("desk", "jump a/1\n") == "focus a/1\n"
    scene()
  })
}

// ## Signing in

test "a machine is known by its token" {
  with_relay(() => {
    expect send("first", "machine {token_of("b")}\nping\n") == "welcome b\nrelease-all\npong\n"
    expect send("second", "desk {token_of("desk")}\r\nping\r\n") == "welcome\nfocus none\npong\n"
  })
}

test "a machine's name can be longer, and have a hyphen" {
  with_relay(`{"rows": [["acme-mac/1"]]}`, environment(["acme-mac"]), () => {
    expect dial_in("acme-mac") == "welcome acme-mac\nrelease-all\nenter 1 960 540\n"
    expect send("desk", "desk {token_of("desk")}\njump acme-mac/1\n")
      == "welcome\nfocus acme-mac/1 paused\nfocus acme-mac/1\n"
  })
}

test "a token only works for its own role" {
  with_relay(() => {
    expect send("a", "desk {token_of("a")}\nping\n") == "bye bad-token\n(closed)"
    expect send("b", "machine {token_of("desk")}\nping\n") == "bye bad-token\n(closed)"
    expect send("c", "machine guess\n") == "bye bad-token\n(closed)"
    expect send("d", "ping\n") == "bye bad-line\n(closed)"
    expect send("e", "x".repeat(2000)) == "bye too-long\n(closed)"
  })
}

test "of those who dial in at once with one token, just one gets in" {
  hello = "{each("desk {token_of("desk")}", "machine {token_of("a")} 10x10")}\n"
  with_relay(() => {
    replies = simulate(only: [], () => tasks.map_index(3, i => send("client-{i}", hello)))
    expect replies.count(reply => reply.starts_with("welcome")) == 1
    expect replies.count(reply => reply == "bye already-connected\n(closed)") == 2
  })
}

test "a client that is refused doesn't disturb the one that it claimed to be" {
  (hello, reason) = each(
    ("desk {token_of("desk")}", "already-connected"),
    ("machine {token_of("a")} 5x5", "already-connected"),
    ("desk {token_of("desk")}x", "bad-token"),
    ("machine a 5x5", "bad-token"),
  )
  with_row(() => {
    since = checkpoint()
    _ = send("desk", "down x\n")
    expect send("intruder", "{hello}\ndown y\n") == "bye {reason}\n(closed)"
    expect send("desk", "move 1 0\n") == ""
    expect receive("a") == "down x\nmove 1 961 540\n"
    expect since.places_reached(token_of("")).is_empty()
  })
}

test "a machine can't send input" {
  with_row(() => {
    expect send("b", each("move 1 1\n", "lock\n", "unlock\n")) == "bye bad-line\n(closed)"
    expect receive("a") == ""
  })
}

// ## The pointer

test "the pointer crosses to a screen of another size, and the desk is told" {
  with_row(() => {
    expect send("b", "screens 3000x2000\n") == ""
    expect send("desk", "move 10 -270\nmove 955 0\n") == "focus b/1\n"
    expect receive("a") == "move 1 970 270\nleave\n"
    expect receive("b") == "enter 1 5 500\n"
    expect send("desk", "jump a/2\njump a/1\n") == "error no-such-screen\nfocus a/1\n"
  })
}

test "the pointer leaves a machine that hangs up, which can then come back" {
  with_row(() => {
    close("a")
    expect receive("b") == "enter 1 960 540\n"
    expect receive("desk") == "focus b/1 paused\n"
    expect send("desk", "down x\nmove 0 100\n") == "focus b/1\n"
    expect receive("b") == "move 1 960 640\n"
    expect dial_in("a") == "welcome a\nrelease-all\n"
  })
}

test "the desk and the next machine are told at once when a machine loses its screens" {
  with_row(() => {
    expect send("a", "screens\n") == "leave\n"
    expect receive("b") == "enter 1 960 540\n"
    expect receive("desk") == "focus b/1 paused\n"
  })
}

// ## Keys

test "keys are released however the desk goes" {
  ending = each("closes", "sends nonsense", "sends too much", "falls silent")
  with_row(() => {
    expect send("desk", "down x\ndown y\n") == ""
    expect receive("a") == "down x\ndown y\n"
    match ending {
      "closes" => close("desk")
      "sends nonsense" => expect send("desk", "down X!\n") == "bye bad-line\n(closed)"
      "sends too much" =>
        expect send("desk", "ping".pad_end(1025) + "\n") == "bye too-long\n(closed)"
      else => {
        wait(5s)
        expect send("a", "ping\n") == "pong\n"
        wait(5s)
      }
    }

    expect receive("a") == "up y\nup x\n"

    // The next desk starts with no keys down.
    _ = send("next desk", "desk {token_of("desk")}\ndown x\n")
    expect receive("a") == "down x\n"
  })
}

test "a machine that is sent away for a bad line gets its releases first" {
  (line, reason) = each(("nonsense\n", "bad-line"), ("x".repeat((4 << 20) + 2), "too-long"))
  with_row(() => {
    _ = send("desk", "down x\n")
    expect send("a", line) == "down x\nup x\nleave\nbye {reason}\n(closed)"
  })
}

test "a machine that falls silent gets its releases first, even in the middle of a line" {
  with_row(() => {
    _ = send("a", each("", "pin"))
    wait(5s)
    _ = send("desk", "down x\n")
    wait(6s)
    expect receive("a") == "down x\nup x\nleave\nbye silent\n(closed)"
  })
}

test "a password that's being typed as its machine hangs up doesn't reach the next one" {
  with_row(() => {
    keys = ["s", "e", "c", "r", "e", "t"]
    simulate(
      only: [],
      () => tasks.all(
        () => {
          for key in keys { _ = send("desk", "down {key}\nup {key}\n") }
        },
        () => close("a"),
      ),
    )

    // Nor does it help to edit the layout, to lose another machine or to bring in a new desk.
    reload_config([("layout.json", mac_layout)])
    close("c")
    close("desk")
    expect receive("b") == "enter 1 960 540\n"
    expect send("desk", "desk {token_of("desk")}\ndown x\n") == "welcome\nfocus b/1 paused\n"
    expect receive("b") == ""
  })
}

test "a password that's being typed as the relay restarts doesn't reach the first machine back" {
  with_row(() => {
    _ = send("desk", "down s\nup s\n")
    expect receive("a") == "down s\nup s\n"
    if each(true, false) { send_sigterm() } else { scenarios.kill() }
    for name in machine_names + ["desk"] { close(name) }
    scenarios.start([])

    expect dial_in("b") == "welcome b\nrelease-all\nenter 1 960 540\n"
    _ = dial_in("a")
    _ = send("desk", "desk {token_of("desk")}\ndown e\nup e\n")
    expect receive("b") == ""
  })
}

test "what she types isn't logged, even in a bad line" {
  with_row(() => {
    since = checkpoint()
    expect send("desk", "down hunter2\nup hunter2\ndown hunter2!\n") == "bye bad-line\n(closed)"
    expect receive("a") == "down hunter2\nup hunter2\n"
    expect since.places_reached("hunter2").is_empty()
  })
}

test "a shutdown releases the keys" {
  with_row(() => {
    _ = send("desk", "down x\n" + each("", "down"))
    expect send("a", each("", "pin")) == "down x\n"
    simulate(only: [], () => send_sigterm())
    expect receive("a") == "up x\nleave\nbye shutting-down\n(closed)"
  })
}

// ## Modifiers that follow the pointer

test "she copies, keeps her finger on Ctrl, and pastes on the Mac" {
  with_row(mac_layout, () => {
    expect send("desk", "down left-ctrl\ndown c\nup c\n") == ""
    expect send("a", "copied \"hi\"\n") == "down left-ctrl\ndown c\nup c\n"
    expect send("desk", "move 3000 0\n") == "focus c/1\n"
    expect receive("a") == "up left-ctrl\nleave\n"
    expect receive("b") == ""
    expect receive("c") == "clipboard \"hi\"\nenter 1 120 540\ndown left-meta\n"
    expect send("desk", "down v\nup v\nup left-ctrl\n") == ""
    expect receive("c") == "down v\nup v\nup left-meta\n"
  })
}

test "modifiers follow in the order that she pressed them, and then follow again" {
  with_row(mac_layout, () => {
    _ = send("desk", "down right-alt\ndown left-shift\ndown x\ndown left-ctrl\n")
    _ = send("desk", "up right-alt\ndown left-shift\njump b/1\n")
    expect receive("a").ends_with("leave\n")
    expect receive("b") == "enter 1 960 540\ndown left-shift\ndown left-ctrl\n"
    expect send("desk", "up x\ndown y\njump a/1\n") == "focus a/1\n"
    expect receive("b") == "down y\nup y\nup left-ctrl\nup left-shift\nleave\n"
    expect receive("a") == "enter 1 960 540\ndown left-shift\ndown left-ctrl\n"
  })
}

test "two modifiers that follow as one key press it once, and hold it until both are up" {
  with_row(layout_with(b: globex + `, "modifiers": {"meta": "ctrl"}`), () => {
    _ = send("desk", "down left-ctrl\ndown left-meta\ndown right-ctrl\nmove 1000 0\n")
    expect receive("b") == "enter 1 40 540\ndown left-ctrl\ndown right-ctrl\n"
    expect send("desk", "up left-ctrl\n") == ""
    expect receive("b") == ""
    expect send("desk", "up left-meta\n") == ""
    expect receive("b") == "up left-ctrl\n"
  })
}

test "a button and an arrow key stay behind" {
  with_row(mac_layout, () => {
    _ = send("desk", "down left-shift\ndown mouse-left\ndown left-arrow\njump b/1\n")
    expect receive("b") == "enter 1 960 540\ndown left-shift\n"
    expect send("desk", "move 1000 0\n") == "focus c/1\n"
    expect receive("b") == "up left-shift\nleave\n"
    expect receive("c") == "enter 1 40 540\ndown left-shift\n"
  })
}

test "going between one machine's own screens presses nothing" {
  with_row(mac_layout, () => {
    _ = send("a", "screens 1920x1080 1920x1080\n")
    _ = send("desk", "down left-shift\nmove 1000 0\njump a/1\n")
    expect receive("a") == "down left-shift\nmove 2 40 540\nmove 1 960 540\n"
  })
}

test "a modifier that follows the pointer doesn't end a push" {
  with_row(layout_with(b: globex + `, "resist": 50`, c: acme_mac), () => {
    expect send("desk", "down right-meta\nmove 2900 0\n") == "focus b/1\n"
    expect receive("b") == "enter 1 1919 540\ndown right-meta\n"
    expect send("desk", "move 30 0\n") == "focus c/1\n"
    expect receive("b") == "up right-meta\nleave\n"
    expect receive("c") == "enter 1 0 540\ndown right-ctrl\n"
  })
}

test "a modifier that's pressed as its machine hangs up only reaches a machine that she chooses" {
  with_row(mac_layout, () => {
    simulate(only: [], () => {
      _ = tasks.all(() => send("desk", "down left-ctrl\n"), () => close("a"))
    })

    expect receive("b") == "enter 1 960 540\n"
    _ = send("desk", "jump c/1\n")
    expect receive("c") == "enter 1 960 540\ndown left-meta\n"
  })
}

// ## A pause

test "a nudge doesn't end a pause, and moves that add up to 100 pixels do" {
  with_row(() => {
    close("a")
    expect receive("b") == "enter 1 960 540\n"
    expect receive("desk") == "focus b/1 paused\n"
    expect send("desk", "move 1 0\ndown s\nup s\n") == ""
    expect receive("b") == "move 1 961 540\n"
    expect send("desk", "move 98 -99\n") == ""
    expect receive("b") == "move 1 1059 441\n"
    expect send("desk", "move 1 0\ndown s\n") == "focus b/1\n"
    expect receive("b") == "move 1 1060 441\ndown s\n"
  })
}

test "moves count with their signs, and from zero when the pointer is forced on again" {
  with_row(() => {
    close("a")
    expect receive("desk") == "focus b/1 paused\n"
    expect send("desk", "move 60 0\nmove -60 0\nmove 60 0\n") == ""
    close("b")
    expect receive("desk") == "focus c/1 paused\n"
    expect send("desk", "move 60 0\n") == ""
    expect send("desk", "move 40 0\n") == "focus c/1\n"
  })
}

test "at startup, moves count once there's a pointer, even where an edge stops it" {
  with_relay(() => {
    expect send("desk", "desk {token_of("desk")}\nmove 500 0\n") == "welcome\nfocus none\n"
    expect dial_in("a", "10x10") == "welcome a\nrelease-all\nenter 1 5 5\n"
    expect receive("desk") == "focus a/1 paused\n"
    expect send("desk", "move 0 -99\n") == ""
    expect receive("a") == "move 1 5 0\n"
    expect send("desk", "move 0 -1\n") == "focus a/1\n"
    expect receive("a") == ""
  })
}

test "a pause and its moves go on across an edge, a change of screens and a new desk" {
  with_row(() => {
    for name in ["b", "c"] { _ = send(name, "screens 100x100\n") }
    close("a")
    expect receive("desk") == "focus b/1 paused\n"
    expect send("desk", "move 60 0\ndown x\n") == "focus c/1 paused\n"
    expect send("c", "screens 200x200\n") == "enter 1 10 50\nmove 1 21 101\n"
    close("desk")
    wait(100ms)
    expect send("desk", "desk {token_of("desk")}\nmove 39 0\n") == "welcome\nfocus c/1 paused\n"
    expect send("desk", "move 1 0\n") == "focus c/1\n"
  })
}

// ## Guarded borders

const guarded_layout: Text = layout_with(a: `"resist": 100`, b: `"resist": 50`, c: "")

test "a border resists, and the push of one more pixel reaches the next screen's first" {
  with_row(guarded_layout, () => {
    expect send("desk", "move 1000 0\n") == ""
    expect receive("a") == "move 1 1919 540\n"
    expect send("desk", "move 59 0\n") == ""
    for name in machine_names { expect receive(name) == "" }
    expect send("desk", "move 1 0\n") == "focus b/1\n"
    expect receive("a") == "leave\n"
    expect receive("b") == "enter 1 0 540\n"
    expect send("desk", "move -51 0\n") == "focus a/1\n"
    expect receive("a") == "enter 1 1919 540\n"
  })
}

test "pulling away or pressing a key ends a push, and moving along the border doesn't" {
  with_row(guarded_layout, () => {
    expect send("desk", "move 1059 0\nmove -1 0\nmove 101 0\n") == ""
    expect receive("a") == "move 1 1919 540\nmove 1 1918 540\nmove 1 1919 540\n"
    expect send("desk", "down x\nup x\nmove 100 5\n") == ""
    expect receive("a") == "down x\nup x\nmove 1 1919 545\n"
    expect send("desk", "move 10 0\n") == "focus b/1\n"
    expect receive("b") == "enter 1 9 545\n"
  })
}

test "each border in a move is judged afresh" {
  with_row(guarded_layout, () => {
    expect send("desk", "move 3000 0\n") == "focus b/1\n"
    expect receive("b") == "enter 1 1919 540\n"
    expect send("desk", "move 30 0\n") == "focus c/1\n"
    expect receive("b") == "leave\n"
    expect receive("c") == "enter 1 0 540\n"
    expect send("desk", "jump a/1\nmove 3030 0\n") == "focus a/1\nfocus c/1\n"
    expect receive("c") == "leave\nenter 1 0 540\n"
    expect receive("b") == ""
  })
}

test "a drag crosses a machine's own screens, and stops at its border" {
  with_row(guarded_layout, () => {
    expect send("a", "screens 1920x1080 1920x1080\n") == ""
    expect send("desk", "down mouse-left\nmove 5000 7\n") == "focus a/2\n"
    expect receive("a") == "down mouse-left\nmove 2 1919 547\n"
    expect receive("b") == ""
    expect send("desk", "up mouse-left\nmove 100 0\n") == ""
    expect receive("a") == "up mouse-left\n"
    expect send("desk", "move 1 0\n") == "focus b/1\n"
    expect receive("b") == "enter 1 0 547\n"
  })
}

test "a border can't be crossed in a corner" {
  with_row(guarded_layout.replace("100", `100, "corner": 20`), () => {
    expect send("desk", "move 0 -521\nmove 5000 0\n") == ""
    expect receive("a") == "move 1 960 19\nmove 1 1919 19\n"
    expect send("desk", "move 5000 1\n") == ""
    expect receive("a") == "move 1 1919 20\n"
    expect send("desk", "move 101 0\n") == "focus b/1\n"
    expect receive("b") == "enter 1 0 20\n"
    expect send("desk", "jump a/1\nmove 0 520\nmove 5000 0\n") == "focus a/1\n"
    expect receive("a") == "leave\nenter 1 960 540\nmove 1 960 1060\nmove 1 1919 1060\n"
    expect send("desk", "move 0 -1\nmove 101 0\n") == "focus b/1\n"
  })
}

test "a fling at a corner stops there, wherever on the edge it begins" {
  (corner, move, sent_to_a, sent_to_b) = each(
    (20, "50 -50", "move 1 1919 0\n", ""),
    (20, "50 -11", "move 1 1919 19\n", ""),
    (20, "50 1030", "move 1 1919 1060\n", ""),
    (20, "50 -10", "leave\n", "enter 1 30 20\n"),
    (0, "50 -50", "leave\n", "enter 1 30 0\n"),
  )
  with_row(layout_with(a: "{acme}, \"corner\": {corner}"), () => {
    _ = send("desk", "move 940 -510\n")
    expect receive("a") == "move 1 1900 30\n"
    _ = send("desk", "move {move}\n")
    expect receive("a") == sent_to_a
    expect receive("b") == sent_to_b
  })
}

test "there's a push on each axis, and a layout that's refused ends neither" {
  bent = guarded_layout.replace(`"b/1", "c/1"]]`, `"b/1"]], "columns": [["a/1", "c/1"]]`)
  with_row(bent, () => {
    expect send("c", "screens 3840x2160\n") == ""
    expect send("desk", "move 1019 599\n") == ""
    expect receive("a") == "move 1 1919 1079\n"
    reload_config([("layout.json", bent.replace("100", "-1"))])
    expect receive("desk") == "layout refused\n"
    expect send("desk", "move 0 40\n") == ""
    for name in machine_names { expect receive(name) == "" }
    expect send("desk", "move 0 1\n") == "focus c/1\n"
    expect receive("c") == "enter 1 3839 0\n"
  })
}

test "a layout that's taken up ends a push, even if it's the same as the last" {
  with_row(guarded_layout, () => {
    expect send("desk", "move 1059 0\n") == ""
    if each(true, false) {
      reload_config([])
    } else {
      wait(3s)
      write_file("layout.json", guarded_layout + "\n")
      wait(3s)
    }

    expect send("desk", "move 100 0\n") == ""
    expect send("desk", "move 1 0\n") == "focus b/1\n"
  })
}

test "a push outlasts the checks of a layout file that nobody has touched since" {
  with_relay(guarded_layout, () => {
    match each("nothing", "SIGHUP", "an edit and SIGHUP") {
      "nothing" => {}
      "SIGHUP" => reload_config([])
      else => reload_config([("layout.json", guarded_layout + "\n")])
    }

    for name in ["a", "b"] { _ = dial_in(name) }
    _ = send("desk", "desk {token_of("desk")}\njump a/1\nmove 1059 0\n")
    wait(5s)
    expect send("desk", "move 1 0\n") == "focus b/1\n"
  })
}

test "an edit that's made just as the relay starts is taken up" {
  with_relay(guarded_layout.replace("100", "0"), () => {
    write_file("layout.json", guarded_layout)
    for name in ["a", "b"] { _ = dial_in(name) }
    wait(3s)
    expect send("desk", "desk {token_of("desk")}\nmove 1059 0\n").ends_with("focus a/1\n")
  })
}

test "a border resists during a pause, and what it takes still counts toward the 100 pixels" {
  with_relay(guarded_layout, () => {
    for name in machine_names { _ = dial_in(name, "10x10") }
    expect send("desk", "desk {token_of("desk")}\nmove 99 0\n") == "welcome\nfocus a/1 paused\n"
    expect send("desk", "move 1 0\n") == "focus a/1\n"
    expect receive("a") == "move 1 9 5\n"
  })
}

// ## The lock

test "the lock holds the pointer, goes along with a jump and outlasts the desk's connection" {
  with_row(guarded_layout, () => {
    expect send("desk", "lock\n") == "focus a/1 locked\n"
    expect send("desk", "lock\n") == ""
    expect send("desk", "move 5000 0\n") == ""
    expect receive("a") == "move 1 1919 540\n"
    expect send("desk", "jump b/1\n") == "focus b/1 locked\n"
    close("desk")
    wait(100ms)
    expect send("desk", "desk {token_of("desk")}\n") == "welcome\nfocus b/1 locked\n"
    expect send("desk", "unlock\n") == "focus b/1\n"
    expect send("desk", "move 1010 0\n") == "focus c/1\n"
  })
}

test "the lock ends when its machine goes, and a pause allows neither a lock nor a drag" {
  with_row(guarded_layout, () => {
    expect send("desk", "lock\n") == "focus a/1 locked\n"
    close("a")
    expect receive("desk") == "focus b/1 paused\n"
    expect send("desk", "lock\n") == "error paused\n"
    expect send("desk", "down mouse-left\nmove 1010 0\n") == "focus c/1\n"
    expect receive("b") == "enter 1 960 540\nleave\n"
    expect receive("c") == "enter 1 0 540\n"
  })
}

test "the lock outlasts a layout edit, and its screen if the machine has another" {
  with_row(guarded_layout, () => {
    _ = send("a", "screens 10x10 10x10\n")
    expect send("desk", "jump a/2\nlock\n") == "focus a/2\nfocus a/2 locked\n"
    reload_config([("layout.json", guarded_layout.replace("100", "0"))])
    _ = send("a", "screens 10x10\n")
    expect send("desk", "move 1000 0\n") == "focus a/1 locked\n"
  })
}

test "the desk hears of each change of the lock, however fast they come" {
  with_row(() => {
    expect send("desk", "unlock\nlock\nunlock\nlock\nping\n")
      == "focus a/1 locked\nfocus a/1\nfocus a/1 locked\npong\n"
    expect receive("a") == ""
  })
}

test "with no pointer, lock is refused and unlock isn't" {
  with_relay(() => {
    expect send("desk", "desk {token_of("desk")}\nlock\nunlock\nping\n")
      == "welcome\nfocus none\nerror paused\npong\n"
  })
}

test "a lock that's sent as its machine hangs up doesn't land on the next one" {
  with_row(() => {
    simulate(only: [], () => tasks.all(() => { _ = send("desk", "lock\n") }, () => close("a")))
    _ = receive("desk")
    expect send("desk", "move 1000 0\n") == "focus c/1\n"
  })
}

// ## Copied text

test "text is pasted on the same client's Mac, and goes nowhere else" {
  with_row(mac_layout, () => {
    since = checkpoint()
    quoted = `"merger\nplans: \"é\""`
    expect send("a", "copied {quoted}\n") == ""
    expect send("desk", "move 1920 0\n") == "focus b/1\n"
    expect send("desk", "move 1920 0\ndown left-ctrl\ndown v\n") == "focus c/1\n"
    expect receive("b") == "enter 1 960 540\nleave\n"
    expect receive("c") == "clipboard {quoted}\nenter 1 960 540\ndown left-meta\ndown v\n"
    expect since.places_reached("merger").is_empty()
  })
}

test "the machine under the pointer gets a text as soon as it's copied" {
  with_row(() => {
    _ = send("desk", "jump c/1\n")
    expect receive("c") == "enter 1 960 540\n"
    _ = send("a", "copied \"plans\"\n")
    expect receive("c") == "clipboard \"plans\"\n"
  })
}

test "a machine that changes group gets its releases, is sent away, and comes back in that group" {
  with_row(() => {
    _ = send("a", "copied \"plans\"\n")
    _ = send("desk", "jump b/1\ndown x\n")
    expect receive("b") == "enter 1 960 540\ndown x\n"
    reload_config([("layout.json", layout_with(b: acme))])
    expect receive("b") == "clipboard \"plans\"\nup x\nleave\nbye regrouped\n(closed)"
    expect receive("desk") == "focus a/1 paused\n"

    close("b")
    expect dial_in("b") == "welcome b\nrelease-all\n"
    _ = send("b", "copied \"more plans\"\n")
    expect receive("a") == "leave\nenter 1 960 540\nclipboard \"more plans\"\n"
  })
}

test "text that's on its way as its machine changes group doesn't reach the new group" {
  with_row(() => {
    _ = send("a", `copied "acme's pl`)
    reload_config([("layout.json", layout_with(a: globex))])
    _ = send("a", "ans\"\n")
    _ = send("desk", "jump b/1\n")
    expect receive("b") == "enter 1 960 540\n"
  })
}

test "a machine can send a long text while it's being sent one" {
  with_row(() => {
    quoted = json.quote("x".repeat(500_000))
    _ = send("desk", "jump c/1\n")
    expect receive("c") == "enter 1 960 540\n"
    _ = send("a", "copied {quoted}\n")
    expect send("c", "copied {quoted}\nping\n") == "clipboard {quoted}\npong\n"
  })
}

test "two clients copy while the pointer crosses, and neither gets the other's text" {
  with_row(() => {
    lines = [
      ("a", "copied \"ours\"\n"),
      ("b", "copied \"theirs\"\n"),
      ("desk", "jump b/1\ndown x\njump c/1\n"),
    ]
    replies = simulate(only: [], () => tasks.map(lines, ((name, text)) => send(name, text)))
    expect replies[0] + receive("a") == "leave\n"
    expect replies[1] + receive("b") == "enter 1 960 540\ndown x\nup x\nleave\n"
    expect receive("c").lines().sorted() == [`clipboard "ours"`, "enter 1 960 540"]
  })
}

// ## Long texts

// The relay treats this as it does one of 4,000,000 bytes, which test/run.stet tries. It's several
// times what the simulated network holds.
const big_size = 300_000

fn copy_letters(name: Str, size: Size = big_size) -> Text {
  send(name, "copied \"{"x".repeat(size)}\"\n")
}

fn receive_briefly(name: Str) -> Text { briefly(receive(name)) }

// Puts lines on one, with the size of each text of letters in place of its line.
fn briefly(received: Str) -> Text {
  var lines = List<Text>()
  for line in received.lines() {
    letters = line.strip_prefix(`clipboard "x`)?.strip_suffix(`"`)
    lines.push(if letters is some(rest) { "{rest.size + 1} letters" } else { line })
  }

  lines.join("; ")
}

test "a long text waits for a key or a button to come up, and goes before the next press" {
  (key, size) = (each("backspace", "mouse-left"), each(big_size, 10_001))
  with_row(() => {
    _ = send("desk", "jump c/1\ndown left-shift\ndown {key}\n")
    _ = copy_letters("a", size)
    expect receive_briefly("c") == "enter 1 960 540; down left-shift; down {key}"
    _ = send("desk", "up {key}\ndown v\n")
    expect receive_briefly("c") == "up {key}; {size} letters; down v"
  })
}

test "a shorter text doesn't wait for a key, and none waits for a modifier" {
  (key, size) = each(("backspace", 10_000), ("left-alt", big_size))
  with_row(() => {
    _ = send("desk", "jump c/1\ndown left-shift\ndown {key}\n")
    _ = copy_letters("a", size)
    _ = send("desk", "up {key}\ndown v\n")
    expect receive_briefly("c")
      == "enter 1 960 540; down left-shift; down {key}; {size} letters; up {key}; down v"
  })
}

test "a text that's waiting for a key obeys a refusal" {
  with_row(() => {
    _ = send("desk", "jump c/1\ndown backspace\n")
    _ = copy_letters("a")
    reload_config([("layout.json", layout_with(c: globex + ","))])
    _ = send("desk", "up backspace\n")
    expect receive_briefly("c") == "enter 1 960 540; down backspace; up backspace"
    reload_config([("layout.json", usual_layout)])
    expect receive_briefly("c") == "{big_size} letters"
  })
}

test "a text that's waiting for a key obeys a change of group" {
  with_row(() => {
    _ = send("desk", "jump c/1\ndown backspace\n")
    _ = copy_letters("a")
    reload_config([("layout.json", layout_with(c: globex))])
    expect receive_briefly("c")
      == "enter 1 960 540; down backspace; up backspace; leave; bye regrouped; (closed)"
  })
}

test "a machine that is sent away gets all its releases, though a text was waiting for one" {
  with_row(() => {
    _ = send("desk", "jump c/1\ndown left-shift\ndown x\n")
    _ = copy_letters("a")
    expect receive_briefly("c") == "enter 1 960 540; down left-shift; down x"
    send_sigterm()
    expect receive_briefly("c") == "up x; up left-shift; leave; bye shutting-down; (closed)"
  })
}

test "if the pointer leaves first, a long text waits until just before the next enter" {
  with_row(() => {
    _ = send("desk", "jump c/1\ndown x\n")
    _ = copy_letters("a")
    _ = send("desk", "jump a/1\n")
    expect receive_briefly("c") == "enter 1 960 540; down x; up x; leave"
    _ = send("desk", "jump c/1\n")
    expect receive_briefly("c") == "{big_size} letters; enter 1 960 540"
  })
}

test "a paste that's waiting behind a long text isn't overtaken by a later copy" {
  is_back_first = each(false, true)
  with_row(() => {
    _ = copy_letters("a")
    _ = send("desk", "jump c/1\n")
    _ = send("desk", "down left-ctrl\ndown v\nup v\nup left-ctrl\njump a/1\n")
    _ = send("a", "copied \"second\"\n")
    early = if is_back_first { "" } else { receive_briefly("c") + "; " }
    _ = send("desk", "jump c/1\n")
    expect early + receive_briefly("c")
      == "{big_size} letters; enter 1 960 540; down left-ctrl; down v; up v; up left-ctrl; leave; "
        + `clipboard "second"; enter 1 960 540`
  })
}

// A machine with a socket of its own, since a scene's connection can't send without reading.
unique type SlowMachine { socket: net.Conn }

fn SlowMachine.report(self, text: Str) {
  @socket.add(text)
  wait(200ms)
}

// Reads all that it has coming, as `receive_briefly` does.
fn SlowMachine.catch_up(self, patience: Duration = 150ms) -> Text {
  var bytes = List<u8>()
  loop {
    match tasks.limit_waits(patience, () => Net.read(@socket, edit bytes, 1 << 16)) {
      :ok(_) => {}
      :closed => return briefly(bytes.utf8_lossy() + "(closed)")
      else => return briefly(bytes.utf8_lossy())
    }
  }
}

// She has jumped to c, which has then read nothing of a text of this size from a.
fn with_c_stalled(size: Size = big_size, scene: fn(SlowMachine)) {
  with_row(() => {
    close("c")
    wait(100ms)
    c = SlowMachine { socket: net.connect("127.0.0.1", scenarios.port) }
    c.report("machine {token_of("c")} 1920x1080\n")
    _ = send("desk", "jump c/1\n")
    expect c.catch_up() == "welcome c; release-all; enter 1 960 540"
    expect copy_letters("a", size) == "leave\n"
    scene(c)
  })
}

test "the pointer leaves a machine that loses its screens while it's being sent a text" {
  with_c_stalled(c => {
    c.report("screens\n")
    expect receive("desk") == "focus a/1 paused\n"
    _ = send("desk", "down p\nup p\n")
    expect receive("a") == "enter 1 960 540\n"
    expect c.catch_up() == "{big_size} letters; leave"
  })
}

test "a copy on a machine that's being sent a text doesn't replace a later one" {
  with_c_stalled(c => {
    c.report("copied \"first\"\n")
    _ = send("desk", "jump a/1\n")
    expect send("a", "copied \"second\"\n") == "clipboard \"first\"\nenter 1 960 540\n"
    expect c.catch_up() == "{big_size} letters; leave"
    _ = send("desk", "jump c/1\n")
    expect c.catch_up() == `clipboard "second"; enter 1 960 540`
    expect receive("a") == "leave\n"
  })
}

test "a machine that's being sent a text can't pile up messages by changing its screens" {
  with_c_stalled(c => {
    c.report("screens 10x10\nscreens 20x20\n".repeat(5_001))
    expect receive("desk") == "focus a/1 paused\n"
    sent = c.catch_up()
    expect sent.starts_with("{big_size} letters; move") and sent.count("move") == 10_001
    expect sent.ends_with("; leave; bye too-slow; (closed)")
  })
}

test "a text isn't cut short by a line that's too long, even if the machine sends it all first" {
  with_c_stalled(c => {
    c.report("x".repeat(5 << 20))
    expect receive("desk") == "focus a/1 paused\n"
    expect c.catch_up() == "{big_size} letters; leave; bye too-long; (closed)"
  })
}

test "nor by a shutdown, if the machine reads it in time" {
  with_c_stalled(c => {
    _ = send("desk", "down x\n")
    c.report(each("", "ping\n", "pin"))
    (_, sent) = tasks.all(
      () => send_sigterm(),
      () => {
        wait(1s)
        c.catch_up(patience: 4s)  // A shutdown waits for the rest of a line.
      },
    )

    expect sent.replace("pong; ", "")
      == "{big_size} letters; down x; up x; leave; bye shutting-down; (closed)"
  })
}

test "a shutdown doesn't wait long for a machine that isn't reading" {
  with_c_stalled(c => {
    c.report(each("", "ping\n"))
    (since, start) = (checkpoint(), Clock.monotonic())
    send_sigterm()
    expect since.exit_codes() == [0] and Clock.monotonic() - start < 4s
  })
}

table Report | line: Str {
  dark       | "screens\n"
  lit        | "screens 50x50\n"
  copy_text  | "copied \"plans\"\n"
  ping       | "ping\n"
}

type Rounds = List<(Report, Bool)> where it.size <= 5
type Ending = nonsense | half_close

// Has c make these reports, with her jumping to a or to c after each. Returns what the others are
// sent after each step, and then what c is sent after the text.
fn play_reports(size: Size, rounds: Rounds, ending: Ending?) -> (List<Text>, List<Text>) {
  var to_others = List<Text>(), to_c = List<Text>()
  with_c_stalled(size, c => {
    for (report, is_back) in rounds {
      c.report(report.line)
      to_others += [receive("desk"), receive("a")]
      to_others += [send("desk", if is_back { "jump a/1\n" } else { "jump c/1\n" }), receive("a")]
    }

    if ending is :nonsense { c.report("nonsense\nscreens 9x9\n") }
    if ending is :half_close { Net.shutdown(c.socket) }
    to_others += [receive("desk"), receive("a")]
    to_c = c.catch_up().split_text("; ").map(line => copy line)
  })

  expect to_c.remove(0) == "{size} letters"
  (to_others, to_c)
}

test "a machine's reports have the same effects, as soon, while it's being sent a text" (
  rounds: Rounds,
  ending: Ending?,
) {
  (usual, usual_to_c) = play_reports(10, rounds, ending)
  (stalled, stalled_to_c) = play_reports(big_size, rounds, ending)
  expect stalled == usual

  // Only the pongs may fall in other places.
  expect stalled_to_c.sorted_by(line => line == "pong")
    == usual_to_c.sorted_by(line => line == "pong")
}

// ## A refused layout

// She moves c to globex but leaves a stray comma, and then copies on a and jumps to c.
fn with_stray_comma(scene: fn()) {
  with_row(() => {
    reload_config([("layout.json", layout_with(c: globex + ","))])
    expect receive("desk") == "layout refused\n"
    expect send("a", "copied \"secret\"\n") == ""
    expect send("desk", "jump c/1\ndown x\n") == "focus c/1\n"
    expect receive("c") == "enter 1 960 540\ndown x\n"
    scene()
  })
}

test "a laptop that's moved to another client by an edit with a typo never gets the old one's text" {
  with_stray_comma(() => {
    reload_config([("layout.json", layout_with(c: globex))])
    expect receive("desk").lines().sorted() == ["focus a/1 paused", "layout ok"]
    expect receive("c") == "up x\nleave\nbye regrouped\n(closed)"

    close("c")
    expect dial_in("c") == "welcome c\nrelease-all\n"
    expect send("desk", "jump c/1\n") == "focus c/1\n"
    expect receive("c") == "enter 1 960 540\n"
  })
}

test "text that was copied during a refusal arrives as soon as the old layout is put back" {
  with_stray_comma(() => {
    reload_config([("layout.json", usual_layout)])
    expect receive("desk") == "layout ok\n"
    expect receive("c") == "clipboard \"secret\"\n"
  })
}

test "text that's copied during a refusal on a laptop that she has moved goes to neither client" {
  with_stray_comma(() => {
    expect send("c", "copied \"rival plans\"\n") == ""
    expect send("desk", "jump a/1\n") == "focus a/1\n"
    reload_config([("layout.json", layout_with(c: globex))])
    expect receive("desk") == "layout ok\n"
    expect send("desk", "jump b/1\n") == "focus b/1\n"
    expect receive("a") == "leave\nenter 1 960 540\nleave\n"
    expect receive("b") == "enter 1 960 540\n"
  })
}

test "each desk is told of a refusal once" {
  with_row(() => {
    spoil_layout(:missing)
    expect receive("desk") == "layout refused\n"
    spoil_layout(:cut_short)
    expect receive("desk") == ""
    expect send("intruder", "desk {token_of("desk")}\n") == "bye already-connected\n(closed)"
    expect receive("desk") == ""

    close("desk")
    wait(100ms)
    expect send("desk", "desk {token_of("desk")}\nping\n")
      == "welcome\nfocus a/1\nlayout refused\npong\n"
  })
}

test "a bad file is refused without a SIGHUP, and an empty one is passed over" {
  with_relay(() => {
    _ = send("desk", "desk {token_of("desk")}\n")
    edits = [("", ""), ("\{", "layout refused\n"), ("", ""), (usual_layout, "layout ok\n")]
    for (text, told) in edits {
      write_file("layout.json", text)
      wait(3s)
      expect send("desk", "ping\n") == "{told}pong\n"
    }

    remove_file("layout.json")
    wait(3s)
    expect receive("desk") == "layout refused\n"
  })
}

test "a desk that's behind with its reading still hears of each refusal" {
  with_relay(() => {
    // The network can't hold all the replies, so the desk's connection has to wait.
    _ = write_bytes("desk", "desk {token_of("desk")}\n" + "jump a/1\n".repeat(6_000), 0s)
    for _ in 0..2 {
      wait(100ms)
      spoil_layout(:cut_short)
      wait(100ms)
      reload_config([("layout.json", usual_layout)])
    }

    wait(100ms)
    expect receive("desk").lines().filter(line => line.starts_with("layout"))
      == ["layout refused", "layout ok", "layout refused", "layout ok"]
  })
}

// ## Noticing an edit

// Overwrites the layout in place and leaves its modification time alone, as `cp -p` may.
fn overwrite_unseen(text: Str) {
  scenarios.main_host().edit_disk(disk => { disk.files["layout.json"] = copy text.bytes })
}

// Waits this long, with everyone pinging. Returns what else the desk, a, b and c are sent.
fn idle_for(time: Duration) -> List<Text> {
  wait(time)
  ["desk", "a", "b", "c"].map(name => send(name, "ping\n").replace("pong\n", ""))
}

const swapped_layout: Text = layout_with(b: acme, c: globex)

test "a swap of groups is taken up, though the file's size and time are the same" {
  with_row(() => {
    _ = idle_for(3s)
    overwrite_unseen(swapped_layout)
    wait(4s)
    for name in ["b", "c"] { expect receive(name) == "bye regrouped\n(closed)" }

    close("c")
    _ = dial_in("c")
    _ = send("a", "copied \"secret\"\n")
    _ = send("desk", "jump c/1\n")
    expect receive("c") == "enter 1 960 540\n"
  })
}

test "a stray comma is refused, though the file's size and time are the same" {
  with_row(() => {
    _ = idle_for(3s)
    overwrite_unseen(usual_layout.trim_suffix("}") + ",")
    expect idle_for(4s) == ["layout refused\n", "", "", ""]
    overwrite_unseen(usual_layout)
    expect idle_for(4s) == ["layout ok\n", "", "", ""]
  })
}

test "a file that's still being written is passed over" {
  keeps_time = each(true, false)
  with_row(() => {
    for written in 1..12 {
      text = swapped_layout.first_bytes(written).pad_end(usual_layout.size)
      if keeps_time { overwrite_unseen(text) } else { write_file("layout.json", text) }
      expect send("desk", "ping\n") == "pong\n"
      wait(500ms)
    }
  })
}

test "an edit is taken up, though it's saved again before each check" {
  with_row(() => {
    for _ in 0..8 {
      write_file("layout.json", swapped_layout)
      wait(500ms)
    }

    expect receive("c") == "bye regrouped\n(closed)"
  })
}

// These are all the same size.
type Draft = usual | swapped | broken
type SaveMethod = keeping_time | in_place | with_sighup | after_emptying | after_removing
type Tenths = Int where 0 <= it <= 25
data Save { draft: Draft, method: SaveMethod, delay: Tenths }
type Saves = List<Save> where 1 <= it.size <= 4

fn Save.perform(self) {
  good = if @draft is :swapped { swapped_layout } else { usual_layout }
  text = good.replace(`"a": {`, `"a": {"resist": 100` + if @draft is :broken { ";" } else { "," })
  if @method is :after_emptying { write_file("layout.json", "") }
  if @method is :after_removing { remove_file("layout.json") }
  wait(100ms * @delay)
  match @method {
    :keeping_time | :after_emptying => overwrite_unseen(text)
    :in_place | :after_removing => write_file("layout.json", text)
    :with_sighup => reload_config([("layout.json", text)])
  }
}

test "however the layout is saved, the last save counts within five seconds, and only once" (
  saves: Saves,
) {
  with_relay(() => {
    Save { draft: :usual, method: :with_sighup, delay: 0 }.perform()
    for save in saves { save.perform() }
    wait(4s)
    last = saves[saves.size - 1].draft
    for name in machine_names { _ = dial_in(name) }
    _ = send("a", "copied \"secret\"\n")
    told = send("desk", "desk {token_of("desk")}\njump b/1\njump c/1\njump a/1\nmove 1059 0\n")
    expect told.contains("layout refused") == (last is :broken)
    expect receive("b").contains("secret") == (last is :swapped)
    expect receive("c").contains("secret") == (last is :usual)

    // To take the layout up again would end that push.
    expect idle_for(8s)[0] == ""
    expect send("desk", "move 1 0\n") == "focus b/1\n"
  })
}

// ## Drawn sessions

// harms.tests judges what a Relay prepares. This checks that the connections pass on just that, and
// without waiting for anything else to happen.

type Member = a | b | c

table DeskLine | text: Str {
  left         | "move -100 0"
  nudge        | "move 60 0"
  right        | "move 100 1"
  jump         | "jump c/1"
  scroll       | "scroll 1 -2"
  press        | "down left-ctrl"
  release      | "up left-ctrl"
  drag         | "down mouse-left"
  drop         | "up mouse-left"
  lock         | "lock"
  unlock       | "unlock"
}

// The ways in which a layout file can be bad.
type Flaw = missing | blank | cut_short | unknown_field | unknown_machine | repeated_screen

fn spoil_layout(flaw: Flaw) {
  text: Text = match flaw {
    :missing => {
      remove_file("layout.json")
      return reload_config([])
    }
    :blank => "\n"
    :cut_short => `{"rows": [`
    :unknown_field => usual_layout.replace("group", "grope")
    :unknown_machine => usual_layout.replace("b/1", "bb/1")
    :repeated_screen => usual_layout.replace("a/2", "a/1")
  }

  reload_config([("layout.json", text)])
}

type Action =
  | input(DeskLine)
  | new_desk
  | plug(Member, has_screen: Bool)
  | hang_up(Member)
  | copy_text(Member)
  | regroup(is_b_acmes: Bool)
  | spoil(Flaw)

type Actions = List<Action> where it.size <= 24

// A Relay of the test's own, which is told all that the running one is.
type Mirror {
  relay: Relay,
  connected: Set<Text> = Set(),
  is_b_acmes: Bool = false,
  is_file_bad: Bool = false,
}

// Does this in both relays. Returns the connection that did it, and what that has been sent since.
fn Mirror.act(edit self, action: Action, number: Int) -> (Text, Text)? {
  match action {
    :input(line) => {
      some(:input(input)) = protocol.parse_desk_line(line.text) else panic("that isn't input")
      reply = send("desk", "{line.text}\n")
      @relay.handle(input) catch refusal {
        expect reply == protocol.refusal_line(refusal)
        return none
      }

      ("desk", reply)
    }
    :new_desk => {
      close("desk")
      wait(100ms)
      @relay.release_all()
      expect send("desk", "desk {token_of("desk")}\n")
        == "welcome\n{protocol.focus_line(@relay.focus())}"
          + if @is_file_bad { "layout refused\n" } else { "" }
      none
    }
    :plug(member, has_screen) => (member.name, @plug(member.name, has_screen))
    :hang_up(member) => {
      if @connected.swap_remove(member.name) { close(member.name) }
      @relay.remove_machine(member.name)
      none
    }
    :copy_text(member) => {
      if not @connected.has(member.name) { return none }
      @relay.store_copy(member.name, "text {number}")
      (member.name, send(member.name, "copied \"text {number}\"\n"))
    }
    :regroup(is_b_acmes) => {
      text = layout_with(b: if is_b_acmes { acme } else { globex }, c: acme_mac)
      reload_config([("layout.json", text)])
      @is_file_bad = false
      @relay.set_layout(json.decode<layout.Layout>(text))
      if is_b_acmes != replace(edit @is_b_acmes, is_b_acmes) { @dismiss("b") }
      none
    }
    :spoil(flaw) => {
      spoil_layout(flaw)
      @is_file_bad = true
      @relay.refuse_layout()
      none
    }
  }
}

// Expects a machine whose group has changed to be sent away, if it's connected.
fn Mirror.dismiss(edit self, name: Str) {
  if not @connected.swap_remove(name) { return }
  var lines = protocol.delivery_lines(@relay.collect(name))
  @relay.set_screens(name, [])
  lines.add(collect_lines(edit @relay, name))
  @relay.remove_machine(name)
  expect receive(name) == "{lines}bye regrouped\n(closed)"
  close(name)
}

// Connects the machine if it isn't connected. Returns what it's sent, apart from its welcome.
fn Mirror.plug(edit self, name: Str, has_screen: Bool) -> Text {
  is_new = @connected.add(name)
  if is_new { expect @relay.add_machine(name) }
  @relay.set_screens(name, if has_screen { [Extent { width: 100, height: 100 }] } else { [] })
  sizes = if has_screen { "100x100" } else { "" }
  if not is_new { return send(name, "screens {sizes}\n") }

  reply = send(name, "machine {token_of(name)} {sizes}\n")
  reply.strip_prefix("welcome {name}\nrelease-all\n") else panic("{name} was sent {reply}")
}

// What the desk is to be told of the changes since then.
fn Mirror.desk_lines(self, earlier_focus: Focus?, was_file_bad: Bool) -> Text {
  var lines = ""
  if @is_file_bad and not was_file_bad { lines.add("layout refused\n") }
  if was_file_bad and not @is_file_bad { lines.add("layout ok\n") }
  if @relay.focus() != earlier_focus { lines.add(protocol.focus_line(@relay.focus())) }
  lines
}

fn play(actions: [Action]) {
  with_relay(mac_layout, flags: "--timeout 1h", () => {
    var mirror = Mirror { relay: Relay(json.decode<layout.Layout>(mac_layout)) }
    expect send("desk", "desk {token_of("desk")}\n") == "welcome\nfocus none\n"
    opening = Member.all.map(member => Action.plug(member, true)) + [Action.input(:left)]
    for number, action in opening + actions {
      (earlier_focus, was_file_bad) = (mirror.relay.focus(), mirror.is_file_bad)
      reply = mirror.act(action, number)
      for name in mirror.connected.keys() + ["desk"] {
        expected = if name != "desk" {
          collect_lines(edit mirror.relay, name)
        } else {
          mirror.desk_lines(earlier_focus, was_file_bad)
        }

        early = if reply is some((actor, text)) and actor == name { text } else { "" }
        sent = early + receive(name)

        // Nobody knows which groups she meant while the file is bad, whatever a Relay says.
        expect not (mirror.is_file_bad and sent.contains("clipboard"))
        expect sent == expected
      }
    }
  })
}

test "each client is sent just what the relay has for it, at once" (actions: Actions) {
  play(actions)
}

test "no machine is sent text while the layout file is bad" (flaw: Flaw, actions: Actions) {
  play([Action.copy_text(:a), :spoil(flaw)] + actions)
}

// ## Settings

test "an edit of the layout takes effect, unless it's wrong" {
  with_row(() => {
    row = `"a/1", "a/2", "b/1", "c/1"`
    write_file("layout.json", usual_layout.replace(row, `"c/1", "a/1"`))
    wait(3s)
    expect send("desk", "move -1920 0\n") == "focus c/1\n"

    since = checkpoint()
    write_file("layout.json", `{"rows": [["c/1", "bb/1"]]}`)
    wait(3s)
    expect since.was_logged("has no token")
    expect send("desk", "move 1920 0\n") == "layout refused\nfocus a/1\n"
  })
}

// Starts the relay, and expects it to refuse its settings without listening or showing `secret`.
fn expect_refusal(
  variables: [Text],
  layout_text: Str,
  flags: Str,
  complaint: Str,
  secret: Str = token_of(""),
) {
  with_relay(layout_text, variables, autostart: false, () => {
    ended = run_command(command_line(flags))
    expect ended.exit_code == 2
    expect ended.stdout == ""
    expect ended.stderr.contains(complaint)
    expect not ended.stderr.contains(secret)
  })
}

test "the relay won't start with tokens that can't be right" {
  (machine_tokens, complaint) =
    each(("a:{token_of("desk")}", "desk's token"), ("a/b:{token_of("a")}", "only have letters"))
  variables = ["DESK_TOKEN={token_of("desk")}", "MACHINE_TOKENS={machine_tokens}"]
  expect_refusal(variables, "\{}", "", complaint)
}

const token_rule = "a token has to be 16 to 512 bytes, with no white space"

// The settings of a relay whose one machine is a, with this in place of one good value.
fn environment_with(setting: Str, value: Str) -> List<Text> {
  environment(["a"]).filter(variable => not variable.starts_with(setting)) + ["{setting}={value}"]
}

test "the relay won't start with a token that's guessable or useless" {
  (setting, value, secret) = each(
    ("DESK_TOKEN", "1234", "1234"),
    ("DESK_TOKEN", "x".repeat(513), "xxxx"),
    ("MACHINE_TOKENS", "a:0123456789abcde", "0123"),
    ("MACHINE_TOKENS", `{"0123456789 abcdef":"a"}`, "0123"),
  )
  expect_refusal(environment_with(setting, value), "\{}", "", "{setting}: {token_rule}", secret)
}

test "nor with a token that's empty, or in a list that can't be read" {
  (setting, value) = each(
    ("DESK_TOKEN", ""),
    ("MACHINE_TOKENS", "a:"),
    ("MACHINE_TOKENS", token_of("a")),
    ("MACHINE_TOKENS", "\{\"{token_of("a")}\t\":\"a\"}"),
  )
  expect_refusal(environment_with(setting, value), "\{}", "", token_rule)
}

test "the longest token and the shortest can both sign in" {
  (longest, shortest) = ("x".repeat(512), "0123456789abcdef")
  with_relay("\{}", ["DESK_TOKEN={longest}", "MACHINE_TOKENS=a:{shortest}"], () => {
    expect send("desk", "desk {longest}\n") == "welcome\nfocus none\n"
    expect send("a", "machine {shortest}\n") == "welcome a\nrelease-all\n"
  })
}

type TokenPlace = desk | first_pair | last_pair | json
type TokenSize = Int where 0 <= it <= 20 or 508 <= it <= 516

table Mark  | text: Str | is_space: Bool {
  letter    | "x"       | false
  accent    | "é"       | false
  colon     | ":"       | false
  backslash | "\\"      | false
  space     | " "       | true
  tab       | "\t"      | true
  newline   | "\n"      | true
  no_break  | "\u{a0}"  | true
}

test "the relay starts just when each token keeps the rule, and each can then sign in" (
  place: TokenPlace,
  size: TokenSize,
  mark: Mark,
  at: TokenSize,
) {
  var token = "z".repeat(size)
  token.insert(min(at, size), mark.text)
  (setting, value) = match place {
    :desk => ("DESK_TOKEN", copy token)
    :first_pair => ("MACHINE_TOKENS", "a:{token},b:{token_of("b")}")
    :last_pair => ("MACHINE_TOKENS", "b:{token_of("b")},a:{token}")
    :json =>
      ("MACHINE_TOKENS", " " + json.object().put(token_of("b"), "b").put(token, "a").finish())
  }

  variables = environment_with(setting, value)
  if mark.is_space or token.size < 16 or token.size > 512 {
    return expect_refusal(variables, "\{}", "", "{setting}: {token_rule}", "zz")
  }

  with_relay("\{}", variables, () => {
    role = if place is :desk { "desk" } else { "machine" }
    expect send("client", "{role} {token}\n").starts_with("welcome")
  })
}

test "the relay won't start with a layout that can't be right" {
  (layout_text, complaint) = each(
    (`{"rows": [["a/0"]]}`, "as in acme/1"),
    (`{"row": []}`, "rows"),
    (`{"rows": [["a/1", "b/1"], ["a/1"]]}`, "twice"),
    (`{"columns": [["a/1", "b/1", "a/1"]]}`, "twice"),
    (`{"columns": [["d/1"]]}`, "has no token"),
    (`{"machines": {"a": {"group": ""}}}`, "blank"),
    (`{"machines": {"a": {"group": "a"}, "a": {"group": "b"}}}`, "appears twice"),
    (`{"machines": {"d": {}}}`, "has no token"),
    (`{"machines": {"a": {"modifiers": {"ctrl": "cmd"}}}}`, "meta"),
  )
  expect_refusal(usual_variables, layout_text, "", complaint)
}

test "the relay won't start with a guard that isn't a whole number from 0 to 1,000,000" {
  value = each("-1", "1000001", "1.5", `"5"`, "null", "true", "[5]", "99999999999999999999")
  setting = each("resist", "corner")
  text = layout_with(b: "\"{setting}\": {value}")
  expect_refusal(usual_variables, text, "", setting)
}

test "the relay won't start with no time for a client to speak" {
  expect_refusal(usual_variables, usual_layout, "--timeout 0s", "more than zero")
}

test "the relay won't start with half of what TLS needs" {
  expect_refusal(usual_variables, usual_layout, each("--cert a.pem", "--key a.pem"), "go together")
}

// ## Hanging up

test "a machine that stops reading loses the pointer, and still gets its releases" {
  with_row(() => {
    // The network holds 64 KB, which is some 6,000 of these, and the relay then holds 10,000.
    expect send("desk", "down x\n" + "scroll 0 1\n".repeat(9_000)) == ""
    expect send("desk", "scroll 0 1\n".repeat(9_000)) == "focus b/1 paused\n"
    expect receive("b") == "enter 1 960 540\n"
    expect receive("a").ends_with("scroll 0 1\nup x\nleave\nbye too-slow\n(closed)")
  })
}

test "a machine that reads nothing until the timeout is cut off, and input is paused" {
  with_row(() => {
    // This fills the network, and leaves too few waiting for the machine to count as too slow.
    expect send("desk", "down x\n" + "scroll 0 1\n".repeat(9_000)) == ""
    wait(6s)
    for name in ["desk", "b"] { expect send(name, "ping\n") == "pong\n" }
    wait(6s)
    expect send("desk", "down y\n") == "focus b/1 paused\n"
    expect receive("b") == "enter 1 960 540\n"
    expect send("new a", "machine {token_of("a")}\n") == "welcome a\nrelease-all\n"
  })
}

test "a client stays for as long as it pings" {
  with_relay(() => {
    _ = send("a", "machine {token_of("a")}\n")
    for _ in 0..3 {
      wait(9s)
      expect send("a", "ping\n") == "pong\n"
    }

    wait(10s)
    expect receive("a") == "bye silent\n(closed)"
  })
}

test "a shutdown doesn't wait for an idle client" {
  with_relay(() => {
    _ = send("a", "machine {token_of("a")}\n")
    since = checkpoint()
    send_sigterm()
    expect since.exit_codes() == [0]
    expect receive("a") == "bye shutting-down\n(closed)"
  })
}
