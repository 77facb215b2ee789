// Where keys are pressed, and that they're released.
import tasks
import server/scenarios { checkpoint, close, reload_config, send_sigterm, wait }
import ./cast {
  acme_mac, dial_in, globex, layout_with, mac_layout, machine_names, receive, send, token_of,
  with_row,
}

with scenarios

// ## Keys

test "keys are released however the desk goes" {
  ending = each("closes", "sends nonsense", "sends too much", "falls silent")
  with_row(() => {
    expect send("desk", "down x\ndown y\n") == ""
    expect receive("a") == "down x\ndown y\n"
    match ending {
      "closes" => close("desk")
      "sends nonsense" => expect send("desk", "down X!\n") == "bye bad-line\n(closed)"
      "sends too much" =>
        expect send("desk", "ping".pad_end(1025) + "\n") == "bye too-long\n(closed)"
      else => {
        wait(5s)
        expect send("a", "ping\n") == "pong\n"
        wait(5s)
      }
    }

    expect receive("a") == "up y\nup x\n"

    // The next desk starts with no keys down.
    _ = send("next desk", "desk {token_of("desk")}\ndown x\n")
    expect receive("a") == "down x\n"
  })
}

test "a machine that is sent away for a bad line gets its releases first" {
  (line, reason) = each(("nonsense\n", "bad-line"), ("x".repeat((4 << 20) + 2), "too-long"))
  with_row(() => {
    _ = send("desk", "down x\n")
    expect send("a", line) == "down x\nup x\nleave\nbye {reason}\n(closed)"
  })
}

test "a machine that falls silent gets its releases first, even in the middle of a line" {
  with_row(() => {
    _ = send("a", each("", "pin"))
    wait(5s)
    _ = send("desk", "down x\n")
    wait(6s)
    expect receive("a") == "down x\nup x\nleave\nbye silent\n(closed)"
  })
}

test "a password that's being typed as its machine hangs up doesn't reach the next one" {
  with_row(() => {
    keys = ["s", "e", "c", "r", "e", "t"]
    simulate(
      only: [],
      () => tasks.all(
        () => {
          for key in keys { _ = send("desk", "down {key}\nup {key}\n") }
        },
        () => close("a"),
      ),
    )

    // Nor does it help to edit the layout, to lose another machine or to bring in a new desk.
    reload_config([("layout.json", mac_layout)])
    close("c")
    close("desk")
    expect receive("b") == "enter 1 960 540\n"
    expect send("desk", "desk {token_of("desk")}\ndown x\n") == "welcome\nfocus b/1 paused\n"
    expect receive("b") == ""
  })
}

test "a password that's being typed as the relay restarts doesn't reach the first machine back" {
  with_row(() => {
    _ = send("desk", "down s\nup s\n")
    expect receive("a") == "down s\nup s\n"
    if each(true, false) { send_sigterm() } else { scenarios.kill() }
    for name in machine_names + ["desk"] { close(name) }
    scenarios.start([])

    expect dial_in("b") == "welcome b\nrelease-all\nenter 1 960 540\n"
    _ = dial_in("a")
    _ = send("desk", "desk {token_of("desk")}\ndown e\nup e\n")
    expect receive("b") == ""
  })
}

test "what she types isn't logged, even in a bad line" {
  with_row(() => {
    since = checkpoint()
    expect send("desk", "down hunter2\nup hunter2\ndown hunter2!\n") == "bye bad-line\n(closed)"
    expect receive("a") == "down hunter2\nup hunter2\n"
    expect since.places_reached("hunter2").is_empty()
  })
}

test "a shutdown releases the keys" {
  with_row(() => {
    _ = send("desk", "down x\n" + each("", "down"))
    expect send("a", each("", "pin")) == "down x\n"
    simulate(only: [], () => send_sigterm())
    expect receive("a") == "up x\nleave\nbye shutting-down\n(closed)"
  })
}

// ## Modifiers that follow the pointer

test "she copies, keeps her finger on Ctrl, and pastes on the Mac" {
  with_row(mac_layout, () => {
    expect send("desk", "down left-ctrl\ndown c\nup c\n") == ""
    expect send("a", "copied \"hi\"\n") == "down left-ctrl\ndown c\nup c\n"
    expect send("desk", "move 3000 0\n") == "focus c/1\n"
    expect receive("a") == "up left-ctrl\nleave\n"
    expect receive("b") == ""
    expect receive("c") == "clipboard \"hi\"\nenter 1 120 540\ndown left-meta\n"
    expect send("desk", "down v\nup v\nup left-ctrl\n") == ""
    expect receive("c") == "down v\nup v\nup left-meta\n"
  })
}

test "modifiers follow in the order that she pressed them, and then follow again" {
  with_row(mac_layout, () => {
    _ = send("desk", "down right-alt\ndown left-shift\ndown x\ndown left-ctrl\n")
    _ = send("desk", "up right-alt\ndown left-shift\njump b/1\n")
    expect receive("a").ends_with("leave\n")
    expect receive("b") == "enter 1 960 540\ndown left-shift\ndown left-ctrl\n"
    expect send("desk", "up x\ndown y\njump a/1\n") == "focus a/1\n"
    expect receive("b") == "down y\nup y\nup left-ctrl\nup left-shift\nleave\n"
    expect receive("a") == "enter 1 960 540\ndown left-shift\ndown left-ctrl\n"
  })
}

test "two modifiers that follow as one key press it once, and hold it until both are up" {
  with_row(layout_with(b: globex + `, "modifiers": {"meta": "ctrl"}`), () => {
    _ = send("desk", "down left-ctrl\ndown left-meta\ndown right-ctrl\nmove 1000 0\n")
    expect receive("b") == "enter 1 40 540\ndown left-ctrl\ndown right-ctrl\n"
    expect send("desk", "up left-ctrl\n") == ""
    expect receive("b") == ""
    expect send("desk", "up left-meta\n") == ""
    expect receive("b") == "up left-ctrl\n"
  })
}

test "a button and an arrow key stay behind" {
  with_row(mac_layout, () => {
    _ = send("desk", "down left-shift\ndown mouse-left\ndown left-arrow\njump b/1\n")
    expect receive("b") == "enter 1 960 540\ndown left-shift\n"
    expect send("desk", "move 1000 0\n") == "focus c/1\n"
    expect receive("b") == "up left-shift\nleave\n"
    expect receive("c") == "enter 1 40 540\ndown left-shift\n"
  })
}

test "going between one machine's own screens presses nothing" {
  with_row(mac_layout, () => {
    _ = send("a", "screens 1920x1080 1920x1080\n")
    _ = send("desk", "down left-shift\nmove 1000 0\njump a/1\n")
    expect receive("a") == "down left-shift\nmove 2 40 540\nmove 1 960 540\n"
  })
}

test "a modifier that follows the pointer doesn't end a push" {
  with_row(layout_with(b: globex + `, "resist": 50`, c: acme_mac), () => {
    expect send("desk", "down right-meta\nmove 2900 0\n") == "focus b/1\n"
    expect receive("b") == "enter 1 1919 540\ndown right-meta\n"
    expect send("desk", "move 30 0\n") == "focus c/1\n"
    expect receive("b") == "up right-meta\nleave\n"
    expect receive("c") == "enter 1 0 540\ndown right-ctrl\n"
  })
}

test "a modifier that's pressed as its machine hangs up only reaches a machine that she chooses" {
  with_row(mac_layout, () => {
    simulate(only: [], () => {
      _ = tasks.all(() => send("desk", "down left-ctrl\n"), () => close("a"))
    })

    expect receive("b") == "enter 1 960 540\n"
    _ = send("desk", "jump c/1\n")
    expect receive("c") == "enter 1 960 540\ndown left-meta\n"
  })
}
