// Where the pointer goes, and what holds it back.
import tasks
import server/scenarios { close, reload_config, wait }
import ./cast {
  acme, dial_in, globex, guarded_layout, layout_with, machine_names, receive, send, token_of,
  with_relay, with_row,
}

with scenarios

// ## The pointer

test "the pointer crosses to a screen of another size, and the desk is told" {
  with_row(() => {
    expect send("b", "screens 3000x2000\n") == ""
    expect send("desk", "move 10 -270\nmove 955 0\n") == "focus b/1\n"
    expect receive("a") == "move 1 970 270\nleave\n"
    expect receive("b") == "enter 1 5 500\n"
    expect send("desk", "jump a/2\njump a/1\n") == "error no-such-screen\nfocus a/1\n"
  })
}

test "the pointer leaves a machine that hangs up, which can then come back" {
  with_row(() => {
    close("a")
    expect receive("b") == "enter 1 960 540\n"
    expect receive("desk") == "focus b/1 paused\n"
    expect send("desk", "down x\nmove 0 100\n") == "focus b/1\n"
    expect receive("b") == "move 1 960 640\n"
    expect dial_in("a") == "welcome a\nrelease-all\n"
  })
}

test "the desk and the next machine are told at once when a machine loses its screens" {
  with_row(() => {
    expect send("a", "screens\n") == "leave\n"
    expect receive("b") == "enter 1 960 540\n"
    expect receive("desk") == "focus b/1 paused\n"
  })
}

// ## A pause

test "a nudge doesn't end a pause, and moves that add up to 100 pixels do" {
  with_row(() => {
    close("a")
    expect receive("b") == "enter 1 960 540\n"
    expect receive("desk") == "focus b/1 paused\n"
    expect send("desk", "move 1 0\ndown s\nup s\n") == ""
    expect receive("b") == "move 1 961 540\n"
    expect send("desk", "move 98 -99\n") == ""
    expect receive("b") == "move 1 1059 441\n"
    expect send("desk", "move 1 0\ndown s\n") == "focus b/1\n"
    expect receive("b") == "move 1 1060 441\ndown s\n"
  })
}

test "moves count with their signs, and from zero when the pointer is forced on again" {
  with_row(() => {
    close("a")
    expect receive("desk") == "focus b/1 paused\n"
    expect send("desk", "move 60 0\nmove -60 0\nmove 60 0\n") == ""
    close("b")
    expect receive("desk") == "focus c/1 paused\n"
    expect send("desk", "move 60 0\n") == ""
    expect send("desk", "move 40 0\n") == "focus c/1\n"
  })
}

test "at startup, moves count once there's a pointer, even where an edge stops it" {
  with_relay(() => {
    expect send("desk", "desk {token_of("desk")}\nmove 500 0\n") == "welcome\nfocus none\n"
    expect dial_in("a", "10x10") == "welcome a\nrelease-all\nenter 1 5 5\n"
    expect receive("desk") == "focus a/1 paused\n"
    expect send("desk", "move 0 -99\n") == ""
    expect receive("a") == "move 1 5 0\n"
    expect send("desk", "move 0 -1\n") == "focus a/1\n"
    expect receive("a") == ""
  })
}

test "a pause and its moves go on across an edge, a change of screens and a new desk" {
  with_row(() => {
    for name in ["b", "c"] { _ = send(name, "screens 100x100\n") }
    close("a")
    expect receive("desk") == "focus b/1 paused\n"
    expect send("desk", "move 60 0\ndown x\n") == "focus c/1 paused\n"
    expect send("c", "screens 200x200\n") == "enter 1 10 50\nmove 1 21 101\n"
    close("desk")
    wait(100ms)
    expect send("desk", "desk {token_of("desk")}\nmove 39 0\n") == "welcome\nfocus c/1 paused\n"
    expect send("desk", "move 1 0\n") == "focus c/1\n"
  })
}

// ## Guarded borders

test "a border resists, and the push of one more pixel reaches the next screen's first" {
  with_row(guarded_layout, () => {
    expect send("desk", "move 1000 0\n") == ""
    expect receive("a") == "move 1 1919 540\n"
    expect send("desk", "move 59 0\n") == ""
    for name in machine_names { expect receive(name) == "" }
    expect send("desk", "move 1 0\n") == "focus b/1\n"
    expect receive("a") == "leave\n"
    expect receive("b") == "enter 1 0 540\n"
    expect send("desk", "move -51 0\n") == "focus a/1\n"
    expect receive("a") == "enter 1 1919 540\n"
  })
}

test "pulling away or pressing a key ends a push, and moving along the border doesn't" {
  with_row(guarded_layout, () => {
    expect send("desk", "move 1059 0\nmove -1 0\nmove 101 0\n") == ""
    expect receive("a") == "move 1 1919 540\nmove 1 1918 540\nmove 1 1919 540\n"
    expect send("desk", "down x\nup x\nmove 100 5\n") == ""
    expect receive("a") == "down x\nup x\nmove 1 1919 545\n"
    expect send("desk", "move 10 0\n") == "focus b/1\n"
    expect receive("b") == "enter 1 9 545\n"
  })
}

test "each border in a move is judged afresh" {
  with_row(guarded_layout, () => {
    expect send("desk", "move 3000 0\n") == "focus b/1\n"
    expect receive("b") == "enter 1 1919 540\n"
    expect send("desk", "move 30 0\n") == "focus c/1\n"
    expect receive("b") == "leave\n"
    expect receive("c") == "enter 1 0 540\n"
    expect send("desk", "jump a/1\nmove 3030 0\n") == "focus a/1\nfocus c/1\n"
    expect receive("c") == "leave\nenter 1 0 540\n"
    expect receive("b") == ""
  })
}

test "a drag crosses a machine's own screens, and stops at its border" {
  with_row(guarded_layout, () => {
    expect send("a", "screens 1920x1080 1920x1080\n") == ""
    expect send("desk", "down mouse-left\nmove 5000 7\n") == "focus a/2\n"
    expect receive("a") == "down mouse-left\nmove 2 1919 547\n"
    expect receive("b") == ""
    expect send("desk", "up mouse-left\nmove 100 0\n") == ""
    expect receive("a") == "up mouse-left\n"
    expect send("desk", "move 1 0\n") == "focus b/1\n"
    expect receive("b") == "enter 1 0 547\n"
  })
}

test "a border can't be crossed in a corner" {
  with_row(guarded_layout.replace("100", `100, "corner": 20`), () => {
    expect send("desk", "move 0 -521\nmove 5000 0\n") == ""
    expect receive("a") == "move 1 960 19\nmove 1 1919 19\n"
    expect send("desk", "move 5000 1\n") == ""
    expect receive("a") == "move 1 1919 20\n"
    expect send("desk", "move 101 0\n") == "focus b/1\n"
    expect receive("b") == "enter 1 0 20\n"
    expect send("desk", "jump a/1\nmove 0 520\nmove 5000 0\n") == "focus a/1\n"
    expect receive("a") == "leave\nenter 1 960 540\nmove 1 960 1060\nmove 1 1919 1060\n"
    expect send("desk", "move 0 -1\nmove 101 0\n") == "focus b/1\n"
  })
}

test "a fling at a corner stops there, wherever on the edge it begins" {
  (corner, move, sent_to_a, sent_to_b) = each(
    (20, "50 -50", "move 1 1919 0\n", ""),
    (20, "50 -11", "move 1 1919 19\n", ""),
    (20, "50 1030", "move 1 1919 1060\n", ""),
    (20, "50 -10", "leave\n", "enter 1 30 20\n"),
    (0, "50 -50", "leave\n", "enter 1 30 0\n"),
  )
  with_row(layout_with(a: "{acme}, \"corner\": {corner}"), () => {
    _ = send("desk", "move 940 -510\n")
    expect receive("a") == "move 1 1900 30\n"
    _ = send("desk", "move {move}\n")
    expect receive("a") == sent_to_a
    expect receive("b") == sent_to_b
  })
}

test "a corner of a screen that a move only passes over is judged with the move's DY unscaled" {
  (dy, sent_to_b, sent_to_c) =
    each((-1062, "enter 1 1919 19\n", ""), (-1061, "", "enter 1 120 0\n"))
  with_row(layout_with(b: globex + `, "corner": 20`), () => {
    _ = send("b", "screens 1920x2160\n")
    _ = send("desk", "move 3000 {dy}\n")
    expect receive("b") == sent_to_b
    expect receive("c") == sent_to_c
  })
}

test "there's a push on each axis, and a layout that's refused ends neither" {
  bent = guarded_layout.replace(`"b/1", "c/1"]]`, `"b/1"]], "columns": [["a/1", "c/1"]]`)
  with_row(bent, () => {
    expect send("c", "screens 3840x2160\n") == ""
    expect send("desk", "move 1019 599\n") == ""
    expect receive("a") == "move 1 1919 1079\n"
    reload_config([("layout.json", bent.replace("100", "-1"))])
    expect receive("desk") == "layout refused\n"
    expect send("desk", "move 0 40\n") == ""
    for name in machine_names { expect receive(name) == "" }
    expect send("desk", "move 0 1\n") == "focus c/1\n"
    expect receive("c") == "enter 1 3839 0\n"
  })
}

test "a border resists during a pause, and what it takes still counts toward the 100 pixels" {
  with_relay(guarded_layout, () => {
    for name in machine_names { _ = dial_in(name, "10x10") }
    expect send("desk", "desk {token_of("desk")}\nmove 99 0\n") == "welcome\nfocus a/1 paused\n"
    expect send("desk", "move 1 0\n") == "focus a/1\n"
    expect receive("a") == "move 1 9 5\n"
  })
}

// ## The lock

test "the lock holds the pointer, goes along with a jump and outlasts the desk's connection" {
  with_row(guarded_layout, () => {
    expect send("desk", "lock\n") == "focus a/1 locked\n"
    expect send("desk", "lock\n") == ""
    expect send("desk", "move 5000 0\n") == ""
    expect receive("a") == "move 1 1919 540\n"
    expect send("desk", "jump b/1\n") == "focus b/1 locked\n"
    close("desk")
    wait(100ms)
    expect send("desk", "desk {token_of("desk")}\n") == "welcome\nfocus b/1 locked\n"
    expect send("desk", "unlock\n") == "focus b/1\n"
    expect send("desk", "move 1010 0\n") == "focus c/1\n"
  })
}

test "the lock ends when its machine goes, and a pause allows neither a lock nor a drag" {
  with_row(guarded_layout, () => {
    expect send("desk", "lock\n") == "focus a/1 locked\n"
    close("a")
    expect receive("desk") == "focus b/1 paused\n"
    expect send("desk", "lock\n") == "error paused\n"
    expect send("desk", "down mouse-left\nmove 1010 0\n") == "focus c/1\n"
    expect receive("b") == "enter 1 960 540\nleave\n"
    expect receive("c") == "enter 1 0 540\n"
  })
}

test "the lock outlasts a layout edit, and its screen if the machine has another" {
  with_row(guarded_layout, () => {
    _ = send("a", "screens 10x10 10x10\n")
    expect send("desk", "jump a/2\nlock\n") == "focus a/2\nfocus a/2 locked\n"
    reload_config([("layout.json", guarded_layout.replace("100", "0"))])
    _ = send("a", "screens 10x10\n")
    expect send("desk", "move 1000 0\n") == "focus a/1 locked\n"
  })
}

test "the desk hears of each change of the lock, however fast they come" {
  with_row(() => {
    expect send("desk", "unlock\nlock\nunlock\nlock\nping\n")
      == "focus a/1 locked\nfocus a/1\nfocus a/1 locked\npong\n"
    expect receive("a") == ""
  })
}

test "with no pointer, lock is refused and unlock isn't" {
  with_relay(() => {
    expect send("desk", "desk {token_of("desk")}\nlock\nunlock\nping\n")
      == "welcome\nfocus none\nerror paused\npong\n"
  })
}

test "a lock that's sent as its machine hangs up doesn't land on the next one" {
  with_row(() => {
    simulate(only: [], () => tasks.all(() => { _ = send("desk", "lock\n") }, () => close("a")))
    _ = receive("desk")
    expect send("desk", "move 1000 0\n") == "focus c/1\n"
  })
}
