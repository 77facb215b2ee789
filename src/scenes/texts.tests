// Which machines are sent a copied text, and when.
import json
import tasks
import server/scenarios { checkpoint, close, reload_config, send_sigterm }
import ./cast {
  acme, big_size, huge_size, copy_letters, dial_in, globex, layout_with, mac_layout, receive,
  receive_briefly, send, usual_layout, with_row,
}

with scenarios

// ## Copied text

test "text is pasted on the same client's Mac, and goes nowhere else" {
  with_row(mac_layout, () => {
    since = checkpoint()
    quoted = `"merger\nplans: \"é\""`
    expect send("a", "copied {quoted}\n") == ""
    expect send("desk", "move 1920 0\n") == "focus b/1\n"
    expect send("desk", "move 1920 0\ndown left-ctrl\ndown v\n") == "focus c/1\n"
    expect receive("b") == "enter 1 960 540\nleave\n"
    expect receive("c") == "clipboard {quoted}\nenter 1 960 540\ndown left-meta\ndown v\n"
    expect since.places_reached("merger").is_empty()
  })
}

test "the machine under the pointer gets a text as soon as it's copied" {
  with_row(() => {
    _ = send("desk", "jump c/1\n")
    expect receive("c") == "enter 1 960 540\n"
    _ = send("a", "copied \"plans\"\n")
    expect receive("c") == "clipboard \"plans\"\n"
  })
}

test "a machine that changes group gets its releases, is sent away, and comes back in that group" {
  with_row(() => {
    _ = send("a", "copied \"plans\"\n")
    _ = send("desk", "jump b/1\ndown x\n")
    expect receive("b") == "enter 1 960 540\ndown x\n"
    reload_config([("layout.json", layout_with(b: acme))])
    expect receive("b") == "clipboard \"plans\"\nup x\nleave\nbye regrouped\n(closed)"
    expect receive("desk") == "focus a/1 paused\n"

    close("b")
    expect dial_in("b") == "welcome b\nrelease-all\n"
    _ = send("b", "copied \"more plans\"\n")
    expect receive("a") == "leave\nenter 1 960 540\nclipboard \"more plans\"\n"
  })
}

test "text that's on its way as its machine changes group doesn't reach the new group" {
  with_row(() => {
    _ = send("a", `copied "acme's pl`)
    reload_config([("layout.json", layout_with(a: globex))])
    _ = send("a", "ans\"\n")
    _ = send("desk", "jump b/1\n")
    expect receive("b") == "enter 1 960 540\n"
  })
}

test "a machine can send a long text while it's being sent one" {
  with_row(() => {
    quoted = json.quote("x".repeat(500_000))
    _ = send("desk", "jump c/1\n")
    expect receive("c") == "enter 1 960 540\n"
    _ = send("a", "copied {quoted}\n")
    expect send("c", "copied {quoted}\nping\n") == "clipboard {quoted}\npong\n"
  })
}

test "two clients copy while the pointer crosses, and neither gets the other's text" {
  with_row(() => {
    lines = [
      ("a", "copied \"ours\"\n"),
      ("b", "copied \"theirs\"\n"),
      ("desk", "jump b/1\ndown x\njump c/1\n"),
    ]
    replies = simulate(only: [], () => tasks.map(lines, ((name, text)) => send(name, text)))
    expect replies[0] + receive("a") == "leave\n"
    expect replies[1] + receive("b") == "enter 1 960 540\ndown x\nup x\nleave\n"
    expect receive("c").lines().sorted() == [`clipboard "ours"`, "enter 1 960 540"]
  })
}

// ## Long texts

test "a long text waits for a key or a button to come up, and goes before the next press" {
  (key, size) = (each("backspace", "mouse-left"), each(big_size, 10_001))
  with_row(() => {
    _ = send("desk", "jump c/1\ndown left-shift\ndown {key}\n")
    _ = copy_letters("a", size)
    expect receive_briefly("c") == "enter 1 960 540; down left-shift; down {key}"
    _ = send("desk", "up {key}\ndown v\n")
    expect receive_briefly("c") == "up {key}; {size} letters; down v"
  })
}

test "a shorter text doesn't wait for a key, and none waits for a modifier" {
  (key, size) = each(("backspace", 10_000), ("left-alt", big_size))
  with_row(() => {
    _ = send("desk", "jump c/1\ndown left-shift\ndown {key}\n")
    _ = copy_letters("a", size)
    _ = send("desk", "up {key}\ndown v\n")
    expect receive_briefly("c")
      == "enter 1 960 540; down left-shift; down {key}; {size} letters; up {key}; down v"
  })
}

test "a text is long by the bytes of its own UTF-8, and not by its characters or its line" {
  (letter, count, is_long) = each(("é", 5_000, false), ("\n", 10_000, false), ("é", 5_001, true))
  quoted = json.quote(letter.repeat(count))
  with_row(() => {
    _ = send("desk", "jump c/1\ndown x\n")
    expect receive("c") == "enter 1 960 540\ndown x\n"
    _ = send("a", "copied {quoted}\n")
    _ = send("desk", "up x\n")
    expect receive("c")
      == if is_long { "up x\nclipboard {quoted}\n" } else { "clipboard {quoted}\nup x\n" }
  })
}

test "a long text waits for a key that's pressed meanwhile, until the desk's hanging up lifts it" {
  with_row(() => {
    _ = send("desk", "jump c/1\ndown x\n")
    expect receive("c") == "enter 1 960 540\ndown x\n"
    _ = copy_letters("a", huge_size)
    _ = send("desk", "down y\nup x\n")
    expect receive("c") == "down y\nup x\n"
    close("desk")
    expect receive_briefly("c") == "up y; {huge_size} letters"
  })
}

test "a text that's waiting for a key obeys a refusal" {
  with_row(() => {
    _ = send("desk", "jump c/1\ndown backspace\n")
    _ = copy_letters("a")
    reload_config([("layout.json", layout_with(c: globex + ","))])
    _ = send("desk", "up backspace\n")
    expect receive_briefly("c") == "enter 1 960 540; down backspace; up backspace"
    reload_config([("layout.json", usual_layout)])
    expect receive_briefly("c") == "{big_size} letters"
  })
}

test "a text that's waiting for a key obeys a change of group" {
  with_row(() => {
    _ = send("desk", "jump c/1\ndown backspace\n")
    _ = copy_letters("a")
    reload_config([("layout.json", layout_with(c: globex))])
    expect receive_briefly("c")
      == "enter 1 960 540; down backspace; up backspace; leave; bye regrouped; (closed)"
  })
}

test "a machine that is sent away gets all its releases, though a text was waiting for one" {
  with_row(() => {
    _ = send("desk", "jump c/1\ndown left-shift\ndown x\n")
    _ = copy_letters("a")
    expect receive_briefly("c") == "enter 1 960 540; down left-shift; down x"
    send_sigterm()
    expect receive_briefly("c") == "up x; up left-shift; leave; bye shutting-down; (closed)"
  })
}

test "if the pointer leaves first, a long text waits until just before the next enter" {
  with_row(() => {
    _ = send("desk", "jump c/1\ndown x\n")
    _ = copy_letters("a")
    _ = send("desk", "jump a/1\n")
    expect receive_briefly("c") == "enter 1 960 540; down x; up x; leave"
    _ = send("desk", "jump c/1\n")
    expect receive_briefly("c") == "{big_size} letters; enter 1 960 540"
  })
}

test "a paste that's waiting behind a long text isn't overtaken by a later copy" {
  is_back_first = each(false, true)
  with_row(() => {
    _ = copy_letters("a")
    _ = send("desk", "jump c/1\n")
    _ = send("desk", "down left-ctrl\ndown v\nup v\nup left-ctrl\njump a/1\n")
    _ = send("a", "copied \"second\"\n")
    early = if is_back_first { "" } else { receive_briefly("c") + "; " }
    _ = send("desk", "jump c/1\n")
    expect early + receive_briefly("c")
      == "{big_size} letters; enter 1 960 540; down left-ctrl; down v; up v; up left-ctrl; leave; "
        + `clipboard "second"; enter 1 960 540`
  })
}
