// What happens when the layout file is edited, well or badly.
import io
import server/scenarios {
  checkpoint, close, reload_config, remove_file, wait, write_bytes, write_file,
}
import ./cast {
  acme, dial_in, globex, guarded_layout, layout_with, machine_names, receive, send, spoil_layout,
  token_of, usual_layout, with_relay, with_row,
}

with scenarios

// ## A refused layout

// She moves c to globex but leaves a stray comma, and then copies on a and jumps to c.
fn with_stray_comma(scene: fn()) {
  with_row(() => {
    reload_config([("layout.json", layout_with(c: globex + ","))])
    expect receive("desk") == "layout refused\n"
    expect send("a", "copied \"secret\"\n") == ""
    expect send("desk", "jump c/1\ndown x\n") == "focus c/1\n"
    expect receive("c") == "enter 1 960 540\ndown x\n"
    scene()
  })
}

test "a laptop that's moved to another client by an edit with a typo never gets the old one's text" {
  with_stray_comma(() => {
    reload_config([("layout.json", layout_with(c: globex))])
    expect receive("desk").lines().sorted() == ["focus a/1 paused", "layout ok"]
    expect receive("c") == "up x\nleave\nbye regrouped\n(closed)"

    close("c")
    expect dial_in("c") == "welcome c\nrelease-all\n"
    expect send("desk", "jump c/1\n") == "focus c/1\n"
    expect receive("c") == "enter 1 960 540\n"
  })
}

test "text that was copied during a refusal arrives as soon as the old layout is put back" {
  with_stray_comma(() => {
    reload_config([("layout.json", usual_layout)])
    expect receive("desk") == "layout ok\n"
    expect receive("c") == "clipboard \"secret\"\n"
  })
}

test "text that's copied during a refusal on a laptop that she has moved goes to neither client" {
  with_stray_comma(() => {
    expect send("c", "copied \"rival plans\"\n") == ""
    expect send("desk", "jump a/1\n") == "focus a/1\n"
    reload_config([("layout.json", layout_with(c: globex))])
    expect receive("desk") == "layout ok\n"
    expect send("desk", "jump b/1\n") == "focus b/1\n"
    expect receive("a") == "leave\nenter 1 960 540\nleave\n"
    expect receive("b") == "enter 1 960 540\n"
  })
}

test "each desk is told of a refusal once" {
  with_row(() => {
    spoil_layout(:missing)
    expect receive("desk") == "layout refused\n"
    spoil_layout(:cut_short)
    expect receive("desk") == ""
    expect send("intruder", "desk {token_of("desk")}\n") == "bye already-connected\n(closed)"
    expect receive("desk") == ""

    close("desk")
    wait(100ms)
    expect send("desk", "desk {token_of("desk")}\nping\n")
      == "welcome\nfocus a/1\nlayout refused\npong\n"
  })
}

test "a bad file is refused without a SIGHUP, and an empty one is passed over" {
  with_relay(() => {
    _ = send("desk", "desk {token_of("desk")}\n")
    edits = [("", ""), ("\{", "layout refused\n"), ("", ""), (usual_layout, "layout ok\n")]
    for (text, told) in edits {
      write_file("layout.json", text)
      wait(3s)
      expect send("desk", "ping\n") == "{told}pong\n"
    }

    remove_file("layout.json")
    wait(3s)
    expect receive("desk") == "layout refused\n"
  })
}

test "a desk that's behind with its reading still hears of each refusal" {
  with_relay(() => {
    // The network can't hold all the replies, so the desk's connection has to wait.
    _ = write_bytes("desk", "desk {token_of("desk")}\n" + "jump a/1\n".repeat(6_000), 0s)
    for _ in 0..2 {
      wait(100ms)
      spoil_layout(:cut_short)
      wait(100ms)
      reload_config([("layout.json", usual_layout)])
    }

    wait(100ms)
    expect receive("desk").lines().filter(line => line.starts_with("layout"))
      == ["layout refused", "layout ok", "layout refused", "layout ok"]
  })
}

// ## Noticing an edit

// Overwrites the layout in place and leaves its modification time alone, as `cp -p` may.
fn overwrite_unseen(text: Str) {
  scenarios.main_host().edit_disk(disk => { disk.files["layout.json"] = copy text.bytes })
}

// Waits this long, with everyone pinging. Returns what else the desk, a, b and c are sent.
fn idle_for(time: Duration) -> List<Text> {
  wait(time)
  ["desk", "a", "b", "c"].map(name => send(name, "ping\n").replace("pong\n", ""))
}

const swapped_layout: Text = layout_with(b: acme, c: globex)

test "an edit of the layout takes effect, unless it's wrong" {
  with_row(() => {
    row = `"a/1", "a/2", "b/1", "c/1"`
    write_file("layout.json", usual_layout.replace(row, `"c/1", "a/1"`))
    wait(3s)
    expect send("desk", "move -1920 0\n") == "focus c/1\n"

    since = checkpoint()
    write_file("layout.json", `{"rows": [["c/1", "bb/1"]]}`)
    wait(3s)
    expect since.was_logged("has no token")
    expect send("desk", "move 1920 0\n") == "layout refused\nfocus a/1\n"
  })
}

test "a swap of groups is taken up, though the file's size and time are the same" {
  with_row(() => {
    _ = idle_for(3s)
    overwrite_unseen(swapped_layout)
    wait(4s)
    for name in ["b", "c"] { expect receive(name) == "bye regrouped\n(closed)" }

    close("c")
    _ = dial_in("c")
    _ = send("a", "copied \"secret\"\n")
    _ = send("desk", "jump c/1\n")
    expect receive("c") == "enter 1 960 540\n"
  })
}

test "a stray comma is refused, though the file's size and time are the same" {
  with_row(() => {
    _ = idle_for(3s)
    overwrite_unseen(usual_layout.trim_suffix("}") + ",")
    expect idle_for(4s) == ["layout refused\n", "", "", ""]
    overwrite_unseen(usual_layout)
    expect idle_for(4s) == ["layout ok\n", "", "", ""]
  })
}

fn rename_over_layout(text: Str) {
  scenarios.main_host().run_function(() => {
    io.save("layout.new", text)
    io.rename("layout.new", "layout.json")
  })
}

test "a layout that's renamed over the file is refused or taken up once, and logged once" {
  with_row(() => {
    edits = [
      (layout_with(c: acme + ","), "layout refused\n", "reload: failed"),
      (copy usual_layout, "layout ok\n", "reload: done"),
    ]
    since = checkpoint()
    for earlier, (text, told, logged) in edits {
      rename_over_layout(text)
      expect idle_for(8s) == [copy told, "", "", ""]
      lines = since.log_lines().filter(line => line.contains("reload:"))
      expect lines.size == earlier + 1 and lines[earlier].contains(logged)
    }
  })
}

test "a file that's still being written is passed over" {
  keeps_time = each(true, false)
  with_row(() => {
    for written in 1..12 {
      text = swapped_layout.first_bytes(written).pad_end(usual_layout.size)
      if keeps_time { overwrite_unseen(text) } else { write_file("layout.json", text) }
      expect send("desk", "ping\n") == "pong\n"
      wait(500ms)
    }
  })
}

test "an edit is taken up, though it's saved again before each check" {
  with_row(() => {
    for _ in 0..8 {
      write_file("layout.json", swapped_layout)
      wait(500ms)
    }

    expect receive("c") == "bye regrouped\n(closed)"
  })
}

test "a layout that's taken up ends a push, even if it's the same as the last" {
  with_row(guarded_layout, () => {
    expect send("desk", "move 1059 0\n") == ""
    if each(true, false) {
      reload_config([])
    } else {
      wait(3s)
      write_file("layout.json", guarded_layout + "\n")
      wait(3s)
    }

    expect send("desk", "move 100 0\n") == ""
    expect send("desk", "move 1 0\n") == "focus b/1\n"
  })
}

test "a push outlasts the checks of a layout file that nobody has touched since" {
  with_relay(guarded_layout, () => {
    match each("nothing", "SIGHUP", "an edit and SIGHUP") {
      "nothing" => {}
      "SIGHUP" => reload_config([])
      else => reload_config([("layout.json", guarded_layout + "\n")])
    }

    for name in ["a", "b"] { _ = dial_in(name) }
    _ = send("desk", "desk {token_of("desk")}\njump a/1\nmove 1059 0\n")
    wait(5s)
    expect send("desk", "move 1 0\n") == "focus b/1\n"
  })
}

test "an edit that's made just as the relay starts is taken up" {
  with_relay(guarded_layout.replace("100", "0"), () => {
    write_file("layout.json", guarded_layout)
    for name in ["a", "b"] { _ = dial_in(name) }
    wait(3s)
    expect send("desk", "desk {token_of("desk")}\nmove 1059 0\n").ends_with("focus a/1\n")
  })
}

// These are all the same size.
type Draft = usual | swapped | broken
type SaveMethod = keeping_time | in_place | with_sighup | after_emptying | after_removing
type Tenths = Int where 0 <= it <= 25
data Save { draft: Draft, method: SaveMethod, delay: Tenths }
type Saves = List<Save> where 1 <= it.size <= 4

fn Save.perform(self) {
  good = if @draft is :swapped { swapped_layout } else { usual_layout }
  text = good.replace(`"a": {`, `"a": {"resist": 100` + if @draft is :broken { ";" } else { "," })
  if @method is :after_emptying { write_file("layout.json", "") }
  if @method is :after_removing { remove_file("layout.json") }
  wait(100ms * @delay)
  match @method {
    :keeping_time | :after_emptying => overwrite_unseen(text)
    :in_place | :after_removing => write_file("layout.json", text)
    :with_sighup => reload_config([("layout.json", text)])
  }
}

test "however the layout is saved, the last save counts within five seconds, and only once" (
  saves: Saves,
) {
  with_relay(() => {
    Save { draft: :usual, method: :with_sighup, delay: 0 }.perform()
    for save in saves { save.perform() }
    wait(4s)
    last = saves[saves.size - 1].draft
    for name in machine_names { _ = dial_in(name) }
    _ = send("a", "copied \"secret\"\n")
    told = send("desk", "desk {token_of("desk")}\njump b/1\njump c/1\njump a/1\nmove 1059 0\n")
    expect told.contains("layout refused") == (last is :broken)
    expect receive("b").contains("secret") == (last is :swapped)
    expect receive("c").contains("secret") == (last is :usual)

    // To take the layout up again would end that push.
    expect idle_for(8s)[0] == ""
    expect send("desk", "move 1 0\n") == "focus b/1\n"
  })
}
