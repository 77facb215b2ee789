import json
import ./helpers { collect_lines }
import ./protocol

const small = Extent { width: 100, height: 50 }
const large = Extent { width: 400, height: 200 }

const usual_layout = """
  \{
    "rows": [["a/1", "a/2", "b/1", "c/1"]],
    "columns": [["d/1", "b/1"]],
    "machines": \{
      "a": \{"group": "acme"},
      "b": \{"group": "globex", "modifiers": \{"ctrl": "meta", "meta": "ctrl"}},
      "c": \{"group": "acme", "modifiers": \{"ctrl": "meta"}}
    }
  }
  """

fn Relay.connect(edit self, name: Str, take extents: List<Extent>) {
  expect @add_machine(name)
  @set_screens(name, extents)
}

// Returns the lines that the machine is sent, with "; " between them.
fn Relay.sent_to(edit self, name: Str) -> Text { collect_lines(edit self, name).lines().join("; ") }

// Returns a relay with a, b and c connected, and the pointer in the middle of a's only screen,
// where she has put it.
fn usual_relay() -> Relay {
  var relay = Relay(json.decode<Layout>(usual_layout))
  relay.connect("a", [small])
  relay.connect("b", [large])
  relay.connect("c", [small])
  relay.handle(:jump(screen_id("a", 1)))
  expect relay.sent_to("a") == "enter 1 50 25"
  relay
}

fn screen_id(machine: Str, number: Int) -> ScreenId { ScreenId { machine, number } }

// ## The pointer

test "the pointer crosses to the next connected screen in its row" {
  var relay = usual_relay()
  relay.handle(:move(49, 0))
  relay.handle(:move(1, 0))
  expect relay.sent_to("a") == "move 1 99 25; leave"
  expect relay.sent_to("b") == "enter 1 0 102"

  relay.set_screens("a", [small, large])
  relay.handle(:move(-1, 0))
  relay.handle(:move(-400, 0))
  expect relay.sent_to("a") == "enter 2 399 102; move 1 99 25"
}

test "a machine that the pointer flies over hears nothing" {
  var relay = usual_relay()
  relay.handle(:move(455, 0))
  expect relay.sent_to("b") == ""
  expect relay.sent_to("c") == "enter 1 5 25"
}

test "a diagonal move goes along the row, and then the column" {
  var relay = usual_relay()
  relay.connect("d", [small])
  relay.handle(:move(250, -103))
  expect relay.sent_to("d") == "enter 1 50 49"
}

test "an edge with nothing beyond it stops the pointer" {
  var relay = usual_relay()
  relay.handle(:move(-1000, 1000))
  relay.handle(:move(-1, 1))
  expect relay.sent_to("a") == "move 1 0 49"
}

test "only a jump reaches a screen that the layout leaves out" {
  var relay = usual_relay()
  relay.connect("stranger", [small])
  expect relay.handle(:jump(screen_id("stranger", 2))) fails :no_such_screen
  relay.handle(:jump(screen_id("stranger", 1)))
  relay.handle(:move(1000, 0))
  expect relay.sent_to("stranger") == "enter 1 50 25; move 1 99 25"
}

test "the pointer stays as near as it can when the screens change" {
  var relay = usual_relay()
  relay.set_screens("b", [large, large])
  relay.handle(:jump(screen_id("b", 2)))
  relay.handle(:move(199, -100))
  relay.set_screens("b", [large, small])
  relay.set_screens("b", [large])
  relay.set_screens("b", [])
  expect relay.sent_to("b") == "enter 2 200 100; move 2 399 0; move 2 99 0; move 1 200 100; leave"
  expect relay.sent_to("a") == "leave; enter 1 50 25"
}

test "the pointer is nowhere only while there are no screens" {
  var relay = usual_relay()
  relay.connect("stranger", [small])
  for name in ["a", "b", "c"] { relay.remove_machine(name) }
  expect relay.sent_to("stranger") == "enter 1 50 25"

  relay.remove_machine("stranger")
  relay.handle(:move(1, 1))
  expect relay.pointer is none

  relay.connect("b", [large])
  expect relay.sent_to("b") == "enter 1 200 100"
}

// ## Keys

// Handles lines from the desk, with "; " between them.
fn Relay.perform(edit self, lines: Str) {
  for line in lines.split(';') {
    some(:input(input)) = protocol.parse_desk_line(line) else panic("{line} isn't input")
    @handle(input)
  }
}

test "keys, buttons and the wheel go to the machine under the pointer" {
  var relay = usual_relay()
  relay.perform("down q; scroll 0 -3; down mouse-left; up q; up mouse-left")
  expect relay.sent_to("a") == "down q; scroll 0 -3; down mouse-left; up q; up mouse-left"
  expect relay.sent_to("b") == ""
}

test "keys are released, last first, before the pointer leaves" {
  var relay = usual_relay()
  relay.perform("down x; down y; down z; down q; up x; move 50 0; up y; up z; up q")
  expect relay.sent_to("a") == "down x; down y; down z; down q; up x; up q; up z; up y; leave"
  expect relay.sent_to("b") == "enter 1 0 102"
}

test "a held key isn't pressed again, on any machine" {
  var relay = usual_relay()
  relay.perform("down x; down x; move 50 0; down x; move -1 0; down x; up x; up x")
  expect relay.sent_to("a") == "down x; up x; leave; enter 1 99 25"
  expect relay.sent_to("b") == "enter 1 0 102; leave"
}

test "a drag goes on across one machine's screens" {
  var relay = usual_relay()
  relay.set_screens("a", [small, small])
  relay.perform("down mouse-left; move 60 0; up mouse-left")
  expect relay.sent_to("a") == "down mouse-left; move 2 10 25; up mouse-left"
}

test "a machine that loses its last screen has its keys released" {
  var relay = usual_relay()
  relay.perform("down x")
  relay.set_screens("a", [])
  expect relay.sent_to("a") == "down x; up x; leave"
}

test "one machine's leaving takes nothing from those that stay" {
  var relay = usual_relay()
  relay.perform("down x; jump b/1; down y")
  relay.remove_machine(each("c", "stranger"))
  relay.perform("up y")
  expect relay.sent_to("a") == "down x; up x; leave"
  expect relay.sent_to("b") == "enter 1 200 100; down y; up y"
}

test "only so many keys can be down at once" {
  var relay = usual_relay()
  for n in 0..256 { relay.perform("down key-{n}") }
  expect relay.perform("down x") fails :too_many_keys
  relay.perform("up key-0; down x")
  expect relay.sent_to("a").ends_with("down key-255; up key-0; down x")
}

test "held keys are kept in the order that she pressed them" {
  var relay = usual_relay()
  relay.perform("down x; down y; down z; down q; up x; down y; down x")
  expect relay.pressed == ["y", "z", "q", "x"]
}

test "the rest of a password doesn't go to the machine that inherits the pointer" {
  var relay = usual_relay()
  relay.remove_machine("a")
  relay.perform(
    "down x; up x; scroll 0 1; move 0 0; down mouse-left; move 100 0; up mouse-left; down y"
  )
  expect relay.sent_to("b") == "enter 1 200 100; move 1 300 100; down y"
}

test "input stays paused through a time with no screens" {
  var relay = usual_relay()
  for name in ["b", "c", "a"] { relay.remove_machine(name) }
  relay.perform("move 1 1")
  relay.connect("b", [large])
  relay.perform("down x; jump b/1; down y")
  expect relay.sent_to("b") == "enter 1 200 100; down y"
}

test "nothing but a move or a jump ends a pause" {
  var relay = usual_relay()
  relay.set_screens("a", [])
  match each("layout", "desk", "leaves", "joins", "returns", "resizes", "copies", "input") {
    "layout" => relay.edit_layout(`"d/1"`, `"c/1"`)
    "desk" => relay.release_all()
    "leaves" => relay.remove_machine(each("a", "c"))
    "joins" => relay.connect("d", [small])
    "returns" => relay.set_screens("a", [small])
    "resizes" => relay.set_screens("b", [large, small])
    "copies" => relay.store_copy("b", "plans")
    else => {
      relay.perform("down y; up y; up z; scroll 1 1; move 0 0")
      expect relay.perform("jump a/1") fails :no_such_screen
    }
  }

  expect relay.sent_to("b") == "enter 1 200 100"
  relay.perform("down x; up x; scroll 0 1")
  expect relay.sent_to("b") == ""
  expect relay.focus() == Focus { screen: screen_id("b", 1), is_paused: true }

  relay.perform(
    each("move 0 100", "move 100 0", "move 0 -100", "move -100 0", "jump b/1") + "; down x"
  )
  expect relay.sent_to("b").ends_with("down x")
}

// ## A slow machine

test "a machine is too slow once over 10,000 messages are waiting for it" {
  var relay = usual_relay()
  for _ in 0..10_000 { relay.handle(:scroll(0, 1)) }
  expect relay.focus() == Focus { screen: screen_id("a", 1), is_paused: false }

  relay.perform("down x; down y")
  delivery = relay.collect("a")
  expect delivery.dismissal == :too_slow
  expect delivery.messages[10_000..] == [Message.down("x"), :up("x"), :mouse(:leave)]
  expect relay.sent_to("b") == "enter 1 200 100"
}

test "a jump to a machine that's too slow doesn't send her typing to another" {
  var relay = Relay(json.decode<Layout>(usual_layout), max_waiting: 2)
  relay.connect("b", [large])
  relay.connect("a", [small])
  relay.perform("jump a/1")
  _ = relay.sent_to("a")
  relay.perform("jump b/1; down x")
  expect relay.focus() == Focus { screen: screen_id("a", 1), is_paused: true }
  expect relay.sent_to("a") == "leave; enter 1 50 25"
}

// ## Modifiers

test "modifiers are translated for each machine, as they're pressed and as they're released" {
  var relay = usual_relay()
  relay.perform("down left-ctrl; up left-ctrl; jump b/1")
  relay.perform("down left-ctrl; down right-meta; up left-ctrl; jump a/1")
  expect relay.sent_to("a") == "down left-ctrl; up left-ctrl; leave; enter 1 50 25; down right-meta"
  expect relay.sent_to("b")
    == "enter 1 200 100; down left-meta; down right-ctrl; up left-meta; up right-ctrl; leave"
}

test "two keys that become one hold it down until both are up" {
  var relay = usual_relay()
  relay.perform("jump c/1; down left-ctrl; down left-meta; up left-ctrl; down x; up left-meta")
  expect relay.sent_to("c") == "enter 1 50 25; down left-meta; down x; up left-meta"
}

test "each of the eight modifiers follows the pointer" {
  key = "{each("left", "right")}-{each("shift", "ctrl", "alt", "meta")}"
  var relay = usual_relay()
  relay.connect("d", [small])
  relay.perform("down {key}; {each("jump d/1", "move 250 -127")}; up {key}")
  expect relay.sent_to("a") == "down {key}; up {key}; leave"
  expect relay.sent_to("d") == "enter 1 50 25; down {key}; up {key}"
}

test "no other key follows the pointer, however like a modifier it looks" {
  key = each(
    "shift",
    "left-",
    "left-arrow",
    "left-shift-2",
    "x-left-alt",
    "caps-lock",
    "mouse-left",
  )
  var relay = usual_relay()
  relay.perform("down {key}; jump b/1")
  expect relay.sent_to("b") == "enter 1 200 100"
}

test "a modifier isn't pressed on a machine that inherits the pointer, even when the pause ends" {
  var relay = usual_relay()
  relay.perform("down left-shift")
  relay.remove_machine("a")
  expect relay.sent_to("b") == "enter 1 200 100"
  relay.perform("{each("jump b/1", "move 100 0")}; down left-shift")
  expect not relay.sent_to("b").contains("down")
  relay.perform("jump c/1")
  expect relay.sent_to("c") == "enter 1 50 25; down left-shift"
}

test "in a pause, modifiers only follow the move or the jump that ends it" {
  var relay = usual_relay()
  relay.set_screens("b", [small])
  relay.remove_machine("a")
  relay.perform("down left-alt")
  (input, expected) = each(
    ("move 99 0", "enter 1 49 25"),
    ("move 99 0; move 1 0", "enter 1 49 25; move 1 50 25"),
    ("move 100 0", "enter 1 50 25; down left-alt"),
    ("move 49 0; move 51 0", "enter 1 50 25; down left-alt"),
    ("jump c/1", "enter 1 50 25; down left-alt"),
  )
  relay.perform(input)
  expect relay.sent_to("c") == expected
}

test "a modifier doesn't follow if it was refused, or its desk has gone" {
  var relay = usual_relay()
  relay.perform("down left-shift")
  relay.release_all()
  for n in 0..256 { relay.perform("down key-{n}") }
  expect relay.perform("down left-alt") fails :too_many_keys
  relay.perform("jump b/1")
  expect relay.sent_to("b") == "enter 1 200 100"
}

test "modifiers count toward a machine's being too slow, and don't go on to the next" {
  var relay = Relay(json.decode<Layout>(usual_layout), max_waiting: 2)
  for name in ["a", "c"] { relay.connect(name, [small]) }
  relay.perform("down left-shift; down left-alt; jump c/1")
  expect relay.focus() == Focus { screen: screen_id("a", 1), is_paused: true }
  expect relay.sent_to("a") == "enter 1 50 25; leave; enter 1 50 25"
  expect relay.sent_to("c")
    == "enter 1 50 25; down left-shift; down left-alt; up left-alt; up left-shift; leave"
}

// ## Guarded borders

// Returns the usual relay, with these settings added to a's, and the pointer on the last pixel
// before b.
fn guarded_relay(settings: Str) -> Relay {
  var relay = usual_relay()
  relay.edit_layout(`"a": {`, `"a": {` + "{settings}, ")
  relay.perform("move 49 0")
  expect relay.sent_to("a") == "move 1 99 25"
  relay
}

test "the most resistance takes more than the longest move" {
  var relay = guarded_relay(`"resist": 1000000`)
  relay.perform("move 1000000 0")
  expect relay.sent_to("a") == ""
  relay.perform("move 1000000 0")
  expect relay.sent_to("c") == "enter 1 99 25"
}

test "a push ends at a jump, a corner, a change of the screen's size or the end of the row" {
  var relay = guarded_relay(`"resist": 10, "corner": 5`)
  relay.perform("move 10 0")
  match each("jump", "corner", "resizes", "row ends") {
    "corner" => relay.perform("move 0 -21; move 1 21")
    "jump" => relay.perform("jump a/1; move 49 0")
    "resizes" => relay.set_screens("a", [Extent { width: 100, height: 51 }])
    else => {
      for name in ["b", "c"] { relay.set_screens(name, []) }
      relay.perform("move 1 0")
      relay.set_screens("b", [large])
    }
  }

  relay.perform("move 10 0")
  expect is_on(relay.pointer, "a")
  relay.perform("move 1 0")
  expect is_on(relay.pointer, "b")
}

test "a push outlasts input that presses nothing, a new desk, a neighbor's going and a copy" {
  var relay = guarded_relay(`"resist": 10, "modifiers": {"ctrl": "meta"}`)
  relay.perform("down left-ctrl; move 10 0")
  match each("input", "unsent press", "bad jump", "desk", "same screen", "neighbor", "copies") {
    "input" => relay.perform("up left-ctrl; scroll 1 1; move 0 0; move 0 1000; move 0 -1")
    "unsent press" => relay.perform("down left-ctrl; down left-meta")
    "bad jump" => expect relay.perform("jump d/1") fails :no_such_screen
    "desk" => relay.release_all()
    "same screen" => relay.set_screens("a", [small])
    "neighbor" => relay.remove_machine("b")
    else => relay.store_copy("a", "plans")
  }

  relay.perform("move 1 0")
  expect not is_on(relay.pointer, "a")
}

test "a corner doesn't guard an edge between one machine's own screens" {
  var relay = guarded_relay(`"corner": 1000000`)
  relay.set_screens("a", [small, large])
  relay.perform("move 1000 0")
  expect relay.sent_to("a") == "move 2 399 102"
}

test "a corner is measured on the screen that the pointer would leave" {
  var relay = usual_relay()
  relay.edit_layout(`"b": {`, `"b": {"corner": 10, `)
  relay.perform("move 0 -24; move 1000 0")
  expect relay.sent_to("b") == "enter 1 399 6"
  relay.perform("jump a/1; move 0 -23; move 1000 0")
  expect relay.sent_to("c") == "enter 1 99 2"
}

test "a drag lasts until the last button is up, and no other key makes one" {
  var relay = usual_relay()
  relay.perform("down mouse-left; down mouse-4; down mouse; down x-mouse-left; up mouse-left")
  relay.perform("move 1000 0")
  expect is_on(relay.pointer, "a")
  relay.perform("up mouse-4; move 1 0")
  expect is_on(relay.pointer, "b")
}

test "a drag doesn't fly over another machine to reach one of its own screens" {
  var relay = usual_relay()
  relay.edit_layout(`"a/2", "b/1"`, `"b/1", "a/2"`)
  relay.set_screens("a", [small, small])
  relay.perform("down mouse-left; move 500 0")
  expect relay.sent_to("a") == "down mouse-left; move 1 99 25"
}

test "a jump releases a button, which is no drag on the next machine" {
  var relay = usual_relay()
  relay.perform("down mouse-left; jump b/1; down mouse-left; move 200 0")
  expect relay.sent_to("a") == "down mouse-left; up mouse-left; leave"
  expect relay.sent_to("c") == "enter 1 0 25"
}

test "a push adds nothing to a move between one machine's own screens" {
  var relay = guarded_relay(`"resist": 10`)
  relay.perform("move 10 0")
  relay.set_screens("a", [small, small])
  relay.perform("move 1 0")
  expect relay.sent_to("a") == "move 2 0 25"
}

// ## Copied text

test "text follows the pointer past another client's machine" {
  var relay = usual_relay()
  relay.store_copy("a", "plans")
  expect not relay.has_output("c")

  relay.perform("jump b/1")
  relay.store_copy("b", "rival plans")
  relay.perform("jump c/1; jump a/1")
  expect relay.sent_to("a") == "leave; enter 1 50 25"
  expect relay.sent_to("b") == "enter 1 200 100; leave"
  expect relay.sent_to("c") == `clipboard "plans"; enter 1 50 25; leave`
}

test "text that is reported after the pointer has crossed still arrives, once" {
  var relay = usual_relay()
  relay.perform("jump c/1")
  _ = relay.sent_to("c")
  for text in ["one", "two"] {
    relay.store_copy("a", text)
    expect relay.has_output("c")
    expect relay.sent_to("c") == "clipboard \"{text}\""
    expect not relay.has_output("c")
  }
}

test "a text that's waiting behind earlier input obeys a refusal or a change of group" {
  var relay = usual_relay()
  relay.perform("jump c/1; down v")
  relay.store_copy("a", "plans")
  relay.perform("up v")
  expect protocol.delivery_lines(relay.collect("c")) == "enter 1 50 25\ndown v\n"
  if each(true, false) {
    relay.refuse_layout()
  } else {
    relay.edit_layout(`"c": {"group": "acme"`, `"c": {"group": "globex"`)
  }

  expect relay.sent_to("c") == "up v"
}

test "a text that's replaced before its turn is skipped" {
  var relay = usual_relay()
  relay.perform("jump c/1")
  for text in ["one", "two"] {
    relay.store_copy("a", text)
    relay.perform("down v; up v")
  }

  expect relay.sent_to("c") == `enter 1 50 25; down v; up v; clipboard "two"; down v; up v`
}

test "machines with no group don't share one" {
  var relay = usual_relay()
  relay.connect("d", [small])
  relay.connect("stranger", [small])
  relay.store_copy("a", "plans")
  relay.store_copy("d", "diary")
  relay.perform("jump stranger/1; jump a/1")
  expect relay.sent_to("stranger") == "enter 1 50 25; leave"
  expect relay.sent_to("a") == "leave; enter 1 50 25"
}

test "text outlasts its machine's connection, and is sent again on a new one" {
  var relay = usual_relay()
  relay.store_copy("a", "plans")
  relay.remove_machine("a")
  for _ in 0..2 {
    relay.perform("jump c/1")
    expect relay.sent_to("c") == `clipboard "plans"; enter 1 50 25`
    relay.remove_machine("c")
    relay.connect("c", [small])
  }
}

// ## A new layout

fn Relay.edit_layout(edit self, from: Str, to: Str) {
  expect usual_layout.contains(from)
  @set_layout(json.decode<Layout>(usual_layout.replace(from, to)))
}

test "a key is released as it was pressed, though its translation has changed" {
  var relay = usual_relay()
  relay.perform("jump c/1; down left-ctrl")
  relay.edit_layout(`{"ctrl": "meta"}`, `{"ctrl": "alt"}`)
  relay.perform("up left-ctrl; down left-ctrl")
  expect relay.sent_to("c") == "enter 1 50 25; down left-meta; up left-meta; down left-alt"
}

test "a machine that changes group takes no text with it, and leaves none behind" {
  var relay = usual_relay()
  relay.store_copy("a", "plans")
  relay.edit_layout(`"a": {"group": "acme"`, `"a": {"group": "globex"`)
  relay.perform("jump b/1; jump c/1")
  expect relay.sent_to("b") == "enter 1 200 100; leave"
  expect relay.sent_to("c") == "enter 1 50 25"
}

test "a machine that changes group isn't believed again until it dials in, even if it's put back" {
  var relay = usual_relay()
  relay.edit_layout(`"a": {"group": "acme"`, `"a": {"group": "globex"`)
  relay.set_layout(json.decode<Layout>(usual_layout))
  relay.store_copy("a", "rival plans")
  relay.perform("jump c/1")
  expect relay.sent_to("c") == "enter 1 50 25"
  expect relay.collect("a").dismissal == :regrouped

  relay.remove_machine("a")
  relay.connect("a", [small])
  relay.store_copy("a", "plans")
  expect relay.sent_to("c") == `clipboard "plans"`
}

test "text that was due isn't sent once its receiver has changed group" {
  var relay = usual_relay()
  relay.store_copy("a", "plans")
  relay.perform("jump c/1")
  relay.edit_layout(`"c": {"group": "acme"`, `"c": {"group": "globex"`)
  expect relay.sent_to("c") == "enter 1 50 25"
}

test "a machine that has had one group's text gets another's when it's moved there" {
  var relay = usual_relay()
  relay.store_copy("a", "plans")
  relay.store_copy("b", "rival plans")
  relay.perform("jump c/1")
  expect relay.sent_to("c") == `clipboard "plans"; enter 1 50 25`
  relay.edit_layout(`"c": {"group": "acme"`, `"c": {"group": "globex"`)
  expect relay.sent_to("c") == `clipboard "rival plans"`
}

test "a machine that joins a group gets its text" {
  var relay = usual_relay()
  relay.store_copy("a", "plans")
  relay.edit_layout(`"globex"`, `"acme"`)
  relay.perform("jump b/1")
  expect relay.sent_to("b") == `clipboard "plans"; enter 1 200 100`
}
