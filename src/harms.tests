// Plays random sessions, and judges them only by the lines that the machines receive.
import json
import ./layout { Layout, Profile }
import ./protocol
import ./relay { Relay }
import ./screens { Extent, ScreenId }

// There are few of each thing, so that steps often meet.
type Name = a | b | c
type Client = acme | globex
type Shape = dot | wide | tall
type Number = Int where 1 <= it <= 2
type Nudge = Int where -12 <= it <= 12

table DeskKey | text: Str {
  letter      | "x"
  ctrl        | "left-ctrl"
  meta        | "left-meta"
}

type Step =
  | plug(Name, Shape?, Shape?)
  | hang_up(Name)
  | catch_up(Name)
  | copy_text(Name)
  | describe(Name, Client?, is_mac: Bool)
  | move(Nudge, Nudge)
  | jump(Name, Number)
  | down(DeskKey)
  | up(DeskKey)
  | desk_leaves

table extent_of(shape: Shape) -> Extent {
  :dot  => Extent { width: 1, height: 1 }
  :wide => Extent { width: 9, height: 4 }
  :tall => Extent { width: 3, height: 7 }
}

// What a connected machine knows from its own screens and the lines that it has read.
data Laptop {
  extents: List<Extent> = [],
  pointer: (Int, Int, Int)? = none,
  down: Set<Text> = Set(),
}

type Office {
  relay: Relay = Relay(Layout {}),
  laptops: Map<Text, Laptop> = Map(),
  groups: Map<Text, Text> = Map(),
  macs: Set<Text> = Set(),
  fingers: Set<Text> = Set(),
}

fn Office.take_step(edit self, step: Step) {
  match step {
    :plug(name, first, second) => {
      if @relay.add_machine(name.name) { @laptops[name.name] = Laptop {} }
      @plug(name.name, [first, second].filter_map(shape => extent_of(try shape)))
    }
    :hang_up(name) => if @laptops.has(name.name) {
      @plug(name.name, [])
      @catch_up(name.name)
      expect @laptops[name.name].down.is_empty()
      @relay.remove_machine(name.name)
      @laptops.swap_remove(name.name)
    }
    :catch_up(name) => if @laptops.has(name.name) { @catch_up(name.name) }

    // The text is the name of the client that it belongs to.
    :copy_text(name) => if @laptops.has(name.name) {
      @relay.store_copy(name.name, @groups.get(name.name) else "nobody")
    }
    :describe(name, client, is_mac) => {
      if client is some(group) {
        @groups[name.name] = group.name
      } else {
        @groups.swap_remove(name.name)
      }

      if is_mac { @macs.add(name.name) } else { @macs.swap_remove(name.name) }
      @describe()
    }
    :move(dx, dy) => @relay.handle(:move(dx, dy))
    :jump(name, number) => @relay.handle(:jump(ScreenId {
      machine: name.name,
      number,
    })) catch :no_such_screen {
      expect (@laptops.get(name.name)?.extents.size else 0) < number
    }
    :down(key) => {
      @fingers.add(key.text)
      @relay.handle(:down(key.text))
    }
    :up(key) => {
      @fingers.swap_remove(key.text)
      @relay.handle(:up(key.text))
    }
    :desk_leaves => {
      @fingers.clear()
      @relay.release_all()
    }
  }
}

fn Office.plug(edit self, name: Str, extents: [Extent]) {
  @laptops[name].extents = extents
  @relay.set_screens(name, extents)
}

fn Office.describe(edit self) {
  var layout =
    json.decode<Layout>(`{"rows": [["a/1", "b/1", "a/2"]], "columns": [["c/1", "b/1", "b/2"]]}`)
  for name in Name.all {
    edit profile = layout.machines.get_or_insert(name.name, Profile {})
    if @groups.get(name.name) is some(group) { profile.group = group }
    if @macs.has(name.name) { profile.modifiers.ctrl = :meta }
  }

  @relay.set_layout(layout)
}

fn Office.catch_up(edit self, name: Str) {
  lines = protocol.delivery_lines(@relay.collect(name))
  edit laptop = @laptops[name]
  for line in lines.lines() {
    words = line.words().list()
    expect (laptop.pointer is none) == (words[0] == "enter") or words[0] == "clipboard"
    match words {
      ["clipboard", quoted] => expect @groups.get(name) == json.decode<Text>(quoted)
      ["enter" | "move", screen, x, y] => laptop.pointer = (number(screen), number(x), number(y))
      ["down", key] => expect laptop.down.add(key)
      ["up", key] => expect laptop.down.swap_remove(key)
      ["leave"] => {
        expect laptop.down.is_empty()
        laptop.pointer = none
      }
      else => panic("a machine can't read {line}")
    }
  }
}

fn number(word: Str) -> Int { word.to_int() else panic("{word} isn't a number") }

fn Office.expect_no_harm(edit self) {
  for name in @laptops.keys() { @catch_up(name) }
  has_screens = @laptops.any((_, laptop) => not laptop.extents.is_empty())
  expect @laptops.count((_, laptop) => laptop.pointer is not none)
    == if has_screens { 1 } else { 0 }
  for _, laptop in @laptops {
    expect laptop.down.size <= @fingers.size
    if laptop.pointer is some((screen, x, y)) {
      extent = laptop.extents[screen - 1]
      expect 0 <= x < extent.width and 0 <= y < extent.height
    }
  }
}

test "no key sticks, the pointer isn't lost and no text strays" (bursts: List<List<Step>>) {
  var office = Office {}
  for name in Name.all {
    office.take_step(:describe(name, if name is :b { :globex } else { :acme }, name is :c))
    office.take_step(:plug(name, :wide, :tall))
  }

  for burst in bursts {
    for step in burst { office.take_step(step) }
    office.expect_no_harm()
  }
}
