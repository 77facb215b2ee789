// Plays random sessions, and judges them only by what the desk and the machines are told.
import json
import ./helpers { collect_all, collect_lines }
import ./layout { Layout, Profile }
import ./machines { Dismissal }
import ./protocol
import ./relay { Delivery, Input, Relay }
import ./screens { Extent, ScreenId }

// There are few of each thing, so that steps often meet.
type Name = a | b | c
type Client = acme | globex
type Shape = dot | wide | tall
type Number = Int where 1 <= it <= 2
type Nudge = Int where -12 <= it <= 12
type Backlog = Int where 1 <= it <= 8

// Longer moves, which add up to either side of what ends a pause.
table Sweep | pixels: Int {
  still     | 0
  part      | 40
  rest      | 60
  almost    | 99
  whole     | 100
}

table DeskKey | text: Str     | is_modifier: Bool {
  letter      | "x"           | false
  ctrl        | "left-ctrl"   | true
  meta        | "left-meta"   | true
  shift       | "right-shift" | true
  button      | "mouse-left"  | false
}

type Step =
  | plug(Name, Shape?, Shape?)
  | hang_up(Name)
  | catch_up(Name)
  | copy_text(Name, is_delayed: Bool)
  | describe(Name, Client?, is_mac: Bool)
  | spoil_layout
  | move(Nudge, Nudge)
  | sweep(Sweep, Sweep, is_backward: Bool)
  | jump(Name, Number)
  | scroll(Nudge, Nudge)
  | down(DeskKey)
  | up(DeskKey)
  | lock
  | unlock
  | desk_leaves

table extent_of(shape: Shape) -> Extent {
  :dot  => Extent { width: 1, height: 1 }
  :wide => Extent { width: 9, height: 4 }
  :tall => Extent { width: 3, height: 7 }
}

// A connected machine, as it will be once it has read every line that's waiting for it.
data Laptop {
  extents: List<Extent> = [],
  pointer: (Int, Int, Int)? = none,
  down: Set<Text> = Set(),
  unread: List<Text> = [],
  unreported: List<Text> = [],  // The texts copied here that are still on their way to the relay.
  dismissal: Dismissal? = none,
}

type Office {
  relay: Relay,
  max_waiting: Size,
  laptops: Map<Text, Laptop> = Map(),
  groups: Map<Text, Text> = Map(),
  macs: Set<Text> = Set(),
  is_file_bad: Bool = false,
  fingers: List<DeskKey> = [],  // In the order that she pressed them.
  // What each finger is holding down on the machine under the pointer.
  holds: Map<Text, Text> = Map(),
  // Whether she has yet to choose a machine, at all or since the pointer was forced off one.
  is_paused: Bool = true,
  is_locked: Bool = false,
  // Her moves since the pointer last came to a machine without her putting it there.
  moves: List<(Int, Int)> = [],
  // All that each machine has been sent.
  transcripts: Map<Text, Text> = Map(),
}

// Connects a, b and c, with two screens each, and aims at a. b is globex's, and c is acme's Mac.
fn Office.new(max_waiting: Size) -> Office {
  var office = Office { relay: Relay(Layout {}, max_waiting), max_waiting }
  for name in Name.all {
    office.take_step(:describe(name, if name is :b { :globex } else { :acme }, name is :c))
    office.take_step(:plug(name, :wide, :tall))
  }

  office.take_step(:jump(:a, 1))
  office
}

// ## What happens

fn Office.take_step(edit self, step: Step) {
  match step {
    :plug(name, first, second) => {
      if @relay.add_machine(name.name) { @laptops[name.name] = Laptop {} }
      @plug(name.name, [first, second].filter_map(shape => extent_of(try shape)))
    }
    :hang_up(name) => if @laptops.has(name.name) { @hang_up(name.name) }
    :catch_up(name) => if @laptops.has(name.name) { @catch_up(name.name) }

    // The text is the name of the client that it belongs to.
    :copy_text(name, is_delayed) => if @laptops.has(name.name) {
      @laptops[name.name].unreported.push(@groups.get(name.name) else "nobody")
      if not is_delayed { @report_copies(name.name) }
    }
    :describe(name, client, is_mac) => {
      if @laptops.has(name.name) and @groups.get(name.name) != client?.name {
        @laptops[name.name].dismissal = :regrouped
      }

      if client is some(group) {
        @groups[name.name] = group.name
      } else {
        @groups.swap_remove(name.name)
      }

      if is_mac { @macs.add(name.name) } else { @macs.swap_remove(name.name) }
      @describe()
    }
    :spoil_layout => {
      @is_file_bad = true
      @relay.refuse_layout()
    }
    :move(dx, dy) => @move(dx, dy)
    :sweep(across, down, is_backward) => {
      sign = if is_backward { -1 } else { 1 }
      @move(sign * across.pixels, sign * down.pixels)
    }
    :jump(name, number) => {
      input = Input.jump(ScreenId { machine: name.name, number })
      if number <= (@laptops.get(name.name)?.extents.size else 0) {
        @is_paused = false
        @perform(input, is_steering: true)
      } else {
        expect @relay.handle(input) fails :no_such_screen
      }
    }
    :scroll(dx, dy) => @perform(:scroll(dx, dy), typed: "scroll {dx} {dy}")
    :down(key) => @press(key)
    :up(key) => {
      @fingers.retain(other => other != key)
      @holds.swap_remove(key.text)
      @perform(:up(key.text))
    }
    :lock => if @is_paused {
      expect @relay.handle(:lock) fails :paused
    } else {
      @is_locked = true
      @perform(:lock)
    }
    :unlock => {
      @is_locked = false
      @perform(:unlock)
    }
    :desk_leaves => {
      @fingers.clear()
      @holds.clear()
      @relay.release_all()
    }
  }

  @read_new_lines()
  @expect_no_harm()
}

fn Office.plug(edit self, name: Str, extents: [Extent]) {
  @laptops[name].extents = extents
  @relay.set_screens(name, extents)
}

fn Office.describe(edit self) {
  var layout =
    json.decode<Layout>(`{"rows": [["a/1", "b/1", "a/2"]], "columns": [["c/1", "b/1", "b/2"]]}`)
  for name in Name.all {
    edit profile = layout.machines.get_or_insert(name.name, Profile {})
    if @groups.get(name.name) is some(group) { profile.group = group }
    if @macs.has(name.name) { profile.modifiers.ctrl = :meta }
  }

  @is_file_bad = false
  @relay.set_layout(layout)
}

fn Office.hang_up(edit self, name: Str) {
  @plug(name, [])
  @read_new_lines()
  @collect(name)
  expect @laptops[name].down.is_empty()
  @relay.remove_machine(name)
  @laptops.swap_remove(name)
}

fn Office.report_copies(edit self, name: Str) {
  for text in replace(edit @laptops[name].unreported, []) { @relay.store_copy(name, text) }
}

fn Office.catch_up(edit self, name: Str) {
  @report_copies(name)
  @collect(name)
  if @laptops[name].dismissal is not none { @hang_up(name) }
}

fn Office.collect(edit self, name: Str) {
  sent = collect_lines(edit @relay, name)
  @transcripts.get_or_insert(name, "").add(sent)
  var lines = sent.lines().map(line => copy line)

  // pastes.tests judges where the text falls.
  if lines.find_where(line => line.starts_with("clipboard ")) is some(at) {
    expect not @is_file_bad
    expect @groups.get(name) == json.decode<Text>(lines.remove(at).trim_prefix("clipboard "))
  }

  expect lines == replace(edit @laptops[name].unread, [])
}

fn Office.move(edit self, dx: Int, dy: Int) {
  has_pointer = @under_pointer() is not none
  if has_pointer { @moves.push((dx, dy)) }
  if @moves.sum(move => move.0).abs() >= 100 or @moves.sum(move => move.1).abs() >= 100 {
    @is_paused = false
  }

  is_dragging = @laptops.any((_, laptop) => laptop.down.has("mouse-left"))
  kept = if is_dragging or @is_locked { @under_pointer() } else { none }
  @perform(:move(dx, dy), is_steering: has_pointer and (dx, dy) != (0, 0))

  // A drag or a lock keeps the pointer on its machine, unless that has been found too slow.
  if kept is some(name) {
    expect @under_pointer() == name or @laptops[name].extents.is_empty()
  }
}

fn Office.press(edit self, key: DeskKey) {
  var typed: Text? = none
  if not @fingers.has(key) and @aim() is some(name) { typed = @hold(key, name) }
  @fingers.push_unique(key)
  @perform(:down(key.text), typed)
}

// Has a finger hold its key down on a machine. Returns the line that this takes, if any.
fn Office.hold(edit self, key: DeskKey, name: Str) -> Text? {
  sent: Text = if key is :ctrl and @macs.has(name) { "left-meta" } else { key.text }
  is_down = @holds.values().has(sent)
  @holds[key.text] = sent
  if is_down { none } else { "down {sent}" }
}

// Gives the relay some input. `typed` is the line that this is to give the machine she's aiming at.
fn Office.perform(edit self, input: Input, typed: Text? = none, is_steering: Bool = false) {
  var aim = @aim(), lines = [typed].filter_map(line => line)
  @relay.handle(input)

  // On a machine that she enters, it's as if she had just pressed each modifier that she's holding.
  if is_steering and @destination() is some(name) and name != @under_pointer() {
    @holds.clear()
    if not @is_paused {
      aim = name
      for key in @fingers.filter(finger => finger.is_modifier) {
        if @hold(key, name) is some(line) { lines.push(line) }
      }
    }
  }

  @read_new_lines(aim, lines, is_steering)

  // A backlog can't go on growing.
  if @aim() is some(name) { expect @laptops[name].unread.size <= @max_waiting }
}

// ## What the machines and the desk are told

fn Office.under_pointer(self) -> Text? {
  @laptops.keys().first_where(name => @laptops[name].pointer is not none)
}

// The machine that she has just steered the pointer to, even if that then lost it for being too
// slow.
fn Office.destination(self) -> Text? {
  for name, laptop in @laptops {
    var preview = copy @relay
    if not laptop.extents.is_empty() and not has_screens(edit preview, name) { return name }
  }

  (try @relay.focus()).screen.machine
}

// The machine that she means her typing for.
fn Office.aim(self) -> Text? {
  if @is_paused { none } else { @under_pointer() }
}

// Reads ahead in a copy of the relay, so that each step is judged by its own lines, even while they
// pile up.
fn Office.read_new_lines(
  edit self,
  aim: Text? = none,
  typed: [Text] = [],
  is_steering: Bool = false,
) {
  for name in @laptops.keys() {
    var preview = copy @relay
    deliveries = collect_all(edit preview, name)
    messages = deliveries.flat_map(delivery => delivery.messages)
    all_lines = protocol.delivery_lines(Delivery { clip: none, messages, dismissal: none })
    lines = all_lines.lines().map(line => copy line)
    edit laptop = @laptops[name]
    expect lines.first_items(laptop.unread.size) == laptop.unread
    new_lines = lines[laptop.unread.size..]
    expect new_lines.filter(line => line.starts_with("down") or line.starts_with("scroll"))
      == if aim == name { typed } else { [] }
    for line in new_lines { laptop.read(line) }

    // A machine only has its screens taken away for being too slow.
    is_abandoned = not laptop.extents.is_empty() and not has_screens(edit preview, name)
    if is_abandoned {
      expect laptop.unread.size > @max_waiting
      laptop.extents.clear()
      laptop.dismissal = :too_slow
    }

    expect deliveries.all(delivery => delivery.dismissal == laptop.dismissal)
    if new_lines.has("leave") and (is_abandoned or not is_steering) {
      @holds.clear()
      @is_paused = true
      @is_locked = false
      @moves.clear()
    }
  }
}

fn has_screens(edit preview: Relay, machine: Str) -> Bool {
  preview.handle(:jump(ScreenId { machine, number: 1 })) catch :no_such_screen { return false }
  true
}

fn Laptop.read(edit self, line: Str) {
  @unread.push(line)
  words = line.words().list()
  expect (@pointer is none) == (words[0] == "enter")
  match words {
    ["enter" | "move", screen, x, y] => @pointer = (number(screen), number(x), number(y))
    ["scroll", _, _] => {}
    ["down", key] => expect @down.add(key)
    ["up", key] => expect @down.swap_remove(key)
    ["leave"] => {
      expect @down.is_empty()
      @pointer = none
    }
    else => panic("a machine can't read {line}")
  }
}

fn number(word: Str) -> Int { word.to_int() else panic("{word} isn't a number") }

fn Office.expect_no_harm(self) {
  has_any_screen = @laptops.any((_, laptop) => not laptop.extents.is_empty())
  expect @laptops.count((_, laptop) => laptop.pointer is not none)
    == if has_any_screen { 1 } else { 0 }
  var focus = "none"
  for name, laptop in @laptops {
    some((screen, x, y)) = laptop.pointer else continue
    extent = laptop.extents[screen - 1]
    expect 0 <= x < extent.width and 0 <= y < extent.height
    expect laptop.down == Set.of(@holds.values())
    focus = "{name}/{screen}" + if @is_paused { " paused" } else { "" }
    if @is_locked { focus.add(" locked") }
  }

  expect protocol.focus_line(@relay.focus()) == "focus {focus}\n"
}

// ## The sessions

// Every machine catches up after each burst.
fn Office.play(edit self, bursts: [List<Step>]) {
  for burst in bursts {
    for step in burst { @take_step(step) }
    for name in Name.all { @take_step(:catch_up(name)) }
  }
}

test "no key sticks, the pointer isn't lost and nothing strays" (bursts: List<List<Step>>) {
  var office = Office(max_waiting: 10_000)
  office.play(bursts)
}

test "no key sticks, the pointer isn't lost and nothing strays when machines fall too far behind" (
  max_waiting: Backlog,
  bursts: List<List<Step>>,
) {
  var office = Office(max_waiting)
  office.play(bursts)
}

test "modifiers follow the pointer, and no other key does" (
  max_waiting: Backlog?,
  rounds: List<(DeskKey, Nudge, Nudge, Step, Name)>,
) {
  var office = Office(max_waiting else 10_000)
  for (key, dx, dy, step, name) in rounds {
    office.play([[:down(key), :move(dx, dy)], [step, :jump(name, 1)]])
  }
}

test "it takes a jump or 100 pixels to end a pause" (moves: List<(Sweep, Sweep, Bool, Step)>) {
  var office = Office(max_waiting: 10_000)
  office.take_step(:hang_up(:a))
  for (across, down, is_backward, step) in moves {
    office.play([[:sweep(across, down, is_backward), step]])
  }
}

test "a machine that is never globex's can't tell what globex copies" (bursts: List<List<Step>>) {
  var busy = Office(max_waiting: 8), quiet = Office(max_waiting: 8)
  var outsiders: List<Name> = [:a, :c]
  for burst in bursts {
    for step in burst + Name.all.map(name => Step.catch_up(name)) {
      if step is :describe(name, some(:globex), _) { outsiders.retain(other => other != name) }
      is_secret = step is :copy_text(copier, _) and busy.groups.get(copier.name) != "acme"
      busy.take_step(step)
      if not is_secret { quiet.take_step(step) }

      expect busy.relay.focus() == quiet.relay.focus()
      for name in outsiders {
        expect busy.transcripts.get(name.name) == quiet.transcripts.get(name.name)
      }
    }
  }
}
