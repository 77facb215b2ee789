// Compares the relay with a plain model of the guards, which moves the pointer a pixel at a time.
import json
import ./keyboard { Translation }
import ./layout { Profile }
import ./relay { Relay }
import ./screens { Extent, ScreenId }

// Everything is small, so that moves often meet a border, and often cross several.
type Name = a | b | c
type Number = Int where 1 <= it <= 2
type Side = Int where 1 <= it <= 7
type Resist = Int where 0 <= it <= 6
type Corner = Int where 0 <= it <= 2
type Nudge = Int where -3 <= it <= 3
type Fling = Int where -40 <= it <= 40
data Shape { width: Side, height: Side }
data Settings { resist: Resist, corner: Corner }

table DeskKey | text: Str    | sent: Str {
  button      | "mouse-left" | "mouse-left"
  ctrl        | "left-ctrl"  | "left-meta"
  meta        | "left-meta"  | "left-meta"
}

type Action =
  | nudge(Nudge, Nudge)
  | fling(Fling, Fling)
  | jump(Name, Number)
  | down(DeskKey)
  | up(DeskKey)
  | scroll
  | lock
  | unlock
  | desk_leaves
  | plug(Name, Shape?, Shape?)
  | describe(Name, Settings)
  | spoil_layout

// A machine's own screens meet in the row, and are parted by another machine's in the column.
const row: List<Text> = ["c/1", "a/1", "a/2", "b/1", "c/2"]
const column: List<Text> = ["b/2", "a/1", "b/1", "c/1"]

// Index 0 of a pair is across, and 1 is down.
data Place { id: Text, at: [Int; 2] }

fn machine_of(id: Str) -> Str { id.cut('/').0 }

type Model {
  sizes: Map<Text, [Int; 2]> = Map(),  // Of each connected screen.
  settings: Map<Text, Settings> = Map(),
  place: Place? = none,
  pushes: [Int; 2] = [0, 0],
  is_locked: Bool = false,
  fingers: List<DeskKey> = [],
  holds: List<DeskKey> = [],  // The fingers that are holding a key down on the pointer's machine.
}

fn Model.neighbor(self, id: Str, axis: Int, way: Int) -> Text? {
  line = (if axis == 0 { row } else { column }).filter(other => @sizes.has(other))
  line.get((try line.find_where(other => other == id)) + way)
}

// `then_down` is the DY that's still to come, while the move goes along the row.
fn Model.slide(edit self, axis: Int, distance: Int, then_down: Int = 0) {
  var place = copy (@place else return)
  (way, side) = (distance.sign(), 1 - axis)
  (first_position, first_length) = (place.at[side], @sizes[place.id][side])
  if way * @pushes[axis] < 0 { @pushes[axis] = 0 }
  for _ in 0..distance.abs() {
    size = @sizes[place.id]
    if 0 <= place.at[axis] + way < size[axis] {
      place.at[axis] += way
      continue
    }

    some(next) = @neighbor(place.id, axis, way) else {
      @pushes[axis] = 0
      break
    }

    if machine_of(next) != machine_of(place.id) {
      Settings { resist, corner } = @settings[machine_of(place.id)]
      is_in_corner = corner > 0
        and [place.at[side], place.at[side] + then_down].any(
          at => not (corner <= at < size[side] - corner)
        )
      if @holds.has(:button) or @is_locked or is_in_corner {
        @pushes[axis] = 0
        break
      }

      @pushes[axis] += way
      if @pushes[axis].abs() <= resist { continue }
    }

    place.at[axis] = if way > 0 { 0 } else { @sizes[next][axis] - 1 }
    place.at[side] = (2 * first_position + 1) * @sizes[next][side] / (2 * first_length)
    place.id = next
    @pushes = [0, 0]
  }

  @place = place
}

fn Model.machine(self) -> Text? { copy machine_of((try @place).id) }

fn Model.move(edit self, dx: Int, dy: Int) {
  before = @machine()
  @slide(0, dx, then_down: dy)
  @slide(1, dy)
  if @machine() != before { @holds.clear() }
}

fn Model.bring_modifiers(edit self) { @holds = @fingers.filter(key => key is not :button) }

// A relay and a model, which are told the same things.
type Pair { relay: Relay = Relay(Layout {}), model: Model = Model {} }

fn Pair.relay_place(self) -> Place? {
  spot = try @relay.pointer
  Place { id: "{spot.screen.id}", at: [spot.x, spot.y] }
}

// harms.tests checks the pause, so here the relay is believed about that.
fn Pair.is_paused(self) -> Bool { @relay.focus()?.is_paused else true }

fn Pair.act(edit self, action: Action) {
  match action {
    :nudge(dx, dy) => @move(dx, dy)
    :fling(dx, dy) => @move(dx, dy)
    :jump(name, number) => @jump(ScreenId { machine: name.name, number })
    :down(key) => {
      if not @model.fingers.has(key) and not @is_paused() {
        if not @model.holds.any(held => held.sent == key.sent) { @model.pushes = [0, 0] }
        @model.holds.push(key)
      }

      @model.fingers.push_unique(key)
      @relay.handle(:down(key.text))
    }
    :up(key) => {
      @model.fingers.retain(other => other != key)
      @model.holds.retain(other => other != key)
      @relay.handle(:up(key.text))
    }
    :scroll => @relay.handle(:scroll(0, 1))
    :lock => if @is_paused() {
      expect @relay.handle(:lock) fails :paused
    } else {
      @model.is_locked = true
      @relay.handle(:lock)
    }
    :unlock => {
      @model.is_locked = false
      @relay.handle(:unlock)
    }
    :desk_leaves => {
      @model.fingers.clear()
      @model.holds.clear()
      @relay.release_all()
    }
    :plug(name, first, second) => @plug(name.name, [first, second].filter_map(size => size))
    :describe(name, settings) => @describe(name.name, settings)
    :spoil_layout => @relay.refuse_layout()
  }

  expect @relay_place() == @model.place
  expect (@relay.focus()?.is_locked else false) == @model.is_locked
}

fn Pair.move(edit self, dx: Int, dy: Int) {
  before = @model.machine()
  @model.move(dx, dy)
  @relay.handle(:move(dx, dy))
  if @model.machine() != before and not @is_paused() { @model.bring_modifiers() }
}

fn Pair.jump(edit self, id: ScreenId) {
  some(size) = @model.sizes.get("{id}") else {
    expect @relay.handle(:jump(id)) fails :no_such_screen
    return
  }

  if @model.machine() != id.machine { @model.bring_modifiers() }
  @model.place = Place { id: "{id}", at: [size[0] / 2, size[1] / 2] }
  @model.pushes = [0, 0]
  @relay.handle(:jump(id))
}

// The relay is believed about where a change of screens puts the pointer.
fn Pair.plug(edit self, name: Str, sizes: [Shape]) {
  before = copy @model
  @model.sizes.retain((id, _) => machine_of(id) != name)
  for index, size in sizes {
    @model.sizes["{name}/{index + 1}"] = [size.width, size.height]
  }

  _ = @relay.add_machine(name)
  @relay.set_screens(name, sizes.map(size => Extent { width: size.width, height: size.height }))
  @model.place = @relay_place()
  if before.place is some(place) and @model.sizes.get(place.id) != before.sizes[place.id] {
    @model.pushes = [0, 0]
  }

  if before.machine() == name and sizes.is_empty() {
    @model.holds.clear()
    @model.is_locked = false
  }
}

fn Pair.describe(edit self, name: Str, settings: Settings) {
  @model.settings[name] = settings
  @model.pushes = [0, 0]
  lines = json.object().put("rows", [row]).put("columns", [column]).finish()
  var layout = json.decode<Layout>(lines)
  for machine, Settings { resist, corner } in @model.settings {
    layout.machines[machine] = Profile { resist, corner, modifiers: Translation { ctrl: :meta } }
  }

  @relay.set_layout(layout)
}

// A push doesn't show until it's exceeded, so this tries a long enough move each way, on copies.
fn Pair.probe(self) {
  for (dx, dy) in [(7, 0), (-7, 0), (0, 7), (0, -7)] {
    var trial = copy self
    trial.act(:fling(dx, dy))
  }
}

test "the pointer goes where a plain model of the guards takes it" (
  machines: [(Shape, Shape, Settings); 3],
  rounds: List<(Fling, Fling, Action, Action)>,
) {
  var pair = Pair {}
  for name in Name.all {
    (first, second, settings) = machines[Int(name)]
    pair.act(:describe(name, settings))
    pair.act(:plug(name, first, second))
  }

  pair.act(:jump(:a, 1))
  for (dx, dy, first, second) in rounds {
    for action in [Action.fling(dx, dy), first, second] {
      pair.act(action)
      pair.probe()
    }
  }
}

type Pixels = Int where 1 <= it <= 200

test "a fling straight at a guarded corner never leaves the machine, however fast" (
  from_side: Pixels,
  from_end: Pixels,
  speed: Pixels,
  is_left: Bool,
  is_up: Bool,
) {
  var relay = Relay(
    json.decode<Layout>(`{"rows": [["b/1", "a/1", "c/1"]], "machines": {"a": {"corner": 1}}}`)
  )
  for name in Name.all {
    _ = relay.add_machine(name.name)
    relay.set_screens(name.name, [Extent { width: 401, height: 401 }])
  }

  (across, down) = (if is_left { -1 } else { 1 }, if is_up { -1 } else { 1 })
  relay.handle(:jump(ScreenId { machine: "a", number: 1 }))
  relay.handle(:move(across * (200 - from_side), down * (200 - from_end)))

  // Each move ends on the straight line through the corner's pixel.
  longer = max(from_side, from_end)
  for done in 0..2 * longer by speed {
    dx = (done + speed) * from_side / longer - done * from_side / longer
    dy = (done + speed) * from_end / longer - done * from_end / longer
    relay.handle(:move(across * dx, down * dy))
    expect relay.focus()?.screen.machine == "a"
  }
}
