// The machines that are connected, with their screens and their outboxes.
must only panic explicitly

import ./keyboard { Key }
import ./layout { Layout }
import ./outbox { Message, Outbox, is_down }
import ./screens { Extent, Screen, ScreenId, Spot, is_on }

// Why a machine's connection has to end.
pub type Dismissal = too_slow | regrouped

pub data Machine {
  extents: List<Extent> = [],
  outbox: Outbox = Outbox(),
  dismissal: Dismissal? = none,
}

pub data Machines { by_name: Map<Text, Machine> = Map() }

// Returns the screen with this id, if it's connected.
pub fn Machines.screen(self, id: ScreenId) -> Screen? {
  machine = try @by_name.get(id.machine)
  if 1 <= id.number <= machine.extents.size {
    Screen { id, extent: machine.extents[id.number - 1] }
  } else {
    none
  }
}

// Whether this machine is connected, and is being sent away.
pub fn Machines.is_dismissed(self, name: Str) -> Bool {
  @by_name.get(name) is some(machine) and machine.dismissal is not none
}

// Whether a connected machine has this screen, at this size.
pub spec fn Machines.has_screen(self, screen: Screen) -> Bool {
  @by_name.get(screen.id.machine) is some(machine)
    and machine.extents.get(screen.id.number - 1) == screen.extent
}

pub spec fn Machines.has_no_screens(self) -> Bool {
  every _, machine in @by_name { machine.extents.is_empty() }
}

// Whether this machine has gone, or has no screens.
pub spec fn Machines.is_dark(self, name: Str) -> Bool {
  if @by_name.get(name) is some(machine) { machine.extents.is_empty() } else { true }
}

// Whether this machine has been given the press of a mouse button, and not yet its release.
pub spec fn Machines.has_button_down(self, name: Str) -> Bool {
  @by_name.get(name) is some(machine) and any key: Key {
    key.starts_with("mouse-") and is_down(machine.outbox.history(), key)
  }
}

pub spec fn Machines.has_same_screens_as(self, other: Machines) -> Bool {
  every name: Text {
    @by_name.get(name)?.extents == other.by_name.get(name)?.extents
  }
}

// Whether each earlier machine is still here, with all the messages that it had, and those that
// were to go before a text still are.
pub spec fn Machines.only_adds_to(self, earlier: Machines) -> Bool {
  every name, before in earlier.by_name {
    @by_name.get(name) is some(after)
      and before.outbox.history().is_prefix_of(after.outbox.history())
      and before.outbox.text_floor() <= after.outbox.text_floor()
  }
}

// Whether each machine that is still here has all the messages that were waiting for it, in order.
pub spec fn Machines.keeps_waiting(self, earlier: Machines) -> Bool {
  every name, after in @by_name {
    if earlier.by_name.get(name) is some(before) {
      before.outbox.waiting.is_prefix_of(after.outbox.waiting)
    }
  }
}

// Every press and turn of the wheel that a machine has been given on its present connection.
pub spec fn Machines.typed_on(self, name: Str) -> [Message] {
  if @by_name.get(name) is some(machine) { machine.outbox.typed() } else { [] }
}

// Whether no machine has been given a press or a turn of the wheel since then.
pub spec fn Machines.has_no_input_since(self, earlier: Machines) -> Bool {
  every name, _ in @by_name { @typed_on(name) == earlier.typed_on(name) }
}

// Whether every machine is as it was, apart from those under the two pointers.
pub spec fn Machines.differs_only_under(self, from: Spot?, to: Spot?, earlier: Machines) -> Bool {
  every name: Text {
    is_on(from, name) or is_on(to, name) or identical(@by_name.get(name), earlier.by_name.get(name))
  }
}

// Returns those of the screens that are connected, in the same order.
pub fn Machines.screens_among(self, ids: [ScreenId]) -> List<Screen> {
  claim every screen in result { @has_screen(screen) }

  ids.filter_map(id => @screen(id))
}

// Chooses where the pointer goes once the screens have changed. It stays on its own screen if it
// can, or else on its own machine.
pub fn Machines.resting_place(self, pointer: Spot?, layout: Layout) -> Spot? {
  claim if result is some(spot) { @has_screen(spot.screen) } else { @has_no_screens() }
  claim if pointer is some(spot) and @has_screen(spot.screen) { result == spot }
  claim if pointer is some(spot) { is_on(result, spot.machine()) or @is_dark(spot.machine()) }

  if pointer is some(spot) {
    if @screen(spot.screen.id) is some(same) { return spot.scaled_to(same) }
    if @first_screen_of(spot.screen.id.machine) is some(first) { return first.center() }
  }

  // The pointer can't be moved off a screen that the layout leaves out, so those come last.
  if @screens_among(layout.screen_ids()).first() is some(first) { return first.center() }
  for name, _ in @by_name {
    if @first_screen_of(name) is some(first) { return first.center() }
  }

  none
}

fn Machines.first_screen_of(self, machine: Str) -> Screen? {
  @screen(ScreenId { machine, number: 1 })
}

// Tells the machines concerned that the pointer has moved. One that it leaves has its keys
// released.
pub fn Machines.announce_move(edit self, from: Spot?, to: Spot?) {
  proved require if from is some(spot) { @by_name.has(spot.machine()) }
  proved require if to is some(spot) { @by_name.has(spot.machine()) }
  claim @only_adds_to(old self)
  claim @keeps_waiting(old self)
  claim @has_no_input_since(old self)
  claim @has_same_screens_as(old self)
  claim @differs_only_under(from, to, old self)

  if from is some(start) and to is some(end) and start.machine() == end.machine() {
    if start != end { @by_name[end.machine()].outbox.post(:move(end)) }
    return
  }

  if from is some(start) {
    edit left = @by_name[start.machine()].outbox
    left.release_all()
    left.post(:leave)
  }

  if to is some(end) { @by_name[end.machine()].outbox.post(:enter(end)) }
}
