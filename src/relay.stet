// The relay's state and its rules. Nothing here waits or reaches the network.
must only panic explicitly

import ./layout { Layout }
import ./machines { Machine, Machines }
import ./outbox { Message }
import ./screens { Axis, Distance, Extent, ScreenId, Spot }

// What the user does at the desk.
pub type Input = move(dx: Distance, dy: Distance) | jump(ScreenId)

pub data NoSuchScreen {}

pub type Relay {
  layout: Layout,
  machines: Machines = Machines {},
  pub readonly pointer: Spot? = none,
}
  // **The pointer is never lost.** It lies on a connected screen, unless there is none.
  claim if @pointer is some(spot) {
    @machines.has_screen(spot.screen)
  } else {
    @machines.has_no_screens()
  }

pub fn Relay.new(take layout: Layout) -> Relay { Relay { layout } }

// ## Machines

// Adds a machine that has no screens yet. Returns false if it's connected already.
pub fn Relay.add_machine(edit self, name: Str) -> Bool {
  if @machines.by_name.has(name) { return false }
  @machines.by_name[name] = Machine {}
  true
}

pub fn Relay.remove_machine(edit self, name: Str) {
  if not @machines.by_name.has(name) { return }
  @set_screens(name, [])
  @machines.by_name.swap_remove(name)
}

pub fn Relay.set_screens(edit self, name: Str, take extents: List<Extent>) {
  edit machine = @machines.by_name.get(name) else not_connected()
  machine.extents = extents
  place = @machines.resting_place(@pointer, @layout)
  @machines.announce_move(@pointer, place)
  @pointer = place
}

pub fn Relay.has_output(self, name: Str) -> Bool {
  machine = @machines.by_name.get(name) else not_connected()
  not machine.outbox.waiting.is_empty()
}

// Returns what the machine is to be sent next.
pub fn Relay.collect(edit self, name: Str) -> List<Message> {
  edit machine = @machines.by_name.get(name) else not_connected()
  machine.outbox.collect()
}

fn not_connected() -> never { panic("a machine is only removed when its connection ends") }

// ## The desk

pub fn Relay.handle(edit self, input: Input) {
  match input {
    :move(dx, dy) => if @pointer is some(spot) {
      @put_pointer(@slide(@slide(spot, :horizontal, dx), :vertical, dy))
    }
    :jump(id) => @put_pointer((@machines.screen(id) else fail NoSuchScreen {}).center())
  }
}

// Screens that aren't connected are passed over, so their neighbors share an edge.
fn Relay.slide(self, spot: Spot, axis: Axis, distance: Distance) -> Spot {
  claim result.screen == spot.screen or @machines.has_screen(result.screen)

  line = @machines.screens_among(@layout.line_through(spot.screen.id, axis))
  start = line.find(spot.screen) else return spot.slid(axis, distance, [spot.screen], 0)
  spot.slid(axis, distance, line, start)
}

fn Relay.put_pointer(edit self, take spot: Spot) {
  proved require @machines.has_screen(spot.screen)

  @machines.announce_move(@pointer, spot)
  @pointer = spot
}
