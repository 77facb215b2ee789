// The one Relay that all connections share. It's edited in place, since every movement of the mouse
// changes it. A panic in such an edit would end the process, so its modules have their guards
// proved.
must only panic explicitly

import tasks
import ./layout { Layout }
import ./relay { Delivery, Focus, Input, Relay }
import ./screens { Extent }

// Every change wakes every connection, which is cheap for the few machines that fit on a desk.
pub const changed = tasks.Notify.new()

// A claim can name this function, and can't name `wake_all`.
fn wake_connections() { changed.wake_all() }

pub shared port Hub = State {
  set_layout,
  add_machine,
  remove_machine,
  set_screens,
  store_copy,
  has_output,
  collect,
  add_desk,
  remove_desk,
  handle,
  focus,
}

pub type State { relay: Relay, has_desk: Bool = false }
  // **No connection sleeps through a change.** The methods that are left out give no other
  // connection anything to do.
  claim every method except [add_machine, collect, add_desk] {
    if succeeds { wake_connections called }
  }

pub fn new(take layout: Layout) -> State { State { relay: Relay(layout) } }

fn State.set_layout(edit self, take layout: Layout) {
  @relay.set_layout(layout)
  wake_connections()
}

fn State.add_machine(edit self, name: Str) -> Bool { @relay.add_machine(name) }

fn State.remove_machine(edit self, name: Str) {
  @relay.remove_machine(name)
  wake_connections()
}

fn State.set_screens(edit self, name: Str, take extents: List<Extent>) {
  @relay.set_screens(name, extents)
  wake_connections()
}

fn State.store_copy(edit self, name: Str, take text: Text) {
  @relay.store_copy(name, text)
  wake_connections()
}

fn State.has_output(self, name: Str) -> Bool { @relay.has_output(name) }

fn State.collect(edit self, name: Str) -> Delivery { @relay.collect(name) }

// Returns false if there's a desk already.
fn State.add_desk(edit self) -> Bool { not replace(edit @has_desk, true) }

fn State.remove_desk(edit self) {
  @has_desk = false
  @relay.release_all()
  wake_connections()
}

fn State.handle(edit self, input: Input) fails relay.Refusal {
  @relay.handle(input)
  wake_connections()
}

fn State.focus(self) -> Focus? { @relay.focus() }
