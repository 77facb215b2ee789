// The one Relay that all connections share. It's edited in place, since every movement of the mouse
// changes it. A panic in such an edit would end the process, so its modules have their guards
// proved.
must only panic explicitly

import tasks
import ./layout { Layout }
import ./relay { Delivery, Focus, Input, Relay }
import ./screens { Extent }

// Every change wakes every connection, which is cheap for the few machines that fit on a desk.
pub const changed = tasks.Notify.new()

// A claim can name this function, and can't name `wake_all`.
fn wake_connections() { changed.wake_all() }

pub shared port Hub = State {
  set_layout,
  refuse_layout,
  add_machine,
  remove_machine,
  set_screens,
  store_copy,
  has_output,
  is_too_slow,
  collect,
  add_desk,
  remove_desk,
  handle,
  focus,
  has_verdicts,
  collect_verdicts,
}

// What the desk is told when the layout file goes bad, and when it's good again.
pub type Verdict = refused | ok

pub type State {
  relay: Relay,
  has_desk: Bool = false,
  verdicts: List<Verdict> = [],  // Those that the desk has yet to be sent.
}
  // **No connection sleeps through a change.** The methods that are left out give no other
  // connection anything to do.
  claim every method except [add_machine, collect, add_desk, collect_verdicts] {
    if succeeds { wake_connections called }
  }

pub fn new(take layout: Layout) -> State { State { relay: Relay(layout) } }

fn State.set_layout(edit self, take layout: Layout) {
  if @has_desk and @relay.is_layout_refused { @verdicts.push(:ok) }
  @relay.set_layout(layout)
  wake_connections()
}

fn State.refuse_layout(edit self) {
  claim @relay.is_layout_refused

  if @has_desk and not @relay.is_layout_refused { @verdicts.push(:refused) }
  @relay.refuse_layout()
  wake_connections()
}

fn State.add_machine(edit self, name: Str) -> Bool { @relay.add_machine(name) }

fn State.remove_machine(edit self, name: Str) {
  @relay.remove_machine(name)
  wake_connections()
}

fn State.set_screens(edit self, name: Str, take extents: List<Extent>) {
  @relay.set_screens(name, extents)
  wake_connections()
}

fn State.store_copy(edit self, name: Str, take text: Text) {
  @relay.store_copy(name, text)
  wake_connections()
}

fn State.has_output(self, name: Str) -> Bool { @relay.has_output(name) }

fn State.is_too_slow(self, name: Str) -> Bool { @relay.is_too_slow(name) }

fn State.collect(edit self, name: Str) -> Delivery { @relay.collect(name) }

// Returns false if there's a desk already.
fn State.add_desk(edit self) -> Bool {
  if @has_desk { return false }
  @has_desk = true
  @verdicts = if @relay.is_layout_refused { [:refused] } else { [] }
  true
}

fn State.remove_desk(edit self) {
  @has_desk = false
  @relay.release_all()
  wake_connections()
}

fn State.handle(edit self, input: Input) fails relay.Refusal {
  @relay.handle(input)
  wake_connections()
}

fn State.focus(self) -> Focus? { @relay.focus() }

fn State.has_verdicts(self) -> Bool { not @verdicts.is_empty() }

fn State.collect_verdicts(edit self) -> List<Verdict> { replace(edit @verdicts, []) }
