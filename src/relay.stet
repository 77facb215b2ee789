// The relay's state, the rules that always hold of it, and what the layout and the machines'
// screens do to it. Nothing here or in its parts waits or reaches the network.
//
// A claim on the type or on a `pub` function is a rule, unless it says that it's for the prover.
// The main rules are in bold. A claim on a private function is only a step toward the rules.
must only panic explicitly

part relay/input, relay/applying, relay/delivery

import ./borders { Guards, Pushes }
import ./clipboards { Clip, Clipboards }
import ./keyboard { Key, is_modifier }
import ./layout { Layout }
import ./machines { Dismissal, Machine, Machines }
import ./outbox { Hold, Message, is_down, is_parting, is_typing, modifier_presses }
import ./screens { Axis, Distance, Extent, ScreenId, Slide, Spot, is_on }

const max_waiting_messages = 10_000
const pixels_to_resume = 100

// What the desk's moves add up to since a pause began.
data Pause { dx: Drift = 0, dy: Drift = 0 }
type Drift = Int where -pixels_to_resume < it < pixels_to_resume

// Returns none if this move ends the pause.
fn Pause.after_move(self, dx: Distance, dy: Distance) -> Pause? {
  Pause { dx: try Drift.of(@dx + dx), dy: try Drift.of(@dy + dy) }
}

// Where input goes.
pub data Focus { screen: ScreenId, is_paused: Bool, is_locked: Bool = false }

pub type Relay {
  layout: Layout,  // The last good one.
  // Set while the layout file is bad. She may have meant to move any machine to another client.
  pub readonly is_layout_refused: Bool = false,
  max_waiting: Size,  // How many messages may wait for a machine before it's too slow.
  machines: Machines = Machines {},
  pub readonly pointer: Spot? = none,
  // Set when the pointer is forced off a machine, until the user jumps or moves it far enough. What
  // she was typing is meant for that machine, and the next one may be another client's. It's set at
  // first too, since the relay may have been restarted as she typed.
  pause: Pause? = Pause {},
  is_locked: Bool = false,  // Whether she has locked the pointer to its machine.
  pushes: Pushes = Pushes {},
  // The keys that are down at the desk, in the order that she pressed them.
  pressed: List<Key> = [],
  clipboards: Clipboards = Clipboards(),
}
  // ### Keys
  // **No key is stuck.** A key is down on a machine only while the pointer is there and the user is
  // holding that key.
  claim every name, machine in @machines.by_name {
    every hold in machine.outbox.held { is_on(@pointer, name) and @pressed.has(hold.key) }
  }

  // **Only the desk can type.** Nothing else gives any machine a press or a turn of the wheel.
  claim every pub method except [handle] { @machines.has_no_input_since(old @machines) }

  // Only the desk changes which keys count as held.
  claim every pub method except [handle, release_all] { identical(@pressed, old @pressed) }

  // No key counts twice toward the limit.
  claim every key in @pressed { @pressed.count(other => other == key) == 1 }

  // ### The pointer

  // **The pointer is never lost.** It lies on a connected screen, unless there is none.
  claim if @pointer is some(spot) {
    @machines.has_screen(spot.screen)
  } else {
    @machines.has_no_screens()
  }

  // Only the desk moves the pointer while its screen is still there.
  claim every pub method except [handle] {
    if old @pointer is some(spot) and @machines.has_screen(spot.screen) { @pointer == spot }
  }

  // **Nothing but her input takes the pointer off a machine that still has a screen.**
  claim every pub method except [handle] {
    if old @pointer is some(spot) {
      is_on(@pointer, spot.machine()) or @machines.is_dark(spot.machine())
    }
  }

  // **She's never locked onto a machine that she didn't choose.** Away from her input, the lock
  // ends just when the pointer is forced off its machine.
  claim if @is_locked { @pause is none }
  claim every pub method except [handle] {
    @is_locked == (old @is_locked and not has_left(old @pointer, @pointer))
  }

  // Away from her input and a new layout, the pushes end just when the pointer's screen changes.
  claim every pub method except [handle, set_layout] {
    @pushes == if @pointer?.screen == (old @pointer)?.screen { old @pushes } else { Pushes {} }
  }

  // ### The pause

  // **Only she ends a pause.** Away from the desk's input, a pause begins afresh just when the
  // pointer is forced off its machine, and nothing else changes one. `handle` says what her input
  // does.
  claim every pub method except [handle] {
    if has_left(old @pointer, @pointer) { @has_just_paused() } else { @pause == old @pause }
  }

  // **She only types on a machine that she chose.** If the pointer comes to a machine in any other
  // way, from anywhere or from nowhere, input is paused, and no earlier move counts.
  claim every pub method except [handle] {
    if @pointer is some(spot) and not is_on(old @pointer, spot.machine()) { @has_just_paused() }
  }

  // So it's paused already while the pointer is nowhere.
  claim if @pointer is none { @has_just_paused() }

  // ### Messages

  // No message is taken back while its machine is connected, so a press can't be forgotten, and
  // none loses its place ahead of a text.
  // `remove_machine` claims the same of the machines that stay.
  claim every method except [remove_machine] { @machines.only_adds_to(old @machines) }

  // A message only leaves an outbox through `collect`, which hands it to the connection.
  claim every method except [collect] { @machines.keeps_waiting(old @machines) }

  // ### Text and the layout

  // **A connection only ever speaks for one group.** Unless a machine is being sent away, it has
  // been in its present group since it dialed in, so all that it reports was copied there.
  claim every pub method {
    every name, _ in @machines.by_name {
      if (old @machines).by_name.has(name) and not @machines.is_dismissed(name) {
        not (old @machines).is_dismissed(name)
          and @layout.group_of(name) == (old @layout).group_of(name)
      }
    }
  }

  // A group's text always comes from a machine that is in that group.
  claim every group, clip in @clipboards.latest { @layout.group_of(clip.source) == group }

  // Text only gets into a group by being copied there.
  claim every pub method except [store_copy] {
    every group, clip in @clipboards.latest { (old @clipboards).latest.get(group) == clip }
  }

  // Only a good layout ends a refusal, and nothing else begins one.
  claim every pub method except [set_layout, refuse_layout] {
    @is_layout_refused == old @is_layout_refused
  }

  // ### Steps for the prover

  // The limit that `handle`'s claims refer to is fixed.
  claim every method { @max_waiting == old @max_waiting }

// Whether the pointer was on a machine, and is no longer on that one.
spec fn has_left(before: Spot?, after: Spot?) -> Bool {
  before is some(spot) and not is_on(after, spot.machine())
}

// Whether input is paused, with no move counted yet.
spec fn Relay.has_just_paused(self) -> Bool {
  @pause is some(pause) and pause.dx == 0 and pause.dy == 0
}

// Tests pass a small limit, so that short sessions reach it.
pub fn Relay.new(take layout: Layout, max_waiting: Size = max_waiting_messages) -> Relay {
  Relay { layout, max_waiting }
}

pub fn Relay.focus(self) -> Focus? {
  Focus { screen: (try @pointer).screen.id, is_paused: @pause is not none, is_locked: @is_locked }
}

// ## The layout

// A machine whose group changes is sent away, to dial in again. Text may be on its way from there,
// and nothing would tell whether that was copied before the change or after it.
pub fn Relay.set_layout(edit self, take layout: Layout) {
  claim identical(@layout, old layout) and not @is_layout_refused
  claim @pushes == Pushes {}

  // Its new group's text goes behind all its messages so far.
  claim every name, machine in @machines.by_name {
    @layout.group_of(name) == (old @layout).group_of(name)
      or machine.outbox.text_floor() == machine.outbox.history().size
  }

  // No other machine is sent away.
  claim every name: Text {
    @layout.group_of(name) != (old @layout).group_of(name)
      or @machines.is_dismissed(name) == (old @machines).is_dismissed(name)
  }

  for name, edit machine in @machines.by_name {
    if layout.group_of(name) != @layout.group_of(name) {
      machine.dismissal = :regrouped
      machine.outbox.note_new_text()  // That of its new group.
    }
  }

  @clipboards.forget_regrouped(layout)
  @layout = layout
  @is_layout_refused = false
  @pushes = Pushes {}
}

pub fn Relay.refuse_layout(edit self) {
  claim identical(self, Relay { ..old self, is_layout_refused: true })

  @is_layout_refused = true
}

// ## Machines

// Adds a machine that has no screens yet. Returns false if it's connected already.
pub fn Relay.add_machine(edit self, name: Str) -> Bool {
  if @machines.by_name.has(name) { return false }
  @machines.by_name[name] = Machine {}
  true
}

pub fn Relay.remove_machine(edit self, name: Str) {
  claim not @machines.by_name.has(name)

  // Every other machine stays, with its screens and all its messages.
  claim every other, before in (old @machines).by_name {
    other == name
      or (@machines.by_name.get(other) is some(after)
        and after.extents == before.extents
        and before.outbox.history().is_prefix_of(after.outbox.history())
        and before.outbox.text_floor() <= after.outbox.text_floor())
  }

  if not @machines.by_name.has(name) { return }
  @set_screens(name, [])
  @machines.by_name.swap_remove(name)
  @clipboards.mark_unsent(name)
}

pub fn Relay.set_screens(edit self, name: Str, take extents: List<Extent>) {
  // A machine with no screens has had all its keys released.
  claim if (old extents).is_empty() {
    @machines.by_name.get(name) is some(emptied) and emptied.outbox.held.is_empty()
  }

  // Only this machine's screens change.
  claim every other, before in (old @machines).by_name {
    @machines.by_name.get(other)?.extents
      == if other == name { old extents } else { before.extents }
  }

  edit machine = @machines.by_name.get(name) else not_connected()
  machine.extents = extents
  place = @machines.resting_place(@pointer, @layout)
  if @pointer is some(spot) and not is_on(place, spot.machine()) {
    @pause = Pause {}
    @is_locked = false
  }

  if place?.screen != @pointer?.screen { @pushes = Pushes {} }
  @machines.announce_move(@pointer, place)
  @pointer = place
}

pub fn Relay.is_too_slow(self, name: Str) -> Bool {
  machine = @machines.by_name.get(name) else not_connected()
  machine.outbox.waiting.size > @max_waiting
}

fn not_connected() -> never { panic("a machine is only removed when its connection ends") }
