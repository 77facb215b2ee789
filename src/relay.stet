// The relay's state and its rules. Nothing here waits or reaches the network.
must only panic explicitly

import ./borders { Guards, Pushes }
import ./clipboards { Clip, Clipboards }
import ./keyboard { Key, is_modifier }
import ./layout { Layout }
import ./machines { Dismissal, Machine, Machines }
import ./outbox { Hold, Message, is_down, is_typing, modifier_presses }
import ./screens { Axis, Distance, Extent, ScreenId, Slide, Spot, is_on }

const max_pressed_keys = 256
const max_waiting_messages = 10_000
const pixels_to_resume = 100

// What the user does at the desk.
pub type Input =
  | move(dx: Distance, dy: Distance)
  | jump(ScreenId)
  | scroll(dx: Distance, dy: Distance)
  | down(Key)
  | up(Key)
  | lock
  | unlock

pub type Refusal = no_such_screen | too_many_keys | paused

// What the desk's moves add up to since a pause began.
data Pause { dx: Drift = 0, dy: Drift = 0 }
type Drift = Int where -pixels_to_resume < it < pixels_to_resume

// Returns none if this move ends the pause.
fn Pause.after_move(self, dx: Distance, dy: Distance) -> Pause? {
  Pause { dx: try Drift.of(@dx + dx), dy: try Drift.of(@dy + dy) }
}

// Where input goes.
pub data Focus { screen: ScreenId, is_paused: Bool, is_locked: Bool = false }

// What a machine is to be sent next. The text goes first, since the messages may paste it. The
// messages stop where a text is to follow. If there's a dismissal, its connection has to end.
pub data Delivery { clip: Clip?, messages: List<Message>, dismissal: Dismissal? }

pub type Relay {
  layout: Layout,  // The last good one.
  // Set while the layout file is bad. She may have meant to move any machine to another client.
  pub readonly is_layout_refused: Bool = false,
  max_waiting: Size,  // How many messages may wait for a machine before it's too slow.
  machines: Machines = Machines {},
  pub readonly pointer: Spot? = none,
  // Set when the pointer is forced off a machine, until the user jumps or moves it far enough. What
  // she was typing is meant for that machine, and the next one may be another client's. It's set at
  // first too, since the relay may have been restarted as she typed.
  pause: Pause? = Pause {},
  is_locked: Bool = false,  // Whether she has locked the pointer to its machine.
  pushes: Pushes = Pushes {},
  // The keys that are down at the desk, in the order that she pressed them.
  pressed: List<Key> = [],
  clipboards: Clipboards = Clipboards(),
}
  // **The pointer is never lost.** It lies on a connected screen, unless there is none.
  claim if @pointer is some(spot) {
    @machines.has_screen(spot.screen)
  } else {
    @machines.has_no_screens()
  }

  // **No key is stuck.** A key is down on a machine only while the pointer is there and the user is
  // holding that key.
  claim every name, machine in @machines.by_name {
    every hold in machine.outbox.held { is_on(@pointer, name) and @pressed.has(hold.key) }
  }

  // **Only she ends a pause.** Away from the desk's input, a pause begins afresh just when the
  // pointer is forced off its machine, and nothing else changes one. `handle` says what her input
  // does.
  claim every pub method except [handle] {
    if has_left(old @pointer, @pointer) { @has_just_paused() } else { @pause == old @pause }
  }

  // **She only types on a machine that she chose.** If the pointer comes to a machine in any other
  // way, from anywhere or from nowhere, input is paused, and no earlier move counts.
  claim every pub method except [handle] {
    if @pointer is some(spot) and not is_on(old @pointer, spot.machine()) { @has_just_paused() }
  }

  // So it's paused already while the pointer is nowhere.
  claim if @pointer is none { @has_just_paused() }

  // **Only the desk can type.** Nothing else gives any machine a press or a turn of the wheel.
  claim every pub method except [handle] { @machines.has_no_input_since(old @machines) }

  // Only the desk moves the pointer while its screen is still there.
  claim every pub method except [handle] {
    if old @pointer is some(spot) and @machines.has_screen(spot.screen) { @pointer == spot }
  }

  // **Nothing but her input takes the pointer off a machine that still has a screen.**
  claim every pub method except [handle] {
    if old @pointer is some(spot) {
      is_on(@pointer, spot.machine()) or @machines.is_dark(spot.machine())
    }
  }

  // **She's never locked onto a machine that she didn't choose.** Away from her input, the lock
  // ends just when the pointer is forced off its machine.
  claim if @is_locked { @pause is none }
  claim every pub method except [handle] {
    @is_locked == (old @is_locked and not has_left(old @pointer, @pointer))
  }

  // Away from her input and a new layout, the pushes end just when the pointer's screen changes.
  claim every pub method except [handle, set_layout] {
    @pushes == if @pointer?.screen == (old @pointer)?.screen { old @pushes } else { Pushes {} }
  }

  // No key counts twice toward the limit.
  claim every key in @pressed { @pressed.count(other => other == key) == 1 }

  // Only the desk changes which keys count as held.
  claim every pub method except [handle, release_all] { identical(@pressed, old @pressed) }

  // No message is taken back while its machine is connected, so a press can't be forgotten, and
  // none loses its place ahead of a text.
  // `remove_machine` claims the same of the machines that stay.
  claim every method except [remove_machine] { @machines.only_adds_to(old @machines) }

  // A message only leaves an outbox through `collect`, which hands it to the connection.
  claim every method except [collect] { @machines.keeps_waiting(old @machines) }

  // The limit that `handle`'s claims refer to is fixed.
  claim every method { @max_waiting == old @max_waiting }

  // Only a good layout ends a refusal, and nothing else begins one.
  claim every pub method except [set_layout, refuse_layout] {
    @is_layout_refused == old @is_layout_refused
  }

  // A group's text always comes from a machine that is in that group.
  claim every group, clip in @clipboards.latest { @layout.group_of(clip.source) == group }

  // **A connection only ever speaks for one group.** Unless a machine is being sent away, it has
  // been in its present group since it dialed in, so all that it reports was copied there.
  claim every pub method {
    every name, _ in @machines.by_name {
      if (old @machines).by_name.has(name) and not @machines.is_dismissed(name) {
        not (old @machines).is_dismissed(name)
          and @layout.group_of(name) == (old @layout).group_of(name)
      }
    }
  }

  // Text only gets into a group by being copied there.
  claim every pub method except [store_copy] {
    every group, clip in @clipboards.latest { (old @clipboards).latest.get(group) == clip }
  }

// Whether the pointer was on a machine, and is no longer on that one.
spec fn has_left(before: Spot?, after: Spot?) -> Bool {
  before is some(spot) and not is_on(after, spot.machine())
}

// Whether this input is the user choosing where the pointer is to be.
spec fn Relay.is_steered_by(self, input: Input) -> Bool {
  match input {
    :move(dx, dy) => @pointer is not none and (dx, dy) != (0, 0)
    :jump(id) =>
      @machines.by_name.get(id.machine) is some(machine) and 1 <= id.number <= machine.extents.size
    :scroll(_, _) | :down(_) | :up(_) | :lock | :unlock => false
  }
}

// Whether she's dragging on this machine, or has locked the pointer.
spec fn Relay.is_confined_to(self, name: Str) -> Bool {
  @is_locked or @machines.has_button_down(name)
}

// Whether the pointer is to be locked after this input, unless it's forced off its machine.
spec fn Relay.leaves_locked(self, input: Input) -> Bool {
  if input is :lock { @pause is none } else { @is_locked and input is not :unlock }
}

// Whether this input is a jump that succeeds, or gives a machine a `down`.
spec fn Relay.ends_pushes(self, input: Input) -> Bool {
  match input {
    :jump(_) => @is_steered_by(input)
    :down(_) => @pointer is some(spot) and @input_for(spot.machine(), input).size > 0
    :move(_, _) | :scroll(_, _) | :up(_) | :lock | :unlock => false
  }
}

// Whether input is paused, with no move counted yet.
spec fn Relay.has_just_paused(self) -> Bool {
  @pause is some(pause) and pause.dx == 0 and pause.dy == 0
}

// Whether `after` is what this input is to leave of the pause. A jump ends it, and so do moves that
// add up to 100 pixels either way.
spec fn Relay.leaves_pause(self, input: Input, after: Pause?) -> Bool {
  if not @is_steered_by(input) { return after == @pause }
  if input is :move(dx, dy)
      and @pause is some(before)
      and -100 < before.dx + dx < 100
      and -100 < before.dy + dy < 100 {
    return after is some(sums) and sums.dx == before.dx + dx and sums.dy == before.dy + dy
  }

  after is none
}

// Whether every machine has room for another message, and for any modifiers that this input could
// bring it.
spec fn Relay.has_room_for(self, input: Input) -> Bool {
  every name, machine in @machines.by_name {
    machine.outbox.waiting.size + @modifiers_for(name, input).size < @max_waiting
  }
}

// Whether too many messages are waiting for the machine under the pointer.
spec fn Relay.is_overrun(self) -> Bool {
  @pointer is some(spot)
    and @machines.by_name.get(spot.machine()) is some(machine)
    and machine.outbox.waiting.size > @max_waiting
}

// The presses and turns of the wheel that this input is to give a machine.
spec fn Relay.input_for(self, name: Str, input: Input) -> [Message] {
  if @pause is not none or not is_on(@pointer, name) { return [] }
  machine = @machines.by_name.get(name) else return []
  match input {
    :scroll(dx, dy) => [:mouse(:scroll(dx, dy))]
    :down(key) => {
      sent = @layout.translation_for(name).apply(key)
      is_new = not @pressed.has(key) and not machine.outbox.held.any(hold => hold.sent == sent)
      if is_new and @pressed.size < max_pressed_keys { [:down(sent)] } else { [] }
    }
    :move(_, _) | :jump(_) | :up(_) | :lock | :unlock => []
  }
}

// The keys that are to be down at the desk after this input, unless it's refused.
spec fn Relay.pressed_after(self, input: Input) -> [Key] {
  match input {
    :down(key) => if @pressed.has(key) { @pressed } else { @pressed + [key] }
    :up(key) => @pressed.filter(other => other != key)
    :move(_, _) | :jump(_) | :scroll(_, _) | :lock | :unlock => @pressed
  }
}

// Whether her modifiers are to follow, if this input takes the pointer to this machine. They don't
// if it's there already, or if a pause goes on.
spec fn Relay.brings_modifiers(self, name: Str, input: Input) -> Bool {
  @is_steered_by(input) and not is_on(@pointer, name) and @leaves_pause(input, none)
}

// The presses that this input is to give a machine, if it takes the pointer there.
spec fn Relay.modifiers_for(self, name: Str, input: Input) -> [Message] {
  if not @brings_modifiers(name, input) { return [] }
  modifier_presses(@pressed, @layout.translation_for(name))
}

// Whether the desk's last input left the pointer on this machine, or would have if that hadn't then
// lost its screens for being too slow.
spec fn Relay.has_reached(self, name: Str, earlier: Machines) -> Bool {
  if @machines.has_same_screens_as(earlier) {
    is_on(@pointer, name)
  } else {
    @machines.is_dark(name) and not earlier.is_dark(name)
  }
}

// Whether each modifier that she's holding is holding its translation down on this machine.
spec fn Relay.holds_modifiers_on(self, name: Str) -> Bool {
  @machines.by_name.get(name) is some(machine) and every key in @pressed {
    if is_modifier(key) {
      machine.outbox.held.has(Hold { key, sent: @layout.translation_for(name).apply(key) })
    }
  }
}

// Whether a machine has a text due, with no earlier message or held key to wait for.
spec fn Relay.is_text_next(self, name: Str) -> Bool {
  @machines.by_name.get(name) is some(machine)
    and @clip_due(name) is some(clip)
    and machine.outbox.ahead_of_text == 0
    and not (clip.text.value.size > 10_000 and is_typing(machine.outbox.collected))
}

// Tests pass a small limit, so that short sessions reach it.
pub fn Relay.new(take layout: Layout, max_waiting: Size = max_waiting_messages) -> Relay {
  Relay { layout, max_waiting }
}

// A machine whose group changes is sent away, to dial in again. Text may be on its way from there,
// and nothing would tell whether that was copied before the change or after it.
pub fn Relay.set_layout(edit self, take layout: Layout) {
  claim identical(@layout, old layout) and not @is_layout_refused
  claim @pushes == Pushes {}

  // Its new group's text goes behind all its messages so far.
  claim every name, machine in @machines.by_name {
    @layout.group_of(name) == (old @layout).group_of(name)
      or machine.outbox.text_floor() == machine.outbox.history().size
  }

  // No other machine is sent away.
  claim every name: Text {
    @layout.group_of(name) != (old @layout).group_of(name)
      or @machines.is_dismissed(name) == (old @machines).is_dismissed(name)
  }

  for name, edit machine in @machines.by_name {
    if layout.group_of(name) != @layout.group_of(name) {
      machine.dismissal = :regrouped
      machine.outbox.note_new_text()  // That of its new group.
    }
  }

  @clipboards.forget_regrouped(layout)
  @layout = layout
  @is_layout_refused = false
  @pushes = Pushes {}
}

pub fn Relay.refuse_layout(edit self) {
  claim identical(self, Relay { ..old self, is_layout_refused: true })

  @is_layout_refused = true
}

pub fn Relay.focus(self) -> Focus? {
  Focus { screen: (try @pointer).screen.id, is_paused: @pause is not none, is_locked: @is_locked }
}

// ## Machines

// Adds a machine that has no screens yet. Returns false if it's connected already.
pub fn Relay.add_machine(edit self, name: Str) -> Bool {
  if @machines.by_name.has(name) { return false }
  @machines.by_name[name] = Machine {}
  true
}

pub fn Relay.remove_machine(edit self, name: Str) {
  claim not @machines.by_name.has(name)

  // Every other machine stays, with its screens and all its messages.
  claim every other, before in (old @machines).by_name {
    other == name
      or (@machines.by_name.get(other) is some(after)
        and after.extents == before.extents
        and before.outbox.history().is_prefix_of(after.outbox.history())
        and before.outbox.text_floor() <= after.outbox.text_floor())
  }

  if not @machines.by_name.has(name) { return }
  @set_screens(name, [])
  @machines.by_name.swap_remove(name)
  @clipboards.mark_unsent(name)
}

pub fn Relay.set_screens(edit self, name: Str, take extents: List<Extent>) {
  // A machine with no screens has had all its keys released.
  claim if (old extents).is_empty() {
    @machines.by_name.get(name) is some(emptied) and emptied.outbox.held.is_empty()
  }

  // Only this machine's screens change.
  claim every other, before in (old @machines).by_name {
    @machines.by_name.get(other)?.extents
      == if other == name { old extents } else { before.extents }
  }

  // Input is paused whenever this takes the pointer off a machine.
  claim if old @pointer is some(spot) { is_on(@pointer, spot.machine()) or @pause is not none }

  edit machine = @machines.by_name.get(name) else not_connected()
  machine.extents = extents
  place = @machines.resting_place(@pointer, @layout)
  if @pointer is some(spot) and not is_on(place, spot.machine()) {
    @pause = Pause {}
    @is_locked = false
  }

  if place?.screen != @pointer?.screen { @pushes = Pushes {} }
  @machines.announce_move(@pointer, place)
  @pointer = place
}

pub fn Relay.store_copy(edit self, name: Str, take text: Text) {
  // The text is kept for this machine's group, and for no other.
  claim if @layout.group_of(name) is some(group) and not @machines.is_dismissed(name) {
    @clipboards.latest.get(group) is some(clip)
      and clip.source == name
      and clip.text.value == old text
  }

  claim every other: Text {
    @layout.group_of(name) == other
      or @clipboards.latest.get(other) == (old @clipboards).latest.get(other)
  }

  // Every message that a machine in the group has been given so far is to go before the text.
  claim if @layout.group_of(name) is some(group) and not @machines.is_dismissed(name) {
    every member, machine in @machines.by_name {
      if @layout.group_of(member) == group {
        machine.outbox.text_floor() == machine.outbox.history().size
      }
    }
  }

  claim every other: Text {
    (@layout.group_of(name) is some(group) and @layout.group_of(other) == group)
      or identical(@machines.by_name.get(other), (old @machines).by_name.get(other))
  }

  // A machine that is being sent away may have been another client's when this was copied.
  claim if (old @machines).is_dismissed(name) { identical(self, old self) }

  if @machines.is_dismissed(name) { return }
  group = @layout.group_of(name) else return
  @clipboards.store(group, name, text)
  for member, edit machine in @machines.by_name {
    if @layout.group_of(member) == group { machine.outbox.note_new_text() }
  }
}

// A connection sleeps until this is true, so it has to agree with `collect`.
pub fn Relay.has_output(self, name: Str) -> Bool {
  claim result == (@has_messages(name) or @is_text_next(name) or @machines.is_dismissed(name))

  @has_messages(name) or @text_turn(name) == 0 or @machines.is_dismissed(name)
}

pub fn Relay.is_too_slow(self, name: Str) -> Bool {
  machine = @machines.by_name.get(name) else not_connected()
  machine.outbox.waiting.size > @max_waiting
}

pub fn Relay.collect(edit self, name: Str) -> Delivery {
  // **Text stays with its client.** It only goes to a machine in the group where it was copied, and
  // only while the machine that it came from is still in that group too.
  claim if result.clip is some(clip) {
    @layout.machines.get(name)?.group == clip.group
      and @layout.machines.get(clip.source)?.group == clip.group
  }

  // It's that group's own text.
  claim if result.clip is some(clip) { (old @clipboards).latest.get(clip.group) == clip }

  // **No text is handed out while the layout is refused.**
  claim if old @is_layout_refused { result.clip is none }

  // **No long text comes between a key's press and its release,** unless that key is a modifier.
  claim if result.clip is some(clip) and clip.text.value.size > 10_000 {
    (old @machines).by_name.get(name) is some(machine) and every key: Key {
      is_modifier(key) or not is_down(machine.outbox.collected, key)
    }
  }

  // **No text goes ahead of the messages that came before it.**
  claim if result.clip is not none {
    (old @machines).by_name.get(name) is some(machine)
      and machine.outbox.collected.size >= machine.outbox.text_floor()
  }

  // The machine gets the messages that were waiting for it, in order, and none of another's. Some
  // are only left if a text is to go first.
  claim (old @machines).by_name.get(name) is some(before)
    and @machines.by_name.get(name) is some(after)
    and before.outbox.waiting == result.messages + after.outbox.waiting
  claim if @has_messages(name) { @is_text_next(name) }
  claim (result.clip is not none) == (old self).is_text_next(name)
  claim every other: Text {
    other == name or identical(@machines.by_name.get(other), (old @machines).by_name.get(other))
  }

  // Its connection neither sleeps while there's something to send, nor spins when there isn't.
  claim (old self).has_output(name)
    == (result.clip is not none or not result.messages.is_empty() or result.dismissal is not none)
  claim if @has_output(name) returns is_awake {
    is_awake == (result.dismissal is not none or @is_text_next(name))
  }

  claim if @is_text_next(name) { result.clip is none and not result.messages.is_empty() }

  // A text is left here until the messages ahead of it have been sent, so that it still obeys a
  // change of group or a refusal.
  turn = @text_turn(name)
  clip: Clip? = if turn == 0 { @clip_due(name) } else { none }
  if clip is some(due) { @clipboards.mark_sent(name, due) }
  edit machine = @machines.by_name.get(name) else not_connected()
  count = if turn is some(ahead) and ahead > 0 { ahead } else { machine.outbox.waiting.size }
  Delivery { clip, messages: machine.outbox.collect(count), dismissal: machine.dismissal }
}

// **A machine outside the group can't even tell that something was copied.** Only the prover uses
// this.
pub fn keeps_copy_hidden(
  take relay: Relay,
  copier: Str,
  text: Str,
  outsider: Str,
) -> ProofOnly<Bool> fails nothing {
  claim result

  group = relay.layout.machines.get(copier)?.group
  if group is not none and group == relay.layout.machines.get(outsider)?.group {
    return proof_only(true)
  }

  var with_copy = copy relay, without = relay
  with_copy.store_copy(copier, text)
  prove identical(with_copy.machines.by_name.get(outsider), without.machines.by_name.get(outsider))
  prove identical(with_copy.clip_due(outsider), without.clip_due(outsider))
  prove with_copy.text_turn(outsider) == without.text_turn(outsider)
  seen = (with_copy.focus(), with_copy.has_output(outsider), with_copy.collect(outsider))
  usual = (without.focus(), without.has_output(outsider), without.collect(outsider))
  proof_only(identical(seen, usual))
}

fn Relay.has_messages(self, name: Str) -> Bool {
  machine = @machines.by_name.get(name) else not_connected()
  not machine.outbox.waiting.is_empty()
}

// Text follows the pointer. A machine with messages waiting has just had the pointer, even if that
// has since moved on. Text never waits in an outbox, where it could outlast a change of group.
fn Relay.clip_due(self, name: Str) -> read Clip? {
  if @is_layout_refused or not (is_on(@pointer, name) or @has_messages(name)) { return none }
  @clipboards.news_for(name, try @layout.group_of(name))
}

// Returns how many messages a machine is to be sent before its text, or none if it has no text due
// or that has to wait for a release.
fn Relay.text_turn(self, name: Str) -> Size? {
  clip = try @clip_due(name)
  machine = @machines.by_name.get(name) else not_connected()
  machine.outbox.turn_for_text(clip.is_long())
}

fn not_connected() -> never { panic("a machine is only removed when its connection ends") }

// ## The desk

pub fn Relay.handle(edit self, input: Input) {
  // **What she types goes only to the machine under the pointer,** and nowhere during a pause.
  claim every name: Text {
    (is_on(old @pointer, name) and (old @pause) is none)
      or (@has_reached(name, old @machines) and (old self).brings_modifiers(name, input))
      or @machines.typed_on(name) == (old @machines).typed_on(name)
  }

  // It does arrive there, once. Nothing else is typed but the modifiers that follow the pointer.
  claim every name: Text {
    @machines.typed_on(name)
      == (old @machines).typed_on(name)
        + (old self).input_for(name, input)
        + if @has_reached(name, old @machines) { (old self).modifiers_for(name, input) } else { [] }
  }

  // **A modifier that she's holding works on the machine that the pointer enters,** unless input is
  // paused.
  claim if @pointer is some(spot) and not is_on(old @pointer, spot.machine()) and @pause is none {
    @holds_modifiers_on(spot.machine())
  }

  // **No other key is ever pressed on a machine unless she presses it while the pointer is there.**
  claim every name: Text {
    every message in @machines.typed_on(name)[(old @machines).typed_on(name).size..] {
      if message is :down(key) and not is_modifier(key) {
        input == :down(key) and is_on(old @pointer, name)
      }
    }
  }

  // A key counts as held from when she presses it until she lets go.
  claim every key: Key {
    fails
      or @pressed.has(key)
        == (input == :down(key) or ((old @pressed).has(key) and input != :up(key)))
  }

  // The held keys stay in the order that she pressed them.
  claim fails or @pressed == (old self).pressed_after(input)

  // No other machine hears of it at all, unless one has fallen too far behind.
  claim if (old self).has_room_for(input) {
    @machines.differs_only_under(old @pointer, @pointer, old @machines)
  }

  // Only she moves the pointer, unless a machine has fallen too far behind.
  claim if not (old self).is_steered_by(input) and (old self).has_room_for(input) {
    @pointer == old @pointer
  }

  // A refusal changes nothing, and there are just three reasons for one.
  claim if fails { identical(self, old self) }
  claim fails == match input {
    :jump(_) => not (old self).is_steered_by(input)
    :down(key) => not (old @pressed).has(key) and (old @pressed).size >= max_pressed_keys
    :lock => (old @pause) is not none or (old @pointer) is none
    :move(_, _) | :scroll(_, _) | :up(_) | :unlock => false
  }

  // Input that doesn't steer the pointer leaves a pause as it is.
  claim if not (old self).is_steered_by(input) {
    if has_left(old @pointer, @pointer) { @has_just_paused() } else { @pause == old @pause }
  }

  // **A pause lasts until she jumps, or her moves add up to 100 pixels.** But if this takes the
  // screens from a machine that has fallen too far behind, a new one begins.
  claim if @machines.has_same_screens_as(old @machines) {
    (old self).leaves_pause(input, @pause)
  } else {
    @has_just_paused() and not (old self).has_room_for(input)
  }

  // **A drag or a lock keeps the pointer on its machine,** unless she jumps or it loses its
  // screens.
  claim if old @pointer is some(spot) and (old self).is_confined_to(spot.machine()) {
    is_on(@pointer, spot.machine()) or input is :jump(_) or @machines.is_dark(spot.machine())
  }

  // **She's never trapped.** A jump reaches any connected screen, unless it makes that machine too
  // slow.
  claim if input is :jump(id) and (old self).is_steered_by(input) {
    @pointer?.screen.id == id or @machines.is_dark(id.machine)
  }

  // Only she locks and unlocks, and only the loss of a machine's screens ends a lock for her.
  claim @is_locked
    == (@machines.has_same_screens_as(old @machines) and (old self).leaves_locked(input))

  // Apart from a move, only a jump, a `down` that's sent or a machine's being too slow ends a push.
  claim if input is not :move(_, _) and @machines.has_same_screens_as(old @machines) {
    @pushes == if (old self).ends_pushes(input) { Pushes {} } else { old @pushes }
  }

  claim @machines.has_same_screens_as(old @machines) or @pushes == Pushes {}

  @apply(input)
  prove (old self).is_steered_by(input) or (@pointer == old @pointer and @pause == old @pause)
  spec applied = self
  @abandon_if_too_slow()
  prove @machines.has_same_screens_as(old @machines) == not applied.is_overrun()
}

fn Relay.apply(edit self, input: Input) {
  // Only the machine under the pointer hears of input, and just a move or a jump changes which
  // machine that is.
  claim @machines.differs_only_under(old @pointer, @pointer, old @machines)
  claim input is :move(_, _) | :jump(_) or @pointer == old @pointer

  // While input is paused, no machine gets a press or a scroll.
  claim if (old @pause) is not none and input is :down(_) | :scroll(_, _) {
    identical(@machines, old @machines)
  }

  // Otherwise a new press does arrive, translated, if there's room for another key.
  claim if input is :down(key)
      and not (old @pressed).has(key)
      and (old @pressed).size < max_pressed_keys {
    if @pointer is some(spot) and (old @pause) is none {
      sent = @layout.translation_for(spot.machine()).apply(key)
      @machines.by_name.get(spot.machine()) is some(machine)
        and machine.outbox.held.has(Hold { key, sent })
    }
  }

  // A key that she lets go of no longer counts as held.
  claim if input is :up(key) { not @pressed.has(key) }

  // `handle` relies on these.
  claim @machines.has_same_screens_as(old @machines)
  claim every name: Text {
    @machines.is_dismissed(name) == (old @machines).is_dismissed(name)
  }

  claim fails or @pressed == (old self).pressed_after(input)
  claim (old self).leaves_pause(input, @pause)
  claim @is_locked == (old self).leaves_locked(input)
  claim if old @pointer is some(spot) and (old self).is_confined_to(spot.machine()) {
    is_on(@pointer, spot.machine()) or input is :jump(_)
  }

  claim if input is :jump(id) and succeeds { @pointer?.screen.id == id }
  claim if input is not :move(_, _) {
    @pushes == if (old self).ends_pushes(input) { Pushes {} } else { old @pushes }
  }

  claim if (old self).has_room_for(input) { not @is_overrun() }
  claim if input is :move(_, _) | :jump(_) {
    every name: Text {
      @machines.typed_on(name)
        == (old @machines).typed_on(name)
          + if is_on(@pointer, name) { (old self).modifiers_for(name, input) } else { [] }
    }
  }

  claim if input is not :move(_, _) | :jump(_) {
    every name: Text {
      @machines.typed_on(name) == (old @machines).typed_on(name) + (old self).input_for(name, input)
    }
  }

  claim if @pointer is some(spot) and not is_on(old @pointer, spot.machine()) and @pause is none {
    @holds_modifiers_on(spot.machine())
  }

  match input {
    :move(dx, dy) => if @pointer is some(spot) and (dx != 0 or dy != 0) {
      (end, pushes) = @travel(spot, dx, dy)
      if @pause is some(pause) { @pause = pause.after_move(dx, dy) }
      @put_pointer(end)
      @pushes = pushes
    }
    :jump(id) => {
      screen = @machines.screen(id) else fail Refusal.no_such_screen
      @pause = none
      @put_pointer(screen.center())
      @pushes = Pushes {}
    }
    :scroll(dx, dy) => if @pointer is some(spot) and @pause is none {
      @machines.by_name[spot.machine()].outbox.post(:scroll(dx, dy))

      // Without this step, the claim on what's typed takes a long search.
      prove every name: Text {
        @machines.typed_on(name)
          == (old @machines).typed_on(name) + (old self).input_for(name, input)
      }
    }
    :down(key) => @press(key)
    :up(key) => @release(key)
    :lock => {
      if @pause is not none { fail Refusal.paused }  // That includes when there's no pointer.
      @is_locked = true
    }
    :unlock => @is_locked = false
  }
}

// Dropping a slow machine's messages could lose a release, so it loses the pointer instead.
fn Relay.abandon_if_too_slow(edit self) {
  claim if (old self).is_overrun() { @has_just_paused() } else { identical(self, old self) }
  claim @machines.has_no_input_since(old @machines)
  claim @machines.has_same_screens_as(old @machines) == not (old self).is_overrun()
  claim has_left(old @pointer, @pointer) == (old self).is_overrun()
  claim if (old self).is_overrun() { @pushes == Pushes {} }
  claim if old @pointer is some(spot) { @pointer == spot or @machines.is_dark(spot.machine()) }
  claim every other: Text {
    @has_reached(other, old @machines) == is_on(old @pointer, other)
  }

  claim every other: Text {
    @machines.is_dismissed(other) or not (old @machines).is_dismissed(other)
  }

  name: Text = (@pointer else return).machine()
  if @is_too_slow(name) {
    @machines.by_name[name].dismissal = :too_slow
    @set_screens(name, [])
  }
}

// Releases every key, for when the desk has gone and can't report their releases.
pub fn Relay.release_all(edit self) {
  claim @pressed.is_empty()

  if @pointer is some(spot) { @machines.by_name[spot.machine()].outbox.release_all() }
  @pressed.clear()
}

fn Relay.press(edit self, key: Key) {
  claim every name: Text {
    @machines.typed_on(name)
      == (old @machines).typed_on(name) + (old self).input_for(name, :down(key))
  }

  claim if (old self).has_room_for(:down(key)) { not @is_overrun() }

  // This is the desk's own auto-repeat, which mustn't follow the pointer to another machine.
  if @pressed.has(key) { return }

  if @pressed.size >= max_pressed_keys { fail Refusal.too_many_keys }
  @pressed.push(key)
  if @pointer is some(spot) and @pause is none {
    sent = @layout.translation_for(spot.machine()).apply(key)
    if @machines.by_name[spot.machine()].outbox.press(key, sent) { @pushes = Pushes {} }
  }
}

fn Relay.release(edit self, key: Key) {
  claim @machines.has_no_input_since(old @machines)
  claim if (old self).has_room_for(:up(key)) { not @is_overrun() }

  if @pointer is some(spot) { @machines.by_name[spot.machine()].outbox.release(key) }
  @pressed.retain(other => other != key)
}

// Returns where a move takes the pointer, along the row and then the column, and the pushes that it
// leaves. A push only counts on the screen where it was made.
fn Relay.travel(self, spot: Spot, dx: Distance, dy: Distance) -> (Spot, Pushes) {
  claim result.0.screen == spot.screen or @machines.has_screen(result.0.screen)
  claim if @is_confined_to(spot.machine()) { result.0.machine() == spot.machine() }

  machine = @machines.by_name.get(spot.machine()) else not_connected()
  guards = Guards { layout: @layout, is_confined: @is_locked or machine.outbox.is_dragging(), dy }
  row = @slide(spot, :horizontal, dx, guards, @pushes.across)
  earlier_down = if row.spot.screen == spot.screen { @pushes.down } else { 0 }
  column = @slide(row.spot, :vertical, dy, guards, earlier_down)
  across = if column.spot.screen == row.spot.screen { row.push } else { 0 }
  (column.spot, Pushes { across, down: column.push })
}

// Screens that aren't connected are passed over, so their neighbors share an edge.
fn Relay.slide(
  self,
  spot: Spot,
  axis: Axis,
  distance: Distance,
  guards: Guards,
  push: Distance,
) -> Slide {
  claim result.spot.screen == spot.screen or @machines.has_screen(result.spot.screen)
  claim if guards.is_confined { result.spot.machine() == spot.machine() }

  line = @machines.screens_among(@layout.line_through(spot.screen.id, axis))
  start =
    line.find(spot.screen) else return spot.slid(axis, distance, [spot.screen], 0, guards, push)
  spot.slid(axis, distance, line, start, guards, push)
}

// The modifiers that she's holding follow the pointer to another machine, unless input is paused.
// So if this input ends a pause, that has to come first.
fn Relay.put_pointer(edit self, take spot: Spot) {
  proved require @machines.has_screen(spot.screen)
  spec entered = (old spot).machine()
  spec is_followed = (old @pause) is none and not is_on(old @pointer, entered)
  spec presses = if is_followed {
    modifier_presses(old @pressed, (old @layout).translation_for(entered))
  } else {
    []
  }

  claim @pointer == old spot
  claim @machines.has_same_screens_as(old @machines)
  claim every name: Text {
    @machines.typed_on(name)
      == (old @machines).typed_on(name) + if name == entered { presses } else { [] }
  }

  claim if is_followed { @holds_modifiers_on(entered) }
  claim if (old @machines).by_name[entered].outbox.waiting.size + presses.size < @max_waiting {
    not @is_overrun()
  }

  // The presses come straight after `enter`.
  claim if not is_on(old @pointer, entered) {
    @machines.by_name[entered].outbox.waiting
      == (old @machines).by_name[entered].outbox.waiting + [:mouse(:enter(old spot))] + presses
  }

  claim @machines.differs_only_under(old @pointer, @pointer, old @machines)

  @machines.announce_move(@pointer, spot)
  if @pause is none and not is_on(@pointer, spot.machine()) {
    translation = @layout.translation_for(spot.machine())
    @machines.by_name[spot.machine()].outbox.press_modifiers(@pressed, translation)
  }

  @pointer = spot
}
