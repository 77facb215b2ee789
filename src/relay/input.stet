// What the desk's input may do. The rules are the claims of `handle`, and applying.stet carries
// them out.
part of relay

const max_pressed_keys = 256

// What the user does at the desk.
pub type Input =
  | move(dx: Distance, dy: Distance)
  | jump(ScreenId)
  | scroll(dx: Distance, dy: Distance)
  | down(Key)
  | up(Key)
  | lock
  | unlock

pub type Refusal = no_such_screen | too_many_keys | paused

// Releases every key, for when the desk has gone and can't report their releases.
pub fn Relay.release_all(edit self) {
  claim @pressed.is_empty()

  if @pointer is some(spot) { @machines.by_name[spot.machine()].outbox.release_all() }
  @pressed.clear()
}

pub fn Relay.handle(edit self, input: Input) {
  // ### Keys

  // **What she types goes only to the machine under the pointer,** and nowhere during a pause.
  claim every name: Text {
    (is_on(old @pointer, name) and (old @pause) is none)
      or (@has_reached(name, old @machines) and (old self).brings_modifiers(name, input))
      or @machines.typed_on(name) == (old @machines).typed_on(name)
  }

  // It does arrive there, once. Nothing else is typed but the modifiers that follow the pointer.
  claim every name: Text {
    @machines.typed_on(name)
      == (old @machines).typed_on(name)
        + (old self).input_for(name, input)
        + if @has_reached(name, old @machines) { (old self).modifiers_for(name, input) } else { [] }
  }

  // **A modifier that she's holding works on the machine that the pointer enters,** unless input is
  // paused.
  claim if @pointer is some(spot) and not is_on(old @pointer, spot.machine()) and @pause is none {
    @holds_modifiers_on(spot.machine())
  }

  // **No other key is ever pressed on a machine unless she presses it while the pointer is there.**
  claim every name: Text {
    every message in @machines.typed_on(name)[(old @machines).typed_on(name).size..] {
      if message is :down(key) and not is_modifier(key) {
        input == :down(key) and is_on(old @pointer, name)
      }
    }
  }

  // A key is held from her press until she lets go, and keys stay in the order that she pressed
  // them.
  claim fails or @pressed == (old self).pressed_after(input)

  // ### The pointer

  // Only she moves the pointer, unless a machine has fallen too far behind.
  claim if not (old self).is_steered_by(input) and (old self).has_room_for(input) {
    @pointer == old @pointer
  }

  // Only the machines that the pointer leaves or is on hear of it at all, with the same exception.
  claim if (old self).has_room_for(input) {
    @machines.differs_only_under(old @pointer, @pointer, old @machines)
  }

  // **She's never trapped.** A jump reaches any connected screen, unless it makes that machine too
  // slow.
  claim if input is :jump(id) and (old self).is_steered_by(input) {
    @pointer?.screen.id == id or @machines.is_dark(id.machine)
  }

  // **A drag or a lock keeps the pointer on its machine,** unless she jumps or it loses its
  // screens.
  claim if old @pointer is some(spot) and (old self).is_confined_to(spot.machine()) {
    is_on(@pointer, spot.machine()) or input is :jump(_) or @machines.is_dark(spot.machine())
  }

  // Only she locks and unlocks, and only the loss of a machine's screens ends a lock for her.
  claim @is_locked
    == (@machines.has_same_screens_as(old @machines) and (old self).leaves_locked(input))

  // Apart from a move, only a jump, a `down` that's sent or a machine's being too slow ends a push.
  claim if input is not :move(_, _) and @machines.has_same_screens_as(old @machines) {
    @pushes == if (old self).ends_pushes(input) { Pushes {} } else { old @pushes }
  }

  // A machine's being too slow always does.
  claim @machines.has_same_screens_as(old @machines) or @pushes == Pushes {}

  // ### The pause

  // **A pause lasts until she jumps, or her moves add up to 100 pixels.** But if this takes the
  // screens from a machine that has fallen too far behind, a new one begins.
  claim if @machines.has_same_screens_as(old @machines) {
    (old self).leaves_pause(input, @pause)
  } else {
    @has_just_paused() and not (old self).has_room_for(input)
  }

  // Input that doesn't steer the pointer leaves a pause as it is.
  claim if not (old self).is_steered_by(input) {
    if has_left(old @pointer, @pointer) { @has_just_paused() } else { @pause == old @pause }
  }

  // ### Refusals

  // A refusal changes nothing, and there are just three reasons for one.
  claim if fails { identical(self, old self) }
  claim fails == match input {
    :jump(_) => not (old self).is_steered_by(input)
    :down(key) => not (old @pressed).has(key) and (old @pressed).size >= max_pressed_keys
    :lock => (old @pause) is not none or (old @pointer) is none
    :move(_, _) | :scroll(_, _) | :up(_) | :unlock => false
  }

  @apply(input)
  prove (old self).is_steered_by(input) or (@pointer == old @pointer and @pause == old @pause)
  @abandon_if_too_slow()
}

// ## Terms for the rules on keys

// The presses and turns of the wheel that this input is to give a machine.
spec fn Relay.input_for(self, name: Str, input: Input) -> [Message] {
  if @pause is not none or not is_on(@pointer, name) { return [] }
  machine = @machines.by_name.get(name) else return []
  match input {
    :scroll(dx, dy) => [:mouse(:scroll(dx, dy))]
    :down(key) => {
      sent = @layout.translation_for(name).apply(key)
      is_new = not @pressed.has(key) and not machine.outbox.held.any(hold => hold.sent == sent)
      if is_new and @pressed.size < max_pressed_keys { [:down(sent)] } else { [] }
    }
    :move(_, _) | :jump(_) | :up(_) | :lock | :unlock => []
  }
}

// The keys that are to be down at the desk after this input, unless it's refused.
spec fn Relay.pressed_after(self, input: Input) -> [Key] {
  match input {
    :down(key) => if @pressed.has(key) { @pressed } else { @pressed + [key] }
    :up(key) => @pressed.filter(other => other != key)
    :move(_, _) | :jump(_) | :scroll(_, _) | :lock | :unlock => @pressed
  }
}

// Whether her modifiers are to follow, if this input takes the pointer to this machine. They don't
// if it's there already, or if a pause goes on.
spec fn Relay.brings_modifiers(self, name: Str, input: Input) -> Bool {
  @is_steered_by(input) and not is_on(@pointer, name) and @leaves_pause(input, none)
}

// The presses that this input is to give a machine, if it takes the pointer there.
spec fn Relay.modifiers_for(self, name: Str, input: Input) -> [Message] {
  if not @brings_modifiers(name, input) { return [] }
  modifier_presses(@pressed, @layout.translation_for(name))
}

// Whether each modifier that she's holding is holding its translation down on this machine.
spec fn Relay.holds_modifiers_on(self, name: Str) -> Bool {
  @machines.by_name.get(name) is some(machine) and every key in @pressed {
    if is_modifier(key) {
      machine.outbox.held.has(Hold { key, sent: @layout.translation_for(name).apply(key) })
    }
  }
}

// ## Terms for the rules on the pointer and the pause

// Whether this input is the user choosing where the pointer is to be.
spec fn Relay.is_steered_by(self, input: Input) -> Bool {
  match input {
    :move(dx, dy) => @pointer is not none and (dx, dy) != (0, 0)
    :jump(id) =>
      @machines.by_name.get(id.machine) is some(machine) and 1 <= id.number <= machine.extents.size
    :scroll(_, _) | :down(_) | :up(_) | :lock | :unlock => false
  }
}

// Whether she's dragging on this machine, or has locked the pointer.
spec fn Relay.is_confined_to(self, name: Str) -> Bool {
  @is_locked or @machines.has_button_down(name)
}

// Whether the pointer is to be locked after this input, unless it's forced off its machine.
spec fn Relay.leaves_locked(self, input: Input) -> Bool {
  if input is :lock { @pause is none } else { @is_locked and input is not :unlock }
}

// Whether this input is a jump that succeeds, or gives a machine a `down`.
spec fn Relay.ends_pushes(self, input: Input) -> Bool {
  match input {
    :jump(_) => @is_steered_by(input)
    :down(_) => @pointer is some(spot) and @input_for(spot.machine(), input).size > 0
    :move(_, _) | :scroll(_, _) | :up(_) | :lock | :unlock => false
  }
}

// Whether `after` is what this input is to leave of the pause. A jump ends it, and so do moves that
// add up to 100 pixels either way.
spec fn Relay.leaves_pause(self, input: Input, after: Pause?) -> Bool {
  if not @is_steered_by(input) { return after == @pause }
  if input is :move(dx, dy)
      and @pause is some(before)
      and -100 < before.dx + dx < 100
      and -100 < before.dy + dy < 100 {
    return after is some(sums) and sums.dx == before.dx + dx and sums.dy == before.dy + dy
  }

  after is none
}

// ## Terms for a machine that's too slow

// Whether every machine has room for another message, and for any modifiers that this input could
// bring it.
spec fn Relay.has_room_for(self, input: Input) -> Bool {
  every name, machine in @machines.by_name {
    machine.outbox.waiting.size + @modifiers_for(name, input).size < @max_waiting
  }
}

// Whether too many messages are waiting for the machine under the pointer.
spec fn Relay.is_overrun(self) -> Bool {
  @pointer is some(spot)
    and @machines.by_name.get(spot.machine()) is some(machine)
    and machine.outbox.waiting.size > @max_waiting
}

// Whether the desk's last input left the pointer on this machine, or would have if that hadn't then
// lost its screens for being too slow.
spec fn Relay.has_reached(self, name: Str, earlier: Machines) -> Bool {
  if @machines.has_same_screens_as(earlier) {
    is_on(@pointer, name)
  } else {
    @machines.is_dark(name) and not earlier.is_dark(name)
  }
}
