// Carries out the desk's input. The claims here are steps toward the rules in input.stet.
part of relay

fn Relay.apply(edit self, input: Input) {
  // ### The machines

  // Only the machine under the pointer hears of input, and just a move or a jump changes which
  // machine that is.
  claim @machines.differs_only_under(old @pointer, @pointer, old @machines)
  claim input is :move(_, _) | :jump(_) or @pointer == old @pointer

  // A machine that's too slow only loses its screens afterwards, in `abandon_if_too_slow`.
  claim @machines.has_same_screens_as(old @machines)
  claim every name: Text {
    @machines.is_dismissed(name) == (old @machines).is_dismissed(name)
  }

  claim if (old self).has_room_for(input) { not @is_overrun() }

  // ### Keys

  // While input is paused, no machine gets a press or a scroll.
  claim if (old @pause) is not none and input is :down(_) | :scroll(_, _) {
    identical(@machines, old @machines)
  }

  // Otherwise a new press does arrive, translated, if there's room for another key.
  claim if input is :down(key)
      and not (old @pressed).has(key)
      and (old @pressed).size < max_pressed_keys {
    if @pointer is some(spot) and (old @pause) is none {
      sent = @layout.translation_for(spot.machine()).apply(key)
      @machines.by_name.get(spot.machine()) is some(machine)
        and machine.outbox.held.has(Hold { key, sent })
    }
  }

  claim if input is :move(_, _) | :jump(_) {
    every name: Text {
      @machines.typed_on(name)
        == (old @machines).typed_on(name)
          + if is_on(@pointer, name) { (old self).modifiers_for(name, input) } else { [] }
    }
  }

  claim if input is not :move(_, _) | :jump(_) {
    every name: Text {
      @machines.typed_on(name) == (old @machines).typed_on(name) + (old self).input_for(name, input)
    }
  }

  claim if @pointer is some(spot) and not is_on(old @pointer, spot.machine()) and @pause is none {
    @holds_modifiers_on(spot.machine())
  }

  claim fails or @pressed == (old self).pressed_after(input)

  // ### The pointer

  claim @is_locked == (old self).leaves_locked(input)
  claim if old @pointer is some(spot) and (old self).is_confined_to(spot.machine()) {
    is_on(@pointer, spot.machine()) or input is :jump(_)
  }

  claim if input is :jump(id) and succeeds { @pointer?.screen.id == id }
  claim if input is not :move(_, _) {
    @pushes == if (old self).ends_pushes(input) { Pushes {} } else { old @pushes }
  }

  // ### The pause

  claim (old self).leaves_pause(input, @pause)

  match input {
    :move(dx, dy) => if @pointer is some(spot) and (dx != 0 or dy != 0) {
      (end, pushes) = @travel(spot, dx, dy)
      if @pause is some(pause) { @pause = pause.after_move(dx, dy) }
      @put_pointer(end)
      @pushes = pushes
    }
    :jump(id) => {
      screen = @machines.screen(id) else fail Refusal.no_such_screen
      @pause = none
      @put_pointer(screen.center())
      @pushes = Pushes {}
    }
    :scroll(dx, dy) => if @pointer is some(spot) and @pause is none {
      @machines.by_name[spot.machine()].outbox.post(:scroll(dx, dy))

      // Without this step, the claim on what's typed takes a long search.
      prove every name: Text {
        @machines.typed_on(name)
          == (old @machines).typed_on(name) + (old self).input_for(name, input)
      }

      prove @machines.differs_only_under(@pointer, @pointer, old @machines)
    }
    :down(key) => @press(key)
    :up(key) => @release(key)
    :lock => {
      if @pause is not none { fail Refusal.paused }  // That includes when there's no pointer.
      @is_locked = true
    }
    :unlock => @is_locked = false
  }
}

// Dropping a slow machine's messages could lose a release, so it loses the pointer instead.
fn Relay.abandon_if_too_slow(edit self) {
  claim if (old self).is_overrun() { @has_just_paused() } else { identical(self, old self) }
  claim @machines.has_no_input_since(old @machines)
  claim @machines.has_same_screens_as(old @machines) == not (old self).is_overrun()
  claim has_left(old @pointer, @pointer) == (old self).is_overrun()
  claim if (old self).is_overrun() { @pushes == Pushes {} }
  claim if old @pointer is some(spot) { @pointer == spot or @machines.is_dark(spot.machine()) }
  claim every other: Text {
    @has_reached(other, old @machines) == is_on(old @pointer, other)
  }

  claim every other: Text {
    @machines.is_dismissed(other) or not (old @machines).is_dismissed(other)
  }

  name: Text = (@pointer else return).machine()
  if @is_too_slow(name) {
    @machines.by_name[name].dismissal = :too_slow
    @set_screens(name, [])
  }
}

fn Relay.press(edit self, key: Key) {
  claim @machines.differs_only_under(@pointer, @pointer, old @machines)
  claim every name: Text {
    @machines.typed_on(name)
      == (old @machines).typed_on(name) + (old self).input_for(name, :down(key))
  }

  claim fails or @pressed == (old self).pressed_after(:down(key))
  claim @pushes == if (old self).ends_pushes(:down(key)) { Pushes {} } else { old @pushes }
  claim if (old self).has_room_for(:down(key)) { not @is_overrun() }
  claim if not (old @pressed).has(key) and (old @pressed).size < max_pressed_keys {
    if @pointer is some(spot) and @pause is none {
      sent = @layout.translation_for(spot.machine()).apply(key)
      @machines.by_name.get(spot.machine()) is some(machine)
        and machine.outbox.held.has(Hold { key, sent })
    }
  }

  // This is the desk's own auto-repeat, which mustn't follow the pointer to another machine.
  if @pressed.has(key) { return }

  if @pressed.size >= max_pressed_keys { fail Refusal.too_many_keys }
  @pressed.push(key)
  if @pointer is some(spot) and @pause is none {
    sent = @layout.translation_for(spot.machine()).apply(key)
    if @machines.by_name[spot.machine()].outbox.press(key, sent) { @pushes = Pushes {} }
  }
}

fn Relay.release(edit self, key: Key) {
  claim @machines.differs_only_under(@pointer, @pointer, old @machines)
  claim @machines.has_no_input_since(old @machines)
  claim @pressed == (old self).pressed_after(:up(key))
  claim if (old self).has_room_for(:up(key)) { not @is_overrun() }

  if @pointer is some(spot) { @machines.by_name[spot.machine()].outbox.release(key) }
  @pressed.retain(other => other != key)
}

// Returns where a move takes the pointer, along the row and then the column, and the pushes that it
// leaves. A push only counts on the screen where it was made.
fn Relay.travel(self, spot: Spot, dx: Distance, dy: Distance) -> (Spot, Pushes) {
  claim result.0.screen == spot.screen or @machines.has_screen(result.0.screen)
  claim if @is_confined_to(spot.machine()) { result.0.machine() == spot.machine() }

  machine = @machines.by_name.get(spot.machine()) else not_connected()
  guards = Guards { layout: @layout, is_confined: @is_locked or machine.outbox.is_dragging(), dy }
  row = @slide(spot, :horizontal, dx, guards, @pushes.across)
  earlier_down = if row.spot.screen == spot.screen { @pushes.down } else { 0 }
  column = @slide(row.spot, :vertical, dy, guards, earlier_down)
  across = if column.spot.screen == row.spot.screen { row.push } else { 0 }
  (column.spot, Pushes { across, down: column.push })
}

// Screens that aren't connected are passed over, so their neighbors share an edge.
fn Relay.slide(
  self,
  spot: Spot,
  axis: Axis,
  distance: Distance,
  guards: Guards,
  push: Distance,
) -> Slide {
  claim result.spot.screen == spot.screen or @machines.has_screen(result.spot.screen)
  claim if guards.is_confined { result.spot.machine() == spot.machine() }

  line = @machines.screens_among(@layout.line_through(spot.screen.id, axis))
  start =
    line.find(spot.screen) else return spot.slid(axis, distance, [spot.screen], 0, guards, push)
  spot.slid(axis, distance, line, start, guards, push)
}

// The modifiers that she's holding follow the pointer to another machine, unless input is paused.
// So if this input ends a pause, that has to come first.
fn Relay.put_pointer(edit self, take spot: Spot) {
  proved require @machines.has_screen(spot.screen)
  spec entered = (old spot).machine()
  spec is_followed = (old @pause) is none and not is_on(old @pointer, entered)
  spec presses = if is_followed {
    modifier_presses(old @pressed, (old @layout).translation_for(entered))
  } else {
    []
  }

  claim @pointer == old spot
  claim @machines.has_same_screens_as(old @machines)
  claim every name: Text {
    @machines.typed_on(name)
      == (old @machines).typed_on(name) + if name == entered { presses } else { [] }
  }

  claim if is_followed { @holds_modifiers_on(entered) }
  claim if (old @machines).by_name[entered].outbox.waiting.size + presses.size < @max_waiting {
    not @is_overrun()
  }

  // The presses come straight after `enter`.
  claim if not is_on(old @pointer, entered) {
    @machines.by_name[entered].outbox.waiting
      == (old @machines).by_name[entered].outbox.waiting + [:mouse(:enter(old spot))] + presses
  }

  claim @machines.differs_only_under(old @pointer, @pointer, old @machines)

  @machines.announce_move(@pointer, spot)
  if @pause is none and not is_on(@pointer, spot.machine()) {
    translation = @layout.translation_for(spot.machine())
    @machines.by_name[spot.machine()].outbox.press_modifiers(@pressed, translation)
  }

  @pointer = spot
}
