// Takes in copied text, and hands each machine its text and its messages.
part of relay

// ## Taking text in

pub fn Relay.store_copy(edit self, name: Str, take text: Text) {
  // The text is kept for this machine's group, and for no other.
  claim if @layout.group_of(name) is some(group) and not @machines.is_dismissed(name) {
    @clipboards.latest.get(group) is some(clip)
      and clip.source == name
      and clip.text.value == old text
  }

  claim every other: Text {
    @layout.group_of(name) == other
      or @clipboards.latest.get(other) == (old @clipboards).latest.get(other)
  }

  // Every message that a machine in the group has been given so far is to go before the text.
  claim if @layout.group_of(name) is some(group) and not @machines.is_dismissed(name) {
    every member, machine in @machines.by_name {
      if @layout.group_of(member) == group {
        machine.outbox.text_floor() == machine.outbox.history().size
      }
    }
  }

  claim every other: Text {
    (@layout.group_of(name) is some(group) and @layout.group_of(other) == group)
      or identical(@machines.by_name.get(other), (old @machines).by_name.get(other))
  }

  // A machine that is being sent away may have been another client's when this was copied.
  claim if (old @machines).is_dismissed(name) { identical(self, old self) }

  if @machines.is_dismissed(name) { return }
  group = @layout.group_of(name) else return
  @clipboards.store(group, name, text)
  for member, edit machine in @machines.by_name {
    if @layout.group_of(member) == group { machine.outbox.note_new_text() }
  }
}

// ## Handing text and messages out

// What a machine is to be sent next, in this order: any text, and then the messages. If there's a
// dismissal, its connection has to end after that.
pub data Delivery { clip: Clip?, messages: List<Message>, dismissal: Dismissal? }

// A connection sleeps until this is true, so it has to agree with `collect`.
pub fn Relay.has_output(self, name: Str) -> Bool {
  claim result == (@has_messages(name) or @is_text_next(name) or @machines.is_dismissed(name))

  @has_messages(name) or @text_turn(name) is :now or @machines.is_dismissed(name)
}

pub fn Relay.collect(edit self, name: Str) -> Delivery {
  // ### Which text

  // **Text stays with its client.** It only goes to a machine in the group where it was copied, and
  // only while the machine that it came from is still in that group too.
  claim if result.clip is some(clip) {
    @layout.machines.get(name)?.group == clip.group
      and @layout.machines.get(clip.source)?.group == clip.group
  }

  // It's that group's own text.
  claim if result.clip is some(clip) { (old @clipboards).latest.get(clip.group) == clip }

  // ### When it goes

  // **No text is handed out while the layout is refused.**
  claim if old @is_layout_refused { result.clip is none }

  // **No long text comes between a key's press and its release,** unless that key is a modifier.
  claim if result.clip is some(clip) and clip.text.value.size > 10_000 {
    (old @machines).by_name.get(name) is some(machine) and every key: Key {
      is_modifier(key) or not is_down(machine.outbox.collected, key)
    }
  }

  // **No text goes ahead of the messages that came before it.**
  claim if result.clip is not none {
    (old @machines).by_name.get(name) is some(machine)
      and machine.outbox.collected.size >= machine.outbox.text_floor()
  }

  // Otherwise a text that's due does go.
  claim (result.clip is not none) == (old self).is_text_next(name)

  // A text is only left for the next delivery if this one has the messages ahead of it.
  claim if @is_text_next(name) { result.clip is none and not result.messages.is_empty() }

  // ### Messages

  // The machine gets the messages that were waiting for it, in order, and none of another's. Some
  // are only left if a text is to go first.
  claim (old @machines).by_name.get(name) is some(before)
    and @machines.by_name.get(name) is some(after)
    and before.outbox.waiting == result.messages + after.outbox.waiting
  claim if @has_messages(name) { @is_text_next(name) }
  claim every other: Text {
    other == name or identical(@machines.by_name.get(other), (old @machines).by_name.get(other))
  }

  // Its connection neither sleeps while there's something to send, nor spins when there isn't.
  claim (old self).has_output(name)
    == (result.clip is not none or not result.messages.is_empty() or result.dismissal is not none)
  claim if @has_output(name) returns is_awake {
    is_awake == (result.dismissal is not none or @is_text_next(name))
  }

  // A text is left here until the messages ahead of it have been sent, so that it still obeys a
  // change of group or a refusal.
  turn = @text_turn(name)
  clip: Clip? = if turn is :now { @clip_due(name) } else { none }
  if clip is some(due) { @clipboards.mark_sent(name, due) }
  edit machine = @machines.by_name.get(name) else not_connected()
  count = match turn {
    :after(ahead) => ahead
    :now | :not_yet => machine.outbox.waiting.size
  }

  Delivery { clip, messages: machine.outbox.collect(count), dismissal: machine.dismissal }
}

fn Relay.has_messages(self, name: Str) -> Bool {
  machine = @machines.by_name.get(name) else not_connected()
  not machine.outbox.waiting.is_empty()
}

// ## When a text goes

type TextTurn =
  | now                  // It goes ahead of all the messages that are waiting.
  | after(MessageCount)  // That many of them go first.
  | not_yet              // There's no text due, or it has to wait for input that's still to come.

type MessageCount = Size where it > 0

fn Relay.text_turn(self, name: Str) -> TextTurn {
  clip = @clip_due(name) else return :not_yet
  machine = @machines.by_name.get(name) else not_connected()
  outbox = machine.outbox

  // A text goes behind the messages that came before it, since one may paste the text before that.
  // It goes ahead of the others, since one may paste it.
  if not clip.is_long() { return turn_after(outbox.ahead_of_text) }

  // A long text also waits for a lull in her typing, since a machine repeats a key for as long as
  // its release is held up.
  lull = outbox.next_lull() else return :not_yet

  // If it took the pointer's leaving to bring that lull, the text waits for the next `enter`. It
  // would only hold up the other releases, and perhaps a goodbye.
  if lull > outbox.ahead_of_text and is_parting(outbox.waiting[lull..]) { return :not_yet }

  turn_after(lull)
}

fn turn_after(messages: Size) -> TextTurn {
  if messages == 0 { :now } else { :after(messages) }
}

// Text follows the pointer, unless the layout is refused. A machine with messages waiting has just
// had the pointer, even if that has since moved on. Text never waits in an outbox, where it could
// outlast a change of group.
fn Relay.clip_due(self, name: Str) -> read Clip? {
  if @is_layout_refused or not (is_on(@pointer, name) or @has_messages(name)) { return none }
  @clipboards.news_for(name, try @layout.group_of(name))
}

// Whether a machine has a text due, with no earlier message or held key to wait for. The claims
// hold `text_turn` to this.
spec fn Relay.is_text_next(self, name: Str) -> Bool {
  @machines.by_name.get(name) is some(machine)
    and @clip_due(name) is some(clip)
    and machine.outbox.ahead_of_text == 0
    and not (clip.text.value.size > 10_000 and is_typing(machine.outbox.collected))
}

// ## A rule that compares two relays

// **A machine outside the group can't even tell that something was copied.** Only the prover uses
// this.
pub fn keeps_copy_hidden(
  take relay: Relay,
  copier: Str,
  text: Str,
  outsider: Str,
) -> ProofOnly<Bool> fails nothing {
  claim result

  group = relay.layout.machines.get(copier)?.group
  if group is not none and group == relay.layout.machines.get(outsider)?.group {
    return proof_only(true)
  }

  var with_copy = copy relay, without = relay
  with_copy.store_copy(copier, text)
  prove identical(with_copy.machines.by_name.get(outsider), without.machines.by_name.get(outsider))
  prove identical(with_copy.clip_due(outsider), without.clip_due(outsider))
  prove with_copy.text_turn(outsider) == without.text_turn(outsider)
  seen = (with_copy.focus(), with_copy.has_output(outsider), with_copy.collect(outsider))
  usual = (without.focus(), without.has_output(outsider), without.collect(outsider))
  proof_only(identical(seen, usual))
}
