// What one connection to a machine has yet to be sent, and which keys that leaves down.
must not panic

import ./keyboard { Key, Translation, is_button, is_modifier }
import ./screens { Distance, Spot }

pub type Message = mouse(MouseEvent) | down(Key) | up(Key)
pub type MouseEvent = enter(Spot) | move(Spot) | scroll(dx: Distance, dy: Distance) | leave

// A key of the desk's, and what it was translated to when it was pressed.
pub data Hold { key: Key, sent: Key }

pub type Outbox {
  pub readonly collected: ProofOnly<List<Message>> = proof_only([]),
  pub readonly waiting: List<Message> = [],
  pub readonly held: List<Hold> = [],  // In the order that they were pressed.
  typing: Typing = Typing {},          // As of the last message that was collected.
  // How many of the waiting messages came before the latest text of the machine's group.
  pub readonly ahead_of_text: Size = 0,
}
  claim @ahead_of_text <= @waiting.size
  claim @typing.follows(@collected)

  // **Every press is accounted for.** Once the machine has had all its messages, just the keys in
  // `held` are down there.
  claim every key: Key {
    is_down(@history(), key) == @held.any(hold => hold.sent == key)
  }
  claim every a in @held {
    every b in @held { a.key != b.key or a == b }
  }

// The keys and buttons that are down on a machine, apart from modifiers.
data Typing { keys: Set<Key> = Set() }

spec fn Typing.follows(self, messages: [Message]) -> Bool {
  every key: Key {
    @keys.has(key) == (not is_modifier(key) and is_down(messages, key))
  }
}

fn Typing.note(edit self, message: Message) {
  match message {
    :down(key) => if not is_modifier(key) { @keys.add(key) }
    :up(key) => @keys.swap_remove(key)
    :mouse(_) => {}
  }
}

// Every message so far, in order.
pub spec fn Outbox.history(self) -> [Message] { @collected + @waiting }

// Every press and turn of the wheel so far, in order.
pub spec fn Outbox.typed(self) -> [Message] {
  @history().filter(message => message is :down(_) | :mouse(:scroll(_, _)))
}

// How many of the machine's messages so far it's to be sent before any text.
pub spec fn Outbox.text_floor(self) -> Int { @collected.size + @ahead_of_text }

// Whether these messages leave a key or a button down that isn't a modifier.
pub spec fn is_typing(messages: [Message]) -> Bool {
  any key: Key { not is_modifier(key) and is_down(messages, key) }
}

// Whether these messages have a press of the key that no release follows.
pub spec fn is_down(messages: [Message], key: Key) -> Bool {
  last = messages.last() else return false
  last == :down(key) or (last != :up(key) and is_down(messages[..messages.size - 1], key))
}

// The presses that bring the modifiers among these keys to a machine. Two that become the same key
// take one.
pub spec fn modifier_presses(keys: [Key], translation: Translation) -> [Message] {
  claim every message in result { message is :down(sent) and is_modifier(sent) }

  last = keys.last() else return []
  earlier = modifier_presses(keys[..keys.size - 1], translation)
  press = Message.down(translation.apply(last))
  if is_modifier(last) and not earlier.has(press) { earlier + [press] } else { earlier }
}

pub fn Outbox.new() -> Outbox { Outbox {} }

pub fn Outbox.is_dragging(self) -> Bool { @held.any(hold => is_button(hold.sent)) }

pub fn Outbox.post(edit self, take event: MouseEvent) { @waiting.push(:mouse(event)) }

// Presses `sent` for as long as the desk's `key` is held. Returns whether that took a `down`.
pub fn Outbox.press(edit self, key: Key, sent: Key) -> Bool {
  if @held.any(hold => hold.key == key) { return false }
  is_new = not @held.any(hold => hold.sent == sent)
  if is_new { @waiting.push(:down(sent)) }
  @held.push(Hold { key, sent })
  is_new
}

// Presses the modifiers among the desk's `keys`, in order.
pub fn Outbox.press_modifiers(edit self, keys: [Key], translation: Translation) {
  proved require @held.is_empty()
  claim @collected == old @collected
  claim @waiting == old @waiting + modifier_presses(keys, translation)
  claim @typed() == (old self).typed() + modifier_presses(keys, translation)
  claim every hold in @held { keys.has(hold.key) }
  claim every key in keys {
    if is_modifier(key) { @held.has(Hold { key, sent: translation.apply(key) }) }
  }

  for at, key in keys {
    invariant @collected == old @collected
    invariant @waiting == old @waiting + modifier_presses(keys[..at], translation)
    invariant @typed() == (old self).typed() + modifier_presses(keys[..at], translation)
    invariant every hold in @held {
      keys.has(hold.key) and hold.sent == translation.apply(hold.key)
    }

    invariant every sent: Key {
      modifier_presses(keys[..at], translation).has(:down(sent))
        == @held.any(hold => hold.sent == sent)
    }

    invariant every done in keys[..at] {
      if is_modifier(done) { @held.has(Hold { key: done, sent: translation.apply(done) }) }
    }

    if is_modifier(key) { _ = @press(key, translation.apply(key)) }
  }
}

// Releases what the desk's `key` pressed, unless another key is holding that down too.
pub fn Outbox.release(edit self, key: Key) {
  sent = @held.first_where(hold => hold.key == key)?.sent else return
  @held.retain(hold => hold.key != key)
  if not @held.any(hold => hold.sent == sent) { @waiting.push(:up(sent)) }
}

pub fn Outbox.release_all(edit self) {
  claim @held.is_empty()
  claim (old self).history().is_prefix_of(@history())
  claim (old @waiting).is_prefix_of(@waiting)
  claim @typed() == (old self).typed()

  while @held.last() is some(hold) { @release(hold.key) }
}

// Keeps the messages that are waiting ahead of a text that has just come, since one of them may be
// a paste of the text before it.
pub fn Outbox.note_new_text(edit self) { @ahead_of_text = @waiting.size }

// Returns how many of the waiting messages it takes until no key but a modifier is down, counting
// at least those that are ahead of the text. Returns none if that takes more than are waiting.
pub fn Outbox.next_lull(self) -> Size? {
  claim if result is some(count) { @ahead_of_text <= count <= @waiting.size }
  claim (result == 0) == (@ahead_of_text == 0 and not is_typing(@collected))
  claim if result is some(count) { not is_typing(@collected + @waiting[..count]) }

  var typing = copy @typing

  // This gives the prover a key that's down, if there is one.
  prove if @typing.keys.keys().first() is some(key) {
    is_down(@collected, key) and not is_modifier(key)
  }

  for at, message in @waiting {
    invariant typing.follows(@collected + @waiting[..at])
    invariant at == 0 or @ahead_of_text > 0 or is_typing(@collected)

    if at >= @ahead_of_text and typing.keys.is_empty() { return at }
    typing.note(message)
  }

  if typing.keys.is_empty() { @waiting.size } else { none }
}

// Whether these messages do nothing but release keys and take the pointer away.
pub fn is_parting(messages: [Message]) -> Bool {
  messages.last() == :mouse(:leave) and messages.all(message => message is :up(_) | :mouse(:leave))
}

// Removes and returns the first `count` of the messages that are waiting.
pub fn Outbox.collect(edit self, count: Size) -> List<Message> {
  proved require count <= @waiting.size
  claim @collected == old @collected + result
  claim result == (old @waiting)[..count] and @waiting == (old @waiting)[count..]
  claim @ahead_of_text == max(old @ahead_of_text - count, 0)

  rest = @waiting.split_off(count)
  messages = replace(edit @waiting, rest)
  for at, message in messages {
    invariant @typing.follows(@collected + messages[..at])

    @typing.note(message)
  }

  @ahead_of_text = max(@ahead_of_text - count, 0)
  @collected = proof_only(@collected + messages)
  messages
}
