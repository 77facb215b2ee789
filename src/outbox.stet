// What one connection to a machine has yet to be sent.
must not panic

import ./screens { Spot }

pub type Message = enter(Spot) | move(Spot) | leave

pub type Outbox { pub readonly waiting: List<Message> = [] }

pub fn Outbox.new() -> Outbox { Outbox {} }

pub fn Outbox.post(edit self, take message: Message) { @waiting.push(message) }

// Removes and returns the messages that are waiting.
pub fn Outbox.collect(edit self) -> List<Message> { replace(edit @waiting, []) }
