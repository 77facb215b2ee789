import ./protocol
import ./relay { Delivery, Relay }

// Collects all that a machine has coming, as a connection does that needn't wait. The last delivery
// is empty.
pub fn collect_all(edit relay: Relay, name: Str) -> List<Delivery> {
  var deliveries = List<Delivery>()
  loop {
    delivery = relay.collect(name)
    deliveries.push(delivery)
    if delivery.clip is none and delivery.messages.is_empty() { return deliveries }
  }
}

pub fn collect_lines(edit relay: Relay, name: Str) -> Text {
  collect_all(edit relay, name).map(delivery => protocol.delivery_lines(delivery)).join("")
}
