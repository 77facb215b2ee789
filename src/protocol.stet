// The lines that clients send and are sent. README.md says what each one means.
import ./outbox { Message }
import ./screens { Spot }

// A client's first line.
pub type Hello = desk(token: Text) | machine(token: Text)

pub fn parse_hello(line: [u8]) -> Hello? {
  match (try line.utf8()).words().list() {
    ["desk", token] => :desk(token)
    ["machine", token] => :machine(token)
    else => none
  }
}

// Why the relay is closing a connection.
pub type Goodbye = bad_line | too_long | bad_token | try_later | silent | shutting_down

pub fn Goodbye.line(self) -> Text { "bye {@name.replace("_", "-")}\n" }

pub fn message_line(message: Message) -> Text {
  match message {
    :enter(spot) => "enter {coordinates(spot)}\n"
    :move(spot) => "move {coordinates(spot)}\n"
    :leave => "leave\n"
  }
}

fn coordinates(spot: Spot) -> Text { "{spot.screen.id.number} {spot.x} {spot.y}" }
