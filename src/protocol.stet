// The lines that clients send and are sent. README.md says what each one means.
import json
import ./hub { Verdict }
import ./keyboard { Key }
import ./outbox { Message }
import ./relay { Delivery, Focus, Input, Refusal }
import ./screens { Distance, Extent, Length, ScreenId, Spot }

pub const max_line_size = 1024
pub const max_copied_line_size = 4 << 20

// ## From clients

// A client's first line.
pub type Hello = desk(token: Text) | machine(token: Text, extents: List<Extent>)

pub type DeskLine = ping | input(Input)
pub type MachineLine = ping | screens(List<Extent>) | copied(Text)

pub fn parse_hello(line: [u8]) -> Hello? {
  words = (try line.utf8()).words().list()
  match words {
    ["desk", token] => :desk(token)
    ["machine", token, ..] => :machine(token, try parse_extents(words[2..]))
    else => none
  }
}

pub fn parse_desk_line(line: [u8]) -> DeskLine? {
  match (try line.utf8()).words().list() {
    ["ping"] => :ping
    ["move", dx, dy] => :input(:move(try parse_distance(dx), try parse_distance(dy)))
    ["scroll", dx, dy] => :input(:scroll(try parse_distance(dx), try parse_distance(dy)))
    ["down", key] => :input(:down(try Key.of(key)))
    ["up", key] => :input(:up(try Key.of(key)))
    ["jump", id] => :input(:jump(try ScreenId.read(id)))
    ["lock"] => :input(:lock)
    ["unlock"] => :input(:unlock)
    else => none
  }
}

pub fn parse_machine_line(line: [u8]) -> MachineLine? {
  if line.strip_prefix("copied ") is some(quoted) {
    return :copied(try json.try_decode<Text>(try quoted.utf8()))
  }

  if line.size > max_line_size { return none }

  words = (try line.utf8()).words().list()
  match words {
    ["ping"] => :ping
    ["screens", ..] => :screens(try parse_extents(words[1..]))
    else => none
  }
}

fn parse_distance(word: Str) -> Distance? { Distance.of(try word.to_int()) }

// Reads words such as 1920x1080.
fn parse_extents(words: [Str]) -> List<Extent>? {
  var extents = List<Extent>()
  for word in words {
    (width, height) = word.cut('x')
    extents.push(Extent { width: try parse_length(width), height: try parse_length(try height) })
  }

  extents
}

fn parse_length(word: Str) -> Length? { Length.of(try word.parse_digits(10)) }

// ## To clients

// Why the relay is closing a connection.
pub type Goodbye =
  | bad_line
  | too_long
  | bad_token
  | already_connected
  | try_later
  | silent
  | too_slow
  | regrouped
  | shutting_down

pub fn Goodbye.line(self) -> Text { "bye {@name.replace("_", "-")}\n" }

pub fn refusal_line(refusal: Refusal) -> Text { "error {refusal.name.replace("_", "-")}\n" }

pub fn verdict_line(verdict: Verdict) -> Text { "layout {verdict.name}\n" }

pub fn delivery_lines(delivery: Delivery) -> Text {
  var lines = ""
  if delivery.clip is some(clip) { lines.add("clipboard {json.quote(clip.text.value)}\n") }
  for message in delivery.messages { lines.add(message_line(message)) }
  lines
}

fn message_line(message: Message) -> Text {
  match message {
    :mouse(:enter(spot)) => "enter {coordinates(spot)}\n"
    :mouse(:move(spot)) => "move {coordinates(spot)}\n"
    :mouse(:scroll(dx, dy)) => "scroll {dx} {dy}\n"
    :mouse(:leave) => "leave\n"
    :down(key) => "down {key}\n"
    :up(key) => "up {key}\n"
  }
}

fn coordinates(spot: Spot) -> Text { "{spot.screen.id.number} {spot.x} {spot.y}" }

pub fn focus_line(focus: Focus?) -> Text {
  some(Focus { screen, is_paused, is_locked }) = focus else return "focus none\n"
  suffix = if is_paused { " paused" } else if is_locked { " locked" } else { "" }
  "focus {screen}{suffix}\n"
}
