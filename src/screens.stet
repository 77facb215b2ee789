// Screens, and how the pointer moves across them. Each screen has its own pixels, counted from its
// top left corner.
must not panic

const max_pixels = 1_000_000

pub type Length = Int where 1 <= it <= max_pixels
pub type Distance = Int where -max_pixels <= it <= max_pixels
type Position = Int where 0 <= it < max_pixels

pub type Axis = horizontal | vertical

fn Axis.other(self) -> Axis {
  if self is :horizontal { :vertical } else { :horizontal }
}

pub data Extent { width: Length, height: Length }

// A machine's screens are numbered from 1, in the order that it lists them.
pub data ScreenId { machine: Text, number: Int }

pub ScreenId is Shown {
  fn text(self) -> Text { "{@machine}/{@number}" }
}

pub ScreenId is FromText {
  misfit = "must be a machine's name and a screen's number, as in acme/1"

  fn read(text: Str) -> ScreenId? {
    (machine, digits) = text.cut('/')
    number = try (try digits).to_int()
    if number >= 1 { ScreenId { machine, number } } else { none }
  }
}

pub data Screen { id: ScreenId, extent: Extent }

fn Screen.length(self, axis: Axis) -> Length {
  if axis is :horizontal { @extent.width } else { @extent.height }
}

// A pixel of a screen.
pub type Spot { pub readonly screen: Screen, pub readonly x: Position, pub readonly y: Position }
  claim @x < @screen.extent.width and @y < @screen.extent.height

pub fn Screen.center(self) -> Spot {
  claim result.screen == self

  Spot { screen: self, x: @extent.width / 2, y: @extent.height / 2 }
}

pub fn Spot.machine(self) -> Str { @screen.id.machine }

pub fn is_on(pointer: Spot?, machine: Str) -> Bool {
  pointer is some(spot) and spot.machine() == machine
}

fn Spot.position(self, axis: Axis) -> Position {
  if axis is :horizontal { @x } else { @y }
}

// Returns the same place in proportion, on a screen that may have another size.
pub fn Spot.scaled_to(self, screen: Screen) -> Spot {
  claim result.screen == screen
  claim if screen == @screen { result == self }
  claim is_in_proportion(self, result, :horizontal) and is_in_proportion(self, result, :vertical)

  Spot {
    screen,
    x: scale(@x, @screen.extent.width, screen.extent.width),
    y: scale(@y, @screen.extent.height, screen.extent.height),
  }
}

// Going by the middle of the pixel keeps the pointer from drifting as it crosses back and forth.
fn scale(position: Position, from: Length, to: Length) -> Position {
  require position < from
  claim result < to
  claim if from == to { result == position }

  (2 * position + 1) * to / (2 * from)
}

// Whether `to` has the pixel that would cover the middle of `from`'s, if both screens were
// stretched to the same length.
spec fn is_in_proportion(from: Spot, to: Spot, axis: Axis) -> Bool {
  middle = (2 * from.position(axis) + 1) * to.screen.length(axis)
  pixel = 2 * from.screen.length(axis)
  to.position(axis) * pixel <= middle < (to.position(axis) + 1) * pixel
}

// Moves along a line of screens, which is a row from left to right or a column from top to bottom,
// and stops at its ends. `line[start]` is this spot's screen.
pub fn Spot.slid(self, axis: Axis, distance: Distance, line: [Screen], start: Size) -> Spot {
  require start < line.size and line[start] == @screen
  claim line.has(result.screen)
  claim is_in_proportion(self, result, axis.other())

  // No distance is lost or gained at an edge.
  spec wanted = span(line[..start], axis) + @position(axis) + distance
  claim any end in 0..line.size {
    result.screen == line[end]
      and span(line[..end], axis) + result.position(axis)
        == max(0, min(wanted, span(line, axis) - 1))
  }

  var at = start, position: Int = @position(axis) + distance
  while position < 0 and at > 0 {
    invariant span(line[..at], axis) + position == wanted

    at -= 1
    position += line[at].length(axis)
  }

  while position >= line[at].length(axis) and at + 1 < line.size {
    invariant span(line[..at], axis) + position == wanted
    invariant position >= 0 or at == 0

    position -= line[at].length(axis)
    at += 1
  }

  scaled = @scaled_to(line[at])
  reached = position.clamp(0, line[at].length(axis) - 1)
  match axis {
    :horizontal => Spot { ..scaled, x: reached }
    :vertical => Spot { ..scaled, y: reached }
  }
}

spec fn span(line: [Screen], axis: Axis) -> Int { line.sum(screen => screen.length(axis)) }
