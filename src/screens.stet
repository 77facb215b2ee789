// Screens, and how the pointer moves across them. Each screen has its own pixels, counted from its
// top left corner.
must not panic

import ./borders { Guards }

const max_pixels = 1_000_000

pub type Length = Int where 1 <= it <= max_pixels
pub type Distance = Int where -max_pixels <= it <= max_pixels
pub type Margin = Int where 0 <= it <= max_pixels
type Position = Int where 0 <= it < max_pixels

pub type Axis = horizontal | vertical

fn Axis.other(self) -> Axis {
  if self is :horizontal { :vertical } else { :horizontal }
}

pub data Extent { width: Length, height: Length }

// A machine's screens are numbered from 1, in the order that it lists them.
pub data ScreenId { machine: Text, number: Int }

pub ScreenId is Shown {
  fn text(self) -> Text { "{@machine}/{@number}" }
}

pub ScreenId is FromText {
  misfit = "must be a machine's name and a screen's number, as in acme/1"

  fn read(text: Str) -> ScreenId? {
    (machine, digits) = text.cut('/')
    number = try (try digits).to_int()
    if number >= 1 { ScreenId { machine, number } } else { none }
  }
}

pub data Screen { id: ScreenId, extent: Extent }

fn Screen.length(self, axis: Axis) -> Length {
  if axis is :horizontal { @extent.width } else { @extent.height }
}

// A pixel of a screen.
pub type Spot { pub readonly screen: Screen, pub readonly x: Position, pub readonly y: Position }
  claim @x < @screen.extent.width and @y < @screen.extent.height

pub fn Screen.center(self) -> Spot {
  claim result.screen == self

  Spot { screen: self, x: @extent.width / 2, y: @extent.height / 2 }
}

pub fn Spot.machine(self) -> Str { @screen.id.machine }

pub fn is_on(pointer: Spot?, machine: Str) -> Bool {
  pointer is some(spot) and spot.machine() == machine
}

fn Spot.position(self, axis: Axis) -> Position {
  if axis is :horizontal { @x } else { @y }
}

// Returns the same place in proportion, on a screen that may have another size.
pub fn Spot.scaled_to(self, screen: Screen) -> Spot {
  claim result.screen == screen
  claim if screen == @screen { result == self }
  claim is_in_proportion(self, result, :horizontal) and is_in_proportion(self, result, :vertical)

  Spot {
    screen,
    x: scale(@x, @screen.extent.width, screen.extent.width),
    y: scale(@y, @screen.extent.height, screen.extent.height),
  }
}

// Going by the middle of the pixel keeps the pointer from drifting as it crosses back and forth.
fn scale(position: Position, from: Length, to: Length) -> Position {
  require position < from
  claim result < to
  claim if from == to { result == position }

  (2 * position + 1) * to / (2 * from)
}

// Whether `to` has the pixel that would cover the middle of `from`'s, if both screens were
// stretched to the same length.
spec fn is_in_proportion(from: Spot, to: Spot, axis: Axis) -> Bool {
  middle = (2 * from.position(axis) + 1) * to.screen.length(axis)
  pixel = 2 * from.screen.length(axis)
  to.position(axis) * pixel <= middle < (to.position(axis) + 1) * pixel
}

// Where a slide ends, and the push that it leaves there.
pub data Slide { spot: Spot, push: Distance }

// Moves along a line of screens, which is a row from left to right or a column from top to bottom,
// and stops at its ends. `line[start]` is this spot's screen, and `push` is what earlier moves have
// left on this axis.
pub fn Spot.slid(
  self,
  axis: Axis,
  distance: Distance,
  line: [Screen],
  start: Size,
  guards: Guards,
  push: Distance,
) -> Slide {
  require start < line.size and line[start] == @screen
  claim line.has(result.spot.screen)
  claim is_in_proportion(self, result.spot, axis.other())

  // No distance is lost or gained at an edge, unless something guards it.
  spec wanted = span(line[..start], axis) + @position(axis) + distance
  claim if push == 0 and guards.layout.machines.is_empty() {
    any end in 0..line.size {
      result.spot.screen == line[end]
        and span(line[..end], axis) + result.spot.position(axis)
          == max(0, min(wanted, span(line, axis) - 1))
    }
  }

  if distance == 0 { return Slide { spot: self, push } }
  step = distance.sign()

  // `beyond` is how far the move reaches past the last pixel of `line[at]`.
  var at = start, beyond: Int = distance.abs() - @room(axis, step), new_push: Distance = 0
  while beyond > 0 and line.get(at + step) is some(next) {
    if next.id.machine != line[at].id.machine {
      resistance = guards.resistance(@scaled_to(line[at]), axis) else break
      if at == start { beyond += max(0, step * push) }
      if beyond <= resistance {
        new_push = step * beyond
        break
      }

      beyond -= resistance
    }

    at += step
    beyond -= next.length(axis)
  }

  Slide { spot: @scaled_to(line[at]).with_room(axis, step, max(0, -beyond)), push: new_push }
}

// Which way a move goes along its axis.
type Step = Int where it == -1 or it == 1

// How many pixels lie between this spot and the edge that it's heading for.
fn Spot.room(self, axis: Axis, step: Step) -> Position {
  if step < 0 { @position(axis) } else { @screen.length(axis) - 1 - @position(axis) }
}

// How far from the nearer corner a move along this axis would meet the screen's edge.
pub fn Spot.pixels_from_corner(self, axis: Axis) -> Int {
  min(@room(axis.other(), -1), @room(axis.other(), 1))
}

fn Spot.with_room(self, axis: Axis, step: Step, room: Position) -> Spot {
  require room < @screen.length(axis)

  position = if step < 0 { room } else { @screen.length(axis) - 1 - room }
  match axis {
    :horizontal => Spot { ..self, x: position }
    :vertical => Spot { ..self, y: position }
  }
}

spec fn span(line: [Screen], axis: Axis) -> Int { line.sum(screen => screen.length(axis)) }
