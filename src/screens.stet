// Screens, and how the pointer moves across them. Each screen has its own pixels, counted from its
// top left corner.
must not panic

import ./borders { Guards }

const max_pixels = 1_000_000

pub type Length = Int where 1 <= it <= max_pixels
pub type Distance = Int where -max_pixels <= it <= max_pixels
pub type Margin = Int where 0 <= it <= max_pixels
type Position = Int where 0 <= it < max_pixels

pub type Axis = horizontal | vertical

fn Axis.other(self) -> Axis {
  if self is :horizontal { :vertical } else { :horizontal }
}

pub data Extent { width: Length, height: Length }

// A machine's screens are numbered from 1, in the order that it lists them.
pub data ScreenId { machine: Text, number: Int }

pub ScreenId is Shown {
  fn text(self) -> Text { "{@machine}/{@number}" }
}

pub ScreenId is FromText {
  misfit = "must be a machine's name and a screen's number, as in acme/1"

  fn read(text: Str) -> ScreenId? {
    (machine, digits) = text.cut('/')
    number = try (try digits).to_int()
    if number >= 1 { ScreenId { machine, number } } else { none }
  }
}

pub data Screen { id: ScreenId, extent: Extent }

fn Screen.length(self, axis: Axis) -> Length {
  if axis is :horizontal { @extent.width } else { @extent.height }
}

// A pixel of a screen.
pub type Spot { pub readonly screen: Screen, pub readonly x: Position, pub readonly y: Position }
  claim @x < @screen.extent.width and @y < @screen.extent.height

pub fn Screen.center(self) -> Spot {
  claim result.screen == self

  Spot { screen: self, x: @extent.width / 2, y: @extent.height / 2 }
}

pub fn Spot.machine(self) -> Str { @screen.id.machine }

pub fn is_on(pointer: Spot?, machine: Str) -> Bool {
  pointer is some(spot) and spot.machine() == machine
}

fn Spot.position(self, axis: Axis) -> Position {
  if axis is :horizontal { @x } else { @y }
}

// Returns the same place in proportion, on a screen that may have another size.
pub fn Spot.scaled_to(self, screen: Screen) -> Spot {
  claim result.screen == screen
  claim if screen == @screen { result == self }
  claim is_in_proportion(self, result, :horizontal) and is_in_proportion(self, result, :vertical)

  Spot {
    screen,
    x: scale(@x, @screen.extent.width, screen.extent.width),
    y: scale(@y, @screen.extent.height, screen.extent.height),
  }
}

// Going by the middle of the pixel keeps the pointer from drifting as it crosses back and forth.
fn scale(position: Position, from: Length, to: Length) -> Position {
  require position < from
  claim result < to
  claim if from == to { result == position }

  (2 * position + 1) * to / (2 * from)
}

// Whether `to` has the pixel that would cover the middle of `from`'s, if both screens were
// stretched to the same length.
spec fn is_in_proportion(from: Spot, to: Spot, axis: Axis) -> Bool {
  middle = (2 * from.position(axis) + 1) * to.screen.length(axis)
  pixel = 2 * from.screen.length(axis)
  to.position(axis) * pixel <= middle < (to.position(axis) + 1) * pixel
}

// Where a slide ends, and the push that it leaves there.
pub data Slide { spot: Spot, push: Distance }

// Moves along a line of screens, which is a row from left to right or a column from top to bottom,
// and stops at its ends. `line[start]` is this spot's screen, and `push` is what earlier moves have
// left on this axis.
pub fn Spot.slid(
  self,
  axis: Axis,
  distance: Distance,
  line: [Screen],
  start: Size,
  guards: Guards,
  push: Distance,
) -> Slide {
  require start < line.size and line[start] == @screen
  claim line.has(result.spot.screen)
  claim is_in_proportion(self, result.spot, axis.other())

  claim if guards.is_confined { result.spot.machine() == @machine() }
  claim if distance == 0 { result.spot == self and result.push == push }

  // No distance is lost or gained at an edge. It all goes into travel, the borders that are crossed
  // and the push that's left, unless the pointer is stopped outright.
  spec course = Course { from: self, axis, step: if distance < 0 { -1 } else { 1 }, line, guards }
  spec is_pushing_on =
    push * course.step > 0 and course.is_border(start) and distance.abs() > @room(axis, course.step)
  spec wanted = course.offset(start)
    + @position(axis)
    + distance
    + if is_pushing_on { push } else { 0 }
  claim distance == 0 or any end in 0..line.size {
    result.spot.screen == line[end]
      and course.is_open(start, end)
      and course.ends_at(end, result, wanted)
  }

  if distance == 0 { return Slide { spot: self, push } }
  step = distance.sign()

  // `beyond` is how far the move reaches past the last pixel of `line[at]`.
  var at = start, beyond: Int = distance.abs() - @room(axis, step), new_push: Distance = 0
  while beyond > 0 and line.get(at + step) is some(next) {
    invariant if guards.is_confined { line[at].id.machine == @machine() }
    invariant course.is_open(start, at)

    spec unspent = if at == start and is_pushing_on { push } else { 0 }

    invariant if at == start { beyond == distance.abs() - @room(axis, step) }
    invariant wanted - unspent - course.offset(at)
      == if step > 0 { line[at].length(axis) - 1 + beyond } else { -beyond }

    if next.id.machine != line[at].id.machine {
      resistance = guards.resistance(@scaled_to(line[at]), axis) else break
      if at == start { beyond += max(0, step * push) }
      if beyond <= resistance {
        new_push = step * beyond
        break
      }

      beyond -= resistance
    }

    at += step
    beyond -= next.length(axis)
  }

  Slide { spot: @scaled_to(line[at]).with_room(axis, step, max(0, -beyond)), push: new_push }
}

// Which way a move goes along its axis.
type Step = Int where it == -1 or it == 1

// How many pixels lie between this spot and the edge that it's heading for.
fn Spot.room(self, axis: Axis, step: Step) -> Position {
  if step < 0 { @position(axis) } else { @screen.length(axis) - 1 - @position(axis) }
}

// How far from the nearer corner a move along this axis would meet the screen's edge, if it
// were shifted sideways by this much. That's negative beyond either end of the edge.
pub fn Spot.pixels_from_corner(self, axis: Axis, shift: Distance) -> Int {
  min(@room(axis.other(), -1) + shift, @room(axis.other(), 1) - shift)
}

fn Spot.with_room(self, axis: Axis, step: Step, room: Position) -> Spot {
  require room < @screen.length(axis)

  position = if step < 0 { room } else { @screen.length(axis) - 1 - room }
  match axis {
    :horizontal => Spot { ..self, x: position }
    :vertical => Spot { ..self, y: position }
  }
}

// A line of screens, as a pointer that slides along it from a spot meets them.
spec data Course { from: Spot, axis: Axis, step: Step, line: [Screen], guards: Guards }

// Whether the edge that's ahead on `line[at]` leads to another machine.
spec fn Course.is_border(self, at: Int) -> Bool {
  @line.get(at) is some(here)
    and @line.get(at + @step) is some(next)
    and here.id.machine != next.id.machine
}

// Whether that edge stops the pointer outright.
spec fn Course.is_closed(self, at: Int) -> Bool {
  @line.get(at + @step) is none
    or (@is_border(at) and @guards.resistance(@from.scaled_to(@line[at]), @axis) is none)
}

// Whether `line[end]` isn't behind `line[start]`, and no edge between them is closed.
spec fn Course.is_open(self, start: Int, end: Int) -> Bool {
  if @step > 0 {
    start <= end and every at in start..end { not @is_closed(at) }
  } else {
    end <= start and every at in end + 1..start + 1 { not @is_closed(at) }
  }
}

// How many extra pixels that edge takes.
spec fn Course.gap(self, at: Int) -> Int {
  if not @is_border(at) { return 0 }
  @guards.layout.machines.get(@line[at].id.machine)?.resist else 0
}

// Where `line[at]` begins, if each border is a gap as wide as its resistance.
spec fn Course.offset(self, at: Int) -> Int {
  if not (0 < at < @line.size) { return 0 }
  @offset(at - 1) + @line[at - 1].length(@axis) + @gap(if @step > 0 { at - 1 } else { at })
}

// Whether a slide that ends on `line[end]` has got as near to `wanted` as it may.
spec fn Course.ends_at(self, end: Int, slide: Slide, wanted: Int) -> Bool {
  reached = @offset(end) + slide.spot.position(@axis)
  short = if @step > 0 { wanted - reached } else { reached - wanted }
  if short == 0 { return slide.push == 0 }
  short > 0
    and slide.spot.room(@axis, @step) == 0
    and if @is_closed(end) {
      slide.push == 0
    } else {
      short <= @gap(end) and slide.push == wanted - reached
    }
}
