import ./layout { Layout }

fn screen(number: Int, width: Length, height: Length) -> Screen {
  Screen { id: ScreenId { machine: "acme", number }, extent: Extent { width, height } }
}

const line: List<Screen> = [screen(1, 1000, 500), screen(2, 4000, 2000), screen(3, 10, 10)]

// Slides from a pixel of a screen of `line`, and returns the screen's number and the pixel reached.
fn slide(number: Int, x: Int, y: Int, axis: Axis, distance: Distance) -> (Int, Int, Int) {
  (start, layout) = (Spot { screen: line[number - 1], x, y }, Layout {})
  end = start.slid(axis, distance, line, number - 1, Guards { layout }, push: 0).spot
  (end.screen.id.number, end.x, end.y)
}

test "the pointer crosses just past a screen's last pixel" {
  expect slide(1, 990, 250, :horizontal, 9) == (1, 999, 250)
  expect slide(1, 990, 250, :horizontal, 10) == (2, 0, 1002)
  expect slide(2, 0, 1002, :horizontal, -1) == (1, 999, 250)
  expect slide(1, 500, 499, :vertical, 1) == (2, 2002, 0)
  expect slide(2, 3999, 0, :vertical, -5) == (1, 999, 495)
}

test "a long move passes over screens, and stops at the end of the line" {
  expect slide(1, 0, 499, :horizontal, 5003) == (3, 3, 9)
  expect slide(1, 0, 0, :horizontal, 1_000_000) == (3, 9, 0)
  expect slide(3, 5, 5, :vertical, -1_000_000) == (1, 550, 0)
}

test "a visit to a larger screen doesn't shift the pointer" (a: Length, b: Length, n: Position) {
  (small, large) = (min(a, b), max(a, b))
  position = n % small
  expect scale(scale(position, small, large), large, small) == position
}
