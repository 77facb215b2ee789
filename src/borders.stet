// What makes it deliberate to leave a machine. A border is an edge where a move would take the
// pointer to another machine.
must not panic

import ./layout { Layout }
import ./screens { Axis, Distance, Margin, Spot }

// How far she has pushed against a border without crossing it. Left and up are negative.
pub data Pushes { across: Distance = 0, down: Distance = 0 }

// What guards the borders during one move.
pub data Guards {
  layout: read Layout,
  is_confined: Bool = false,  // Whether the pointer has to stay on its machine.
  dy: Distance = 0,           // The move's, which is still to come as it goes along the row.
}

// Returns how many extra pixels it takes to leave this spot's machine along an axis, or none if the
// border stops the pointer outright.
pub fn Guards.resistance(self, spot: Spot, axis: Axis) -> Margin? {
  spec place = if axis is :horizontal { spot.y } else { spot.x }
  spec length = if axis is :horizontal {
    spot.screen.extent.height
  } else {
    spot.screen.extent.width
  }

  spec corner = @layout.machines.get(spot.machine())?.corner else 0
  spec is_aimed_at_corner =
    axis is :horizontal and corner > 0 and (place + @dy < corner or place + @dy >= length - corner)
  claim (result is none)
    == (@is_confined or place < corner or place >= length - corner or is_aimed_at_corner)
  claim if result is some(pixels) {
    pixels == (@layout.machines.get(spot.machine())?.resist else 0)
  }

  if @is_confined { return none }
  profile = @layout.machines.get(spot.machine()) else return 0
  aim = if axis is :horizontal { @dy } else { 0 }
  nearest = min(spot.pixels_from_corner(axis, 0), spot.pixels_from_corner(axis, aim))
  if profile.corner > 0 and nearest < profile.corner { none } else { profile.resist }
}
