// The user's description of how her screens are arranged, and of each machine.
import json { Json }
import settings
import server/config
import ./keyboard { Translation }
import ./screens { Axis, Margin, ScreenId }

// A row lists screens from left to right, and a column from top to bottom.
pub data Layout is Json {
  rows: List<List<ScreenId>> = [],
  columns: List<List<ScreenId>> = [],
  machines: Map<Text, Profile> = Map(),
}

pub data Profile {
  group: Group? = none,  // A machine with no group shares copied text with no other.
  modifiers: Translation = Translation {},
  resist: Margin = 0,  // How many extra pixels it takes to leave this machine.
  corner: Margin = 0,  // How many pixels at each end of an edge it can't be left by.
}

// A blank would look like no group, and yet join all the machines that had it.
pub type Group = Text where not it.is_blank(), "can't be blank"

pub fn Layout.group_of(self, machine: Str) -> read Group? { (try @machines.get(machine)).group }

pub fn Layout.translation_for(self, machine: Str) -> Translation {
  @machines.get(machine)?.modifiers else Translation {}
}

fn Layout.lines(self, axis: Axis) -> [List<ScreenId>] {
  if axis is :horizontal { @rows } else { @columns }
}

// Returns the row or the column that has this screen, which is empty if there's none.
pub fn Layout.line_through(self, id: ScreenId, axis: Axis) -> [ScreenId] {
  line = @lines(axis).first_where(line => line.has(id)) else return []
  line
}

// Returns the screens of the rows, and then those of the columns.
pub fn Layout.screen_ids(self) -> List<ScreenId> { @rows.join([]) + @columns.join([]) }

// Reads a layout, which may only name these machines.
pub fn load(file: Path, machine_names: [Text]) -> Layout {
  layout = settings.json_file<Layout>(file)
  for axis in Axis.all {
    if first_repeat(layout.lines(axis).join([])) is some(id) {
      fail config.invalid("--layout", "{id} is listed twice among the rows, or among the columns")
    }
  }

  for name in layout.screen_ids().map(id => id.machine) + layout.machines.keys() {
    if not machine_names.has(name) {
      fail config.invalid("--layout", "{name} has no token in MACHINE_TOKENS")
    }
  }

  layout
}

fn first_repeat(ids: [ScreenId]) -> ScreenId? {
  var seen = Set<ScreenId>()
  for id in ids {
    if not seen.add(id) { return id }
  }

  none
}
