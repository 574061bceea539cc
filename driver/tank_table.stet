// A tank's volume at a grid of levels and slopes, and interpolation between them.

part extremes, survey, tank_table_proofs

import ./geometry { ExactSurface, Level, Span, Surface, all_levels, max_level_um }

const max_volume_ml = 1_000_000_000

pub type Milliliters = Int where 0 <= it <= max_volume_ml

pub type AxisStep = Int where 1 <= it <= 2 * max_level_um
pub type AxisCount = Int where 2 <= it <= 1 << 16

// Evenly spaced points.
pub data Axis { first: Level, step: AxisStep, count: AxisCount }

fn Axis.point(self, index: Int) -> Int {
  require 0 <= index < @count

  @first + index * @step
}

pub fn Axis.last(self) -> Int { @first + (@count - 1) * @step }

pub fn Axis.span(self) -> Span {
  require @last() <= max_level_um
  claim result.low == @point(0) and result.high == @point(@count - 1)

  Span { low: @first, high: @last() }
}

// The surfaces that a table lists. The gauge takes it that the tank never tilts beyond its slopes.
pub data Grid { levels_um: Axis, pitches: Axis, rolls: Axis }
  where levels_um.last() <= max_level_um
    and -1000 <= pitches.first
    and pitches.last() <= 1000
    and -1000 <= rolls.first
    and rolls.last() <= 1000

pub fn Grid.size(self) -> Size { @pitches.count * @rolls.count * @levels_um.count }

pub fn Grid.covers(self, pitch: Int, roll: Int) -> Bool {
  @pitches.first <= pitch <= @pitches.last() and @rolls.first <= roll <= @rolls.last()
}

// Apart from wrong_size, which has the size that the grid needs, each has an entry's position.
pub type BadTable = wrong_size(Size) | not_empty(Size) | not_full(Size) | falls(Size)

pub BadTable is Shown {
  fn text(self) -> Text {
    match self {
      :wrong_size(needed) => "the tank table needs {needed} entries"
      :not_empty(at) => "entry {at} of the tank table is at the lowest level, and isn't empty"
      :not_full(at) => "entry {at} of the tank table is at the highest level, and isn't full"
      :falls(at) => "entry {at} of the tank table has less fuel than the level below it"
    }
  }
}

pub type TankTable {
  pub readonly grid: Grid,
  pub readonly capacity_ml: Milliliters,
  pub readonly tolerance_ml: Milliliters,
  volumes: List<Milliliters>,
} where volumes.size == grid.size()
  // Volume never falls as the level rises.
  claim every at in 1..@volumes.size {
    at % @grid.levels_um.count == 0 or @volumes[at - 1] <= @volumes[at]
  }

// volumes has a run of all the levels, from the lowest up, for each roll at each pitch. A run goes
// from empty to full, so that levels beyond it need no entries. tolerance_ml is how far an
// interpolated volume may be from the real one.
pub fn TankTable.new(
  grid: Grid,
  capacity_ml: Milliliters,
  tolerance_ml: Milliliters,
  take volumes: List<Milliliters>,
) -> TankTable fails BadTable {
  claim if succeeds {
    result.grid == grid
      and result.capacity_ml == capacity_ml
      and result.tolerance_ml == tolerance_ml
      and result.volumes == old volumes
  }

  if volumes.size != grid.size() { fail :wrong_size(grid.size()) }
  for at, volume in volumes {
    level = at % grid.levels_um.count
    if level == 0 and volume != 0 { fail :not_empty(at) }
    if level == grid.levels_um.count - 1 and volume != capacity_ml { fail :not_full(at) }
    if level > 0 and volume < volumes[at - 1] { fail :falls(at) }
  }

  TankTable { grid, capacity_ml, tolerance_ml, volumes }
}

// The volume under a surface, by trilinear interpolation.
pub fn TankTable.volume_ml(self, surface: Surface) -> Milliliters {
  require @grid.covers(surface.pitch, surface.roll)
  claim result == @exact_volume_ml(ExactSurface {
    level_um: surface.level_um,
    pitch: surface.pitch,
    roll: surface.roll,
    unit: 1,
  })

  cell = Cell {
    pitch: @grid.pitches.cell_of(surface.pitch),
    roll: @grid.rolls.cell_of(surface.roll),
  }

  pitch_past = surface.pitch - @grid.pitches.point(cell.pitch)
  roll_past = surface.roll - @grid.rolls.point(cell.roll)
  @grid.blend(@corners(cell, surface.level_um), pitch_past, roll_past)
}

// The slopes between two neighboring pitches and two neighboring rolls, by the lower indexes.
data Cell { pitch: Size, roll: Size }

// The index of the point that starts the step with this value in it.
fn Axis.cell_of(self, value: Int) -> Size {
  require @first <= value <= @last()
  claim result < @count - 1 and @point(result) <= value <= @point(result + 1)

  min((value - @first) / @step, @count - 2)
}

// The volumes at a level for a cell's four corners, with the two at the lower pitch first.
fn TankTable.corners(self, cell: Cell, level_um: Int) -> [Milliliters; 4] {
  require cell.pitch < @grid.pitches.count - 1, cell.roll < @grid.rolls.count - 1
  claim patch_of(result) == @patch(cell.pitch, cell.roll, level_um, 1)

  levels = @grid.levels_um
  step_um = levels.step

  // The tank is still empty below the table, and still full above it.
  rise_um = level_um.clamp(levels.first, levels.last()) - levels.first
  level = min(rise_um / step_um, levels.count - 2)
  past_um = rise_um - level * step_um

  prove level == levels.exact_cell(level_um.clamp(levels.first, levels.last()), 1)
  var corners: [Milliliters; 4] = [0; 4]
  for corner in 0..4 {
    run = (cell.pitch + corner / 2) * @grid.rolls.count + cell.roll + corner % 2
    at = run * levels.count + level
    corners[corner] = mix(@volumes[at], @volumes[at + 1], past_um, step_um) / step_um
    prove corners[corner] == @along_run(run, level_um, 1)
  }

  corners
}

// Interpolates between a cell's corners, at slopes that are this far past its lowest ones.
fn Grid.blend(self, corners: [Milliliters; 4], pitch_past: Int, roll_past: Int) -> Milliliters {
  require 0 <= pitch_past <= @pitches.step, 0 <= roll_past <= @rolls.step
  claim result == patch_of(corners).at(pitch_past, @pitches.step, roll_past, @rolls.step)

  prove @pitches.step <= 2000 and @rolls.step <= 2000
  near = mix(corners[0], corners[1], roll_past, @rolls.step)
  far = mix(corners[2], corners[3], roll_past, @rolls.step)
  mix(near, far, pitch_past, @pitches.step) / (@pitches.step * @rolls.step)
}

// The value that's `past` of a step from a to b, multiplied by the step.
fn mix(a: Size, b: Size, past: Int, step: AxisStep) -> Int {
  require 0 <= past <= step, max(a, b) * step <= 1 << 62
  claim result == a * (step - past) + b * past
  claim min(a, b) * step <= result <= max(a, b) * step

  a * (step - past) + b * past
}
