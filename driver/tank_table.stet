// A tank's volume at a grid of levels and slopes, and interpolation between them.
import ./geometry { Level, Span, Surface, max_level_um }

const max_volume_ml = 1_000_000_000

pub type Milliliters = Int where 0 <= it <= max_volume_ml

pub type AxisStep = Int where 1 <= it <= 2 * max_level_um
pub type AxisCount = Int where 2 <= it <= 1 << 16

// Evenly spaced points.
pub data Axis { first: Level, step: AxisStep, count: AxisCount }

fn Axis.point(self, index: Int) -> Int {
  require 0 <= index < @count

  @first + index * @step
}

pub fn Axis.last(self) -> Int { @first + (@count - 1) * @step }

pub fn Axis.span(self) -> Span {
  require @last() <= max_level_um

  Span { low: @first, high: @last() }
}

// The surfaces that a table lists. The gauge takes it that the tank never tilts beyond its slopes.
pub data Grid { levels_um: Axis, pitches: Axis, rolls: Axis }
  where levels_um.last() <= max_level_um
    and -1000 <= pitches.first
    and pitches.last() <= 1000
    and -1000 <= rolls.first
    and rolls.last() <= 1000

pub fn Grid.size(self) -> Size { @pitches.count * @rolls.count * @levels_um.count }

pub fn Grid.covers(self, pitch: Int, roll: Int) -> Bool {
  @pitches.first <= pitch <= @pitches.last() and @rolls.first <= roll <= @rolls.last()
}

// Apart from wrong_size, which has the size that the grid needs, each has an entry's position.
pub type BadTable = wrong_size(Size) | not_empty(Size) | not_full(Size) | falls(Size)

pub BadTable is Shown {
  fn text(self) -> Text {
    match self {
      :wrong_size(needed) => "the tank table needs {needed} entries"
      :not_empty(at) => "entry {at} of the tank table is at the lowest level, and isn't empty"
      :not_full(at) => "entry {at} of the tank table is at the highest level, and isn't full"
      :falls(at) => "entry {at} of the tank table has less fuel than the level below it"
    }
  }
}

pub type TankTable {
  pub readonly grid: Grid,
  pub readonly capacity_ml: Milliliters,
  pub readonly tolerance_ml: Milliliters,
  volumes: List<Milliliters>,
} where volumes.size == grid.size()

// volumes has a run of all the levels, from the lowest up, for each roll at each pitch. A run goes
// from empty to full, so that levels beyond it need no entries. tolerance_ml is how far an
// interpolated volume may be from the real one.
pub fn TankTable.new(
  grid: Grid,
  capacity_ml: Milliliters,
  tolerance_ml: Milliliters,
  take volumes: List<Milliliters>,
) -> TankTable fails BadTable {
  claim if succeeds { result.grid == grid }

  if volumes.size != grid.size() { fail :wrong_size(grid.size()) }
  for at, volume in volumes {
    level = at % grid.levels_um.count
    if level == 0 and volume != 0 { fail :not_empty(at) }
    if level == grid.levels_um.count - 1 and volume != capacity_ml { fail :not_full(at) }
    if level > 0 and volume < volumes[at - 1] { fail :falls(at) }
  }

  TankTable { grid, capacity_ml, tolerance_ml, volumes }
}

// Makes a table from a function that gives the real volume under a surface. The tolerance is an
// estimate, from trying the table on a grid that's at least four times as fine.
pub fn TankTable.survey(
  grid: Grid,
  capacity_ml: Milliliters,
  volume_under: fn(Surface) -> Milliliters,
) -> TankTable fails BadTable {
  var volumes = List<Milliliters>()
  grid.each_surface(1, 1, surface => volumes.push(volume_under(surface)))
  chart = TankTable(grid, capacity_ml, 0, volumes)

  // Two bends between two samples could hide each other, as a floor and a roof do above a deep
  // sump. So the table gains at most a 32nd of the tank from one sampled level to the next.
  level_parts = (32 * chart.largest_step_ml(grid.levels_um, 1)).ceil_div(max(capacity_ml, 1))
  var worst: Milliliters = 0
  grid.each_surface(4, level_parts.clamp(4, 32), surface => {
    worst = max(worst, (chart.volume_ml(surface) - volume_under(surface)).abs())
  })

  unsampled = chart.unsampled_ml(grid.rolls, grid.levels_um.count)
    + chart.unsampled_ml(grid.pitches, grid.levels_um.count * grid.rolls.count)

  // A sharp bend between two samples can be a third worse than either, and both sides were rounded.
  // But no two volumes can be further apart than the largest volume.
  TankTable { ..chart, tolerance_ml: min(worst + worst / 3 + 3 + unsampled, max_volume_ml) }
}

// The most that the volume changes in one step of an axis, whose entries are `stride` apart.
fn TankTable.largest_step_ml(self, axis: Axis, stride: Size) -> Milliliters {
  require stride > 0

  var largest: Milliliters = 0
  for at in stride..@volumes.size {
    if at / stride % axis.count == 0 { continue }
    largest = max(largest, (@volumes[at] - @volumes[at - stride]).abs())
  }

  largest
}

// Only whole slopes can be sampled, so the samples may miss a step's quarters, or all of its
// inside. Then this allows for what a millimeter per meter can change.
fn TankTable.unsampled_ml(self, slopes: Axis, stride: Size) -> Milliliters {
  require stride > 0

  if slopes.step % 4 == 0 { 0 } else { @largest_step_ml(slopes, stride).ceil_div(slopes.step) }
}

// Visits surfaces in the table's order, with each step of the grid cut into this many parts.
inline fn Grid.each_surface(self, slope_parts: Int, level_parts: Int, visit: fn(Surface)) {
  require 1 <= slope_parts <= 4, 1 <= level_parts <= 32

  for i in 0..=(@pitches.count - 1) * slope_parts {
    pitch = @pitches.first + i * @pitches.step / slope_parts
    for j in 0..=(@rolls.count - 1) * slope_parts {
      roll = @rolls.first + j * @rolls.step / slope_parts
      for k in 0..=(@levels_um.count - 1) * level_parts {
        level_um = @levels_um.first + k * @levels_um.step / level_parts
        visit(Surface { level_um, pitch, roll })
      }
    }
  }
}

// The volume under a surface, by trilinear interpolation.
pub fn TankTable.volume_ml(self, surface: Surface) -> Milliliters {
  require @grid.covers(surface.pitch, surface.roll)

  cell = Cell {
    pitch: @grid.pitches.cell_of(surface.pitch),
    roll: @grid.rolls.cell_of(surface.roll),
  }

  pitch_past = surface.pitch - @grid.pitches.point(cell.pitch)
  roll_past = surface.roll - @grid.rolls.point(cell.roll)
  @grid.blend(@corners(cell, surface.level_um), pitch_past, roll_past)
}

internal data Volumes { least_ml: Milliliters, most_ml: Milliliters } where least_ml <= most_ml

// The least and the most that the table gives over a range of slopes. It takes the slopes one cell
// of the grid at a time, and asks levels_at which levels go with those pitches and rolls. It
// returns none if no level goes with any.
internal inline fn TankTable.extremes(
  self,
  pitches: Span,
  rolls: Span,
  levels_at: fn(Span, Span) -> Span?,
) -> Volumes? {
  require @grid.covers(pitches.low, rolls.low), @grid.covers(pitches.high, rolls.high)
  require not pitches.is_empty(), not rolls.is_empty()

  var least: Milliliters = max_volume_ml, most: Milliliters = 0
  for i in @grid.pitches.cell_of(pitches.low)..=@grid.pitches.cell_of(pitches.high) {
    some_pitches = @grid.pitches.part_of(pitches, i)
    for j in @grid.rolls.cell_of(rolls.low)..=@grid.rolls.cell_of(rolls.high) {
      some_rolls = @grid.rolls.part_of(rolls, j)
      levels = levels_at(some_pitches, some_rolls) else continue

      // Volume never falls as the level rises, and within a cell it's linear in each slope. So the
      // extremes are at the ends of all three.
      lowest = @corners(Cell { pitch: i, roll: j }, levels.low)
      highest = @corners(Cell { pitch: i, roll: j }, levels.high)
      for pitch in [some_pitches.low, some_pitches.high] {
        for roll in [some_rolls.low, some_rolls.high] {
          (pitch_past, roll_past) = (pitch - @grid.pitches.point(i), roll - @grid.rolls.point(j))
          least = min(least, @grid.blend(lowest, pitch_past, roll_past))
          most = max(most, @grid.blend(highest, pitch_past, roll_past))
        }
      }
    }
  }

  if least <= most { Volumes { least_ml: least, most_ml: most } } else { none }
}

// The slopes between two neighboring pitches and two neighboring rolls, by the lower indexes.
data Cell { pitch: Size, roll: Size }

// The index of the point that starts the step with this value in it.
fn Axis.cell_of(self, value: Int) -> Size {
  require @first <= value <= @last()

  min((value - @first) / @step, @count - 2)
}

fn Axis.part_of(self, span: Span, cell: Size) -> Span {
  require cell < @count - 1, @last() <= max_level_um

  Span { low: max(span.low, @point(cell)), high: min(span.high, @point(cell + 1)) }
}

// The volumes at a level for a cell's four corners, with the two at the lower pitch first.
fn TankTable.corners(self, cell: Cell, level_um: Int) -> [Milliliters; 4] {
  require cell.pitch < @grid.pitches.count - 1, cell.roll < @grid.rolls.count - 1

  levels = @grid.levels_um
  step_um = levels.step

  // The tank is still empty below the table, and still full above it.
  rise_um = level_um.clamp(levels.first, levels.last()) - levels.first
  level = min(rise_um / step_um, levels.count - 2)
  past_um = rise_um - level * step_um

  var corners: [Milliliters; 4] = [0; 4]
  for corner in 0..4 {
    run = (cell.pitch + corner / 2) * @grid.rolls.count + cell.roll + corner % 2
    at = run * levels.count + level
    corners[corner] = mix(@volumes[at], @volumes[at + 1], past_um, step_um) / step_um
  }

  corners
}

// Interpolates between a cell's corners, at slopes that are this far past its lowest ones.
fn Grid.blend(self, corners: [Milliliters; 4], pitch_past: Int, roll_past: Int) -> Milliliters {
  require 0 <= pitch_past <= @pitches.step, 0 <= roll_past <= @rolls.step
  claim never panics

  prove @pitches.step <= 2000 and @rolls.step <= 2000
  near = mix(corners[0], corners[1], roll_past, @rolls.step)
  far = mix(corners[2], corners[3], roll_past, @rolls.step)
  prove max(near, far) <= max_volume_ml * @rolls.step
  proof mul_monotonic(max(near, far), max_volume_ml * @rolls.step, @pitches.step)
  mix(near, far, pitch_past, @pitches.step) / (@pitches.step * @rolls.step)
}

// The value that's `past` of a step from a to b, multiplied by the step.
fn mix(a: Size, b: Size, past: Int, step: AxisStep) -> Int {
  require 0 <= past <= step, max(a, b) * step <= 1 << 62
  claim result == a * (step - past) + b * past
  claim min(a, b) * step <= result <= max(a, b) * step

  a * (step - past) + b * past
}
