// A tank's volume at a grid of levels and slopes, and interpolation between them.

part tank_table_proofs

import ./geometry { ExactSurface, Level, Span, Surface, all_levels, max_level_um }

const max_volume_ml = 1_000_000_000

pub type Milliliters = Int where 0 <= it <= max_volume_ml

pub type AxisStep = Int where 1 <= it <= 2 * max_level_um
pub type AxisCount = Int where 2 <= it <= 1 << 16

// Evenly spaced points.
pub data Axis { first: Level, step: AxisStep, count: AxisCount }

fn Axis.point(self, index: Int) -> Int {
  require 0 <= index < @count

  @first + index * @step
}

// The same, once each step is cut into this many parts.
fn Axis.fine_point(self, index: Int, parts: Int) -> Int {
  require 1 <= parts <= 32, 0 <= index <= (@count - 1) * parts
  claim @first <= result <= @last()

  @first + index * @step / parts
}

pub fn Axis.last(self) -> Int { @first + (@count - 1) * @step }

pub fn Axis.span(self) -> Span {
  require @last() <= max_level_um
  claim result.low == @point(0) and result.high == @point(@count - 1)

  Span { low: @first, high: @last() }
}

// The surfaces that a table lists. The gauge takes it that the tank never tilts beyond its slopes.
pub data Grid { levels_um: Axis, pitches: Axis, rolls: Axis }
  where levels_um.last() <= max_level_um
    and -1000 <= pitches.first
    and pitches.last() <= 1000
    and -1000 <= rolls.first
    and rolls.last() <= 1000

pub fn Grid.size(self) -> Size { @pitches.count * @rolls.count * @levels_um.count }

pub fn Grid.covers(self, pitch: Int, roll: Int) -> Bool {
  @pitches.first <= pitch <= @pitches.last() and @rolls.first <= roll <= @rolls.last()
}

// Apart from wrong_size, which has the size that the grid needs, each has an entry's position.
pub type BadTable = wrong_size(Size) | not_empty(Size) | not_full(Size) | falls(Size)

pub BadTable is Shown {
  fn text(self) -> Text {
    match self {
      :wrong_size(needed) => "the tank table needs {needed} entries"
      :not_empty(at) => "entry {at} of the tank table is at the lowest level, and isn't empty"
      :not_full(at) => "entry {at} of the tank table is at the highest level, and isn't full"
      :falls(at) => "entry {at} of the tank table has less fuel than the level below it"
    }
  }
}

pub type TankTable {
  pub readonly grid: Grid,
  pub readonly capacity_ml: Milliliters,
  pub readonly tolerance_ml: Milliliters,
  volumes: List<Milliliters>,
} where volumes.size == grid.size()
  // Volume never falls as the level rises.
  claim every at in 1..@volumes.size {
    at % @grid.levels_um.count == 0 or @volumes[at - 1] <= @volumes[at]
  }

// volumes has a run of all the levels, from the lowest up, for each roll at each pitch. A run goes
// from empty to full, so that levels beyond it need no entries. tolerance_ml is how far an
// interpolated volume may be from the real one.
pub fn TankTable.new(
  grid: Grid,
  capacity_ml: Milliliters,
  tolerance_ml: Milliliters,
  take volumes: List<Milliliters>,
) -> TankTable fails BadTable {
  claim if succeeds {
    result.grid == grid
      and result.capacity_ml == capacity_ml
      and result.tolerance_ml == tolerance_ml
      and result.volumes == old volumes
  }

  if volumes.size != grid.size() { fail :wrong_size(grid.size()) }
  for at, volume in volumes {
    level = at % grid.levels_um.count
    if level == 0 and volume != 0 { fail :not_empty(at) }
    if level == grid.levels_um.count - 1 and volume != capacity_ml { fail :not_full(at) }
    if level > 0 and volume < volumes[at - 1] { fail :falls(at) }
  }

  TankTable { grid, capacity_ml, tolerance_ml, volumes }
}

// Makes a table from a function that gives the real volume under a surface. The tolerance is an
// estimate, from trying the table on a finer grid.
pub fn TankTable.survey(
  grid: Grid,
  capacity_ml: Milliliters,
  volume_under: fn(Surface) -> Milliliters,
) -> TankTable fails BadTable {
  var volumes = List<Milliliters>()
  grid.each_surface(1, 1, 1, surface => volumes.push(volume_under(surface)))
  chart = TankTable(grid, capacity_ml, 0, volumes)

  // Two bends between two samples could hide each other, as a floor and a roof do above a deep
  // sump. So the table gains at most a 32nd of the tank from one sampled level to the next.
  level_parts = (32 * chart.largest_step_ml(grid.levels_um, 1)).ceil_div(max(capacity_ml, 1))
  pitches = chart.sampling(grid.pitches, grid.levels_um.count * grid.rolls.count)
  rolls = chart.sampling(grid.rolls, grid.levels_um.count)
  var worst: Milliliters = 0
  grid.each_surface(pitches.parts, rolls.parts, level_parts.clamp(4, 32), surface => {
    worst = max(worst, (chart.volume_ml(surface) - volume_under(surface)).abs())
  })

  // Most floors and roofs are level, so that's tried too, even if it's between the samples.
  if grid.covers(0, 0) {
    for k in 0..=(grid.levels_um.count - 1) * 32 {
      surface = Surface { level_um: grid.levels_um.fine_point(k, 32), pitch: 0, roll: 0 }
      worst = max(worst, (chart.volume_ml(surface) - volume_under(surface)).abs())
    }
  }

  unsampled = pitches.unsampled_ml + rolls.unsampled_ml

  // A sharp bend between two samples can be a third worse than either, and both sides were rounded.
  // But no two volumes can be further apart than the largest volume.
  TankTable { ..chart, tolerance_ml: min(worst + worst / 3 + 3 + unsampled, max_volume_ml) }
}

// The most that the volume changes in one step of an axis, whose entries are `stride` apart.
fn TankTable.largest_step_ml(self, axis: Axis, stride: Size) -> Milliliters {
  require stride > 0

  var largest: Milliliters = 0
  for at in stride..@volumes.size {
    if at / stride % axis.count == 0 { continue }
    largest = max(largest, (@volumes[at] - @volumes[at - stride]).abs())
  }

  largest
}

// This limits the time that a survey takes.
const max_slope_parts = 16

// The parts that a survey cuts each step of a slope into, and what it allows for the gaps.
data Sampling { parts: Int, unsampled_ml: Milliliters } where 1 <= parts <= max_slope_parts

// The error has a peak where the surface lies along a floor or a roof, and the more that a step
// changes the volume, the narrower that is. So a part should change at most a 64th of the tank.
fn TankTable.sampling(self, slopes: Axis, stride: Size) -> Sampling {
  require stride > 0

  step_ml = @largest_step_ml(slopes, stride)
  wanted = max((64 * step_ml).ceil_div(max(@capacity_ml, 1)), 1).round_up(4)
  parts = min(min(wanted, max_slope_parts), slopes.step)

  // There may be too few samples, and they can only be at whole slopes, so they may be uneven.
  // Then this allows for what a part, or a millimeter per meter, can change.
  unsampled_ml = if parts < wanted {
    step_ml.ceil_div(parts)
  } else if slopes.step % parts != 0 {
    step_ml.ceil_div(slopes.step)
  } else {
    0
  }

  Sampling { parts, unsampled_ml }
}

// Visits surfaces in the table's order, with each step of the grid cut into this many parts.
inline fn Grid.each_surface(
  self,
  pitch_parts: Int,
  roll_parts: Int,
  level_parts: Int,
  visit: fn(Surface),
) {
  require 1 <= pitch_parts <= max_slope_parts, 1 <= roll_parts <= max_slope_parts
  require 1 <= level_parts <= 32

  for i in 0..=(@pitches.count - 1) * pitch_parts {
    pitch = @pitches.fine_point(i, pitch_parts)
    for j in 0..=(@rolls.count - 1) * roll_parts {
      roll = @rolls.fine_point(j, roll_parts)
      for k in 0..=(@levels_um.count - 1) * level_parts {
        level_um = @levels_um.fine_point(k, level_parts)
        visit(Surface { level_um, pitch, roll })
      }
    }
  }
}

// The volume under a surface, by trilinear interpolation.
pub fn TankTable.volume_ml(self, surface: Surface) -> Milliliters {
  require @grid.covers(surface.pitch, surface.roll)
  claim result == @exact_volume_ml(ExactSurface {
    level_um: surface.level_um,
    pitch: surface.pitch,
    roll: surface.roll,
    unit: 1,
  })

  cell = Cell {
    pitch: @grid.pitches.cell_of(surface.pitch),
    roll: @grid.rolls.cell_of(surface.roll),
  }

  pitch_past = surface.pitch - @grid.pitches.point(cell.pitch)
  roll_past = surface.roll - @grid.rolls.point(cell.roll)
  @grid.blend(@corners(cell, surface.level_um), pitch_past, roll_past)
}

internal data Volumes { least_ml: Milliliters, most_ml: Milliliters }

internal spec fn Volumes.has(self, volume_ml: Int) -> Bool { @least_ml <= volume_ml <= @most_ml }

internal fn Volumes.joined(self, other: Volumes) -> Volumes {
  Volumes { least_ml: min(@least_ml, other.least_ml), most_ml: max(@most_ml, other.most_ml) }
}

// The least and the most that the table gives over a range of slopes. It takes the slopes one cell
// of the grid at a time, and asks levels_at which levels go with those pitches and rolls. It
// returns none if no level goes with any.
internal inline fn TankTable.extremes(
  self,
  pitches: Span,
  rolls: Span,
  levels_at: pure fn(Span, Span) -> Span?,
) -> Volumes? {
  require @grid.covers(pitches.low, rolls.low), @grid.covers(pitches.high, rolls.high)
  require not pitches.is_empty(), not rolls.is_empty()
  claim if result is some(found) { found.least_ml <= found.most_ml }
  claim every surface: ExactSurface {
    if is_offered(surface, pitches, rolls, levels_at) {
      result is some(found) and found.has(@exact_volume_ml(surface))
    }
  }

  prove every surface: ExactSurface {
    if surface.is_in(all_levels, pitches, rolls) {
      @grid.pitches.has_in_part(pitches, surface.pitch, surface.unit)
        and @grid.rolls.has_in_part(rolls, surface.roll, surface.unit)
    }
  } by {
    part_has_value(@grid.pitches, pitches, surface.pitch, surface.unit)
    part_has_value(@grid.rolls, rolls, surface.roll, surface.unit)
  }

  var least: Milliliters = max_volume_ml, most: Milliliters = 0
  for i in @grid.pitches.cell_of(pitches.low)..@grid.pitches.cell_of(pitches.high) + 1 {
    invariant every surface: ExactSurface {
      if is_offered(surface, pitches, rolls, levels_at) and @grid.puts_before(i, 0, surface) {
        least <= @exact_volume_ml(surface) <= most
      }
    }

    some_pitches = @grid.pitches.part_of(pitches, i)
    for j in @grid.rolls.cell_of(rolls.low)..@grid.rolls.cell_of(rolls.high) + 1 {
      invariant every surface: ExactSurface {
        if is_offered(surface, pitches, rolls, levels_at) and @grid.puts_before(i, j, surface) {
          least <= @exact_volume_ml(surface) <= most
        }
      }

      some_rolls = @grid.rolls.part_of(rolls, j)
      levels = levels_at(some_pitches, some_rolls) else continue
      found = @extremes_in(Cell { pitch: i, roll: j }, levels, some_pitches, some_rolls)
      (least, most) = (min(least, found.least_ml), max(most, found.most_ml))
    }
  }

  if least <= most { Volumes { least_ml: least, most_ml: most } } else { none }
}

// Whether a surface has these slopes, and levels_at gives its level for any part of them that it
// has.
internal spec fn is_offered(
  surface: ExactSurface,
  pitches: Span,
  rolls: Span,
  levels_at: pure fn(Span, Span) -> Span?,
) -> Bool {
  surface.is_in(all_levels, pitches, rolls) and every some_pitches: Span {
    every some_rolls: Span {
      if surface.is_in(all_levels, some_pitches, some_rolls)
          and levels_at(some_pitches, some_rolls) returns found {
        found is some(levels) and levels.holds(surface.level_um, surface.unit)
      }
    }
  }
}

// Volume never falls as the level rises, and within a cell it's linear in each slope. So the
// extremes are at the ends of all three.
fn TankTable.extremes_in(self, cell: Cell, levels: Span, pitches: Span, rolls: Span) -> Volumes {
  require @grid.pitches.step_has(cell.pitch, pitches), @grid.rolls.step_has(cell.roll, rolls)
  claim every surface: ExactSurface {
    if @grid.puts_in(cell, surface) and surface.is_in(levels, pitches, rolls) {
      result.has(@exact_volume_ml(surface))
    }
  } by {
    edges_cover_box(result, self, cell, levels, pitches, rolls, surface)
  }

  (a, b, c, d) = @at_ends(cell, levels.low, pitches, rolls)
  (e, f, g, h) = @at_ends(cell, levels.high, pitches, rolls)
  Volumes { least_ml: min(min(a, b), min(c, d)), most_ml: max(max(e, f), max(g, h)) }
}

// The volumes at a level, for each end of these pitches with each end of these rolls.
fn TankTable.at_ends(
  self,
  cell: Cell,
  level_um: Int,
  pitches: Span,
  rolls: Span,
) -> (Milliliters, Milliliters, Milliliters, Milliliters) {
  require @grid.pitches.step_has(cell.pitch, pitches), @grid.rolls.step_has(cell.roll, rolls)
  claim result.0 == @in_cell(cell.pitch, cell.roll, level_um, pitches.low, rolls.low)
  claim result.1 == @in_cell(cell.pitch, cell.roll, level_um, pitches.low, rolls.high)
  claim result.2 == @in_cell(cell.pitch, cell.roll, level_um, pitches.high, rolls.low)
  claim result.3 == @in_cell(cell.pitch, cell.roll, level_um, pitches.high, rolls.high)

  corners = @corners(cell, level_um)
  (pitch, roll) = (@grid.pitches.point(cell.pitch), @grid.rolls.point(cell.roll))
  (
    @grid.blend(corners, pitches.low - pitch, rolls.low - roll),
    @grid.blend(corners, pitches.low - pitch, rolls.high - roll),
    @grid.blend(corners, pitches.high - pitch, rolls.low - roll),
    @grid.blend(corners, pitches.high - pitch, rolls.high - roll),
  )
}

// The slopes between two neighboring pitches and two neighboring rolls, by the lower indexes.
data Cell { pitch: Size, roll: Size }

// The index of the point that starts the step with this value in it.
fn Axis.cell_of(self, value: Int) -> Size {
  require @first <= value <= @last()
  claim result < @count - 1 and @point(result) <= value <= @point(result + 1)

  min((value - @first) / @step, @count - 2)
}

fn Axis.step_has(self, cell: Size, span: Span) -> Bool {
  cell < @count - 1 and @point(cell) <= span.low <= span.high <= @point(cell) + @step
}

fn Axis.part_of(self, span: Span, cell: Size) -> Span {
  require @first <= span.low <= span.high <= @last()
  require @cell_of(span.low) <= cell <= @cell_of(span.high)
  claim @step_has(cell, result)

  Span { low: max(span.low, @point(cell)), high: min(span.high, @point(cell + 1)) }
}

// The volumes at a level for a cell's four corners, with the two at the lower pitch first.
fn TankTable.corners(self, cell: Cell, level_um: Int) -> [Milliliters; 4] {
  require cell.pitch < @grid.pitches.count - 1, cell.roll < @grid.rolls.count - 1
  claim patch_of(result) == @patch(cell.pitch, cell.roll, level_um, 1)

  levels = @grid.levels_um
  step_um = levels.step

  // The tank is still empty below the table, and still full above it.
  rise_um = level_um.clamp(levels.first, levels.last()) - levels.first
  level = min(rise_um / step_um, levels.count - 2)
  past_um = rise_um - level * step_um

  prove level == levels.exact_cell(level_um.clamp(levels.first, levels.last()), 1)
  var corners: [Milliliters; 4] = [0; 4]
  for corner in 0..4 {
    run = (cell.pitch + corner / 2) * @grid.rolls.count + cell.roll + corner % 2
    at = run * levels.count + level
    corners[corner] = mix(@volumes[at], @volumes[at + 1], past_um, step_um) / step_um
    prove corners[corner] == @along_run(run, level_um, 1)
  }

  corners
}

// Interpolates between a cell's corners, at slopes that are this far past its lowest ones.
fn Grid.blend(self, corners: [Milliliters; 4], pitch_past: Int, roll_past: Int) -> Milliliters {
  require 0 <= pitch_past <= @pitches.step, 0 <= roll_past <= @rolls.step
  claim result == patch_of(corners).at(pitch_past, @pitches.step, roll_past, @rolls.step)

  prove @pitches.step <= 2000 and @rolls.step <= 2000
  near = mix(corners[0], corners[1], roll_past, @rolls.step)
  far = mix(corners[2], corners[3], roll_past, @rolls.step)
  mix(near, far, pitch_past, @pitches.step) / (@pitches.step * @rolls.step)
}

// The value that's `past` of a step from a to b, multiplied by the step.
fn mix(a: Size, b: Size, past: Int, step: AxisStep) -> Int {
  require 0 <= past <= step, max(a, b) * step <= 1 << 62
  claim result == a * (step - past) + b * past
  claim min(a, b) * step <= result <= max(a, b) * step

  a * (step - past) + b * past
}
