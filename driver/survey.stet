// Makes a table from a tank's real volumes, and estimates its tolerance by sampling.

part of tank_table

// A survey tries the table between its entries, by cutting each step of an axis into parts.

// Two bends between two samples could hide each other, as a floor and a roof do above a deep sump.
// So from one sampled level to the next, the table gains at most one of this many shares of the
// tank.
const shares_by_level = 32

// A step can't gain more than the whole tank, so it never needs more parts than there are shares.
const max_level_parts = shares_by_level

// The error has a peak where the surface lies along a floor or a roof, and the more that a step of
// slope changes the volume, the narrower that is. So a part should change at most one of this
// many shares of the tank.
const shares_by_slope = 64

// This limits the time that a survey takes.
const max_slope_parts = 16

// Level ground is a single run of levels, so it's cheap to cut finely whatever the tank's shape.
const level_ground_parts = 32

const max_parts = max(max(max_level_parts, max_slope_parts), level_ground_parts)

// Makes a table from a function that gives the real volume under a surface. The tolerance is an
// estimate, from trying the table on a finer grid.
pub fn TankTable.survey(
  grid: Grid,
  capacity_ml: Milliliters,
  volume_under: fn(Surface) -> Milliliters,
) -> TankTable fails BadTable {
  var volumes = List<Milliliters>()
  grid.each_surface(1, 1, 1, surface => volumes.push(volume_under(surface)))
  chart = TankTable(grid, capacity_ml, 0, volumes)

  level_parts =
    (shares_by_level * chart.largest_step_ml(grid.levels_um, 1)).ceil_div(max(capacity_ml, 1))
  pitches = chart.sampling(grid.pitches, grid.levels_um.count * grid.rolls.count)
  rolls = chart.sampling(grid.rolls, grid.levels_um.count)
  var worst: Milliliters = 0
  grid.each_surface(pitches.parts, rolls.parts, level_parts.clamp(4, max_level_parts), surface => {
    worst = max(worst, (chart.volume_ml(surface) - volume_under(surface)).abs())
  })

  // Most floors and roofs are level, so that's tried too, even if it's between the samples.
  if grid.covers(0, 0) {
    for k in 0..=(grid.levels_um.count - 1) * level_ground_parts {
      level_um = grid.levels_um.fine_point(k, level_ground_parts)
      surface = Surface { level_um, pitch: 0, roll: 0 }
      worst = max(worst, (chart.volume_ml(surface) - volume_under(surface)).abs())
    }
  }

  unsampled = pitches.unsampled_ml + rolls.unsampled_ml

  // A sharp bend between two samples can be a third worse than either, and both sides were rounded.
  // But no two volumes can be further apart than the largest volume.
  TankTable { ..chart, tolerance_ml: min(worst + worst / 3 + 3 + unsampled, max_volume_ml) }
}

// The most that the volume changes in one step of an axis, whose entries are `stride` apart.
fn TankTable.largest_step_ml(self, axis: Axis, stride: Size) -> Milliliters {
  require stride > 0

  var largest: Milliliters = 0
  for at in stride..@volumes.size {
    if at / stride % axis.count == 0 { continue }
    largest = max(largest, (@volumes[at] - @volumes[at - stride]).abs())
  }

  largest
}

// The parts that a survey cuts each step of a slope into, and what it allows for the gaps.
data Sampling { parts: Int, unsampled_ml: Milliliters } where 1 <= parts <= max_slope_parts

fn TankTable.sampling(self, slopes: Axis, stride: Size) -> Sampling {
  require stride > 0

  step_ml = @largest_step_ml(slopes, stride)
  wanted = max((shares_by_slope * step_ml).ceil_div(max(@capacity_ml, 1)), 1).round_up(4)
  parts = min(min(wanted, max_slope_parts), slopes.step)

  // There may be too few samples, and they can only be at whole slopes, so they may be uneven.
  // Then this allows for what a part, or a millimeter per meter, can change.
  unsampled_ml = if parts < wanted {
    step_ml.ceil_div(parts)
  } else if slopes.step % parts != 0 {
    step_ml.ceil_div(slopes.step)
  } else {
    0
  }

  Sampling { parts, unsampled_ml }
}

// Visits surfaces in the table's order, with each step of the grid cut into this many parts.
inline fn Grid.each_surface(
  self,
  pitch_parts: Int,
  roll_parts: Int,
  level_parts: Int,
  visit: fn(Surface),
) {
  require 1 <= pitch_parts <= max_slope_parts, 1 <= roll_parts <= max_slope_parts
  require 1 <= level_parts <= max_level_parts

  for i in 0..=(@pitches.count - 1) * pitch_parts {
    pitch = @pitches.fine_point(i, pitch_parts)
    for j in 0..=(@rolls.count - 1) * roll_parts {
      roll = @rolls.fine_point(j, roll_parts)
      for k in 0..=(@levels_um.count - 1) * level_parts {
        level_um = @levels_um.fine_point(k, level_parts)
        visit(Surface { level_um, pitch, roll })
      }
    }
  }
}

// A point of the axis, once each step is cut into this many parts.
fn Axis.fine_point(self, index: Int, parts: Int) -> Int {
  require 1 <= parts <= max_parts, 0 <= index <= (@count - 1) * parts
  claim @first <= result <= @last()

  @first + index * @step / parts
}
