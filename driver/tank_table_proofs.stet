// Says what a table gives for an exact surface, and proves that a cell's extremes are at its ends.

part of tank_table

// Trilinear interpolation between whole numbers too. It rounds down just where `volume_ml` does.
internal spec fn TankTable.exact_volume_ml(self, surface: ExactSurface) -> Int {
  opaque

  (pitches, rolls, unit) = (@grid.pitches, @grid.rolls, surface.unit)
  (i, j) = (pitches.exact_cell(surface.pitch, unit), rolls.exact_cell(surface.roll, unit))
  @patch(i, j, surface.level_um, unit).at(
    pitches.past(i, surface.pitch, unit),
    pitches.step * unit,
    rolls.past(j, surface.roll, unit),
    rolls.step * unit,
  )
}

// The step that has value / unit in it, and how far into a step that is.
spec fn Axis.exact_cell(self, value: Int, unit: Int) -> Int {
  require unit > 0

  min((value - @first * unit) / (@step * unit), @count - 2)
}

spec fn Axis.past(self, cell: Int, value: Int, unit: Int) -> Int {
  value - (@first + cell * @step) * unit
}

spec fn TankTable.entry(self, run: Int, level: Int) -> Int {
  @volumes.get(run * @grid.levels_um.count + level) else 0
}

spec fn exact_mix(a: Int, b: Int, past: Int, step: Int) -> Int { a * (step - past) + b * past }

// The volume at level / unit, for one pitch and roll of the grid.
spec fn TankTable.along_run(self, run: Int, level: Int, unit: Int) -> Int {
  opaque

  require unit > 0

  levels = @grid.levels_um
  inside = min(max(level, levels.first * unit), levels.last() * unit)
  k = levels.exact_cell(inside, unit)
  step = levels.step * unit
  exact_mix(@entry(run, k), @entry(run, k + 1), levels.past(k, inside, unit), step) / step
}

// The volumes at a cell's corners, in the order that `corners` has them.
spec data Patch { a: Int, b: Int, c: Int, d: Int }

spec fn patch_of(corners: [Milliliters; 4]) -> Patch {
  Patch { a: corners[0], b: corners[1], c: corners[2], d: corners[3] }
}

spec fn TankTable.patch(self, i: Int, j: Int, level: Int, unit: Int) -> Patch {
  require unit > 0

  (near, far) = (i * @grid.rolls.count + j, (i + 1) * @grid.rolls.count + j)
  Patch {
    a: @along_run(near, level, unit),
    b: @along_run(near + 1, level, unit),
    c: @along_run(far, level, unit),
    d: @along_run(far + 1, level, unit),
  }
}

spec fn Patch.at(self, pitch: Int, pitch_step: Int, roll: Int, roll_step: Int) -> Int {
  opaque

  require pitch_step > 0, roll_step > 0

  (near, far) = (exact_mix(@a, @b, roll, roll_step), exact_mix(@c, @d, roll, roll_step))
  exact_mix(near, far, pitch, pitch_step) / (pitch_step * roll_step)
}

proof fn division_is_monotonic(a: Int, b: Int, divisor: Int) {
  require divisor > 0
  claim if a <= b { a / divisor <= b / divisor } else { a / divisor >= b / divisor }
}

proof fn division_ignores_unit(a: Int, divisor: Int, unit: Int) {
  require divisor > 0, unit > 0
  claim (a * unit) / (divisor * unit) == a / divisor
}

proof fn mix_is_between(a: Int, b: Int, step: Int, low: Int, past: Int, high: Int) {
  require low <= past <= high
  claim if a <= b {
    exact_mix(a, b, low, step) <= exact_mix(a, b, past, step) <= exact_mix(a, b, high, step)
  } else {
    exact_mix(a, b, high, step) <= exact_mix(a, b, past, step) <= exact_mix(a, b, low, step)
  }
}

proof fn mix_is_monotonic(a: Int, b: Int, more_a: Int, more_b: Int, past: Int, step: Int) {
  require a <= more_a, b <= more_b, 0 <= past <= step
  claim exact_mix(a, b, past, step) <= exact_mix(more_a, more_b, past, step)
}

proof fn cell_has_value(axis: Axis, value: Int, unit: Int) {
  require unit > 0, axis.first * unit <= value <= axis.last() * unit

  spec cell = axis.exact_cell(value, unit)
  claim 0 <= cell < axis.count - 1 and 0 <= axis.past(cell, value, unit) <= axis.step * unit
}

proof fn cell_ignores_unit(axis: Axis, value: Int, unit: Int) {
  require unit > 0
  claim axis.exact_cell(value * unit, unit) == axis.exact_cell(value, 1)
}

proof fn entries_rise(tank: TankTable, run: Int, low: Int, high: Int) {
  require 0 <= run < tank.grid.pitches.count * tank.grid.rolls.count
  require 0 <= low <= high < tank.grid.levels_um.count
  decreases high - low
  claim tank.entry(run, low) <= tank.entry(run, high)

  if low < high { entries_rise(tank, run, low, high - 1) }
}

proof fn run_rises(tank: TankTable, run: Int, low: Int, high: Int, unit: Int) {
  require 0 <= run < tank.grid.pitches.count * tank.grid.rolls.count, low <= high, unit > 0
  claim tank.along_run(run, low, unit) <= tank.along_run(run, high, unit)

  levels = tank.grid.levels_um
  step = levels.step * unit
  from = min(max(low, levels.first * unit), levels.last() * unit)
  to = min(max(high, levels.first * unit), levels.last() * unit)
  (k, m) = (levels.exact_cell(from, unit), levels.exact_cell(to, unit))
  cell_has_value(levels, from, unit)
  cell_has_value(levels, to, unit)
  (from_past, to_past) = (levels.past(k, from, unit), levels.past(m, to, unit))
  (a, b) = (tank.entry(run, k), tank.entry(run, k + 1))
  (c, d) = (tank.entry(run, m), tank.entry(run, m + 1))
  entries_rise(tank, run, k, k + 1)
  if k == m {
    mix_is_between(a, b, step, 0, from_past, to_past)
  } else {
    entries_rise(tank, run, k + 1, m)
    mix_is_monotonic(a, b, b, b, from_past, step)
    mix_is_monotonic(b, b, c, d, to_past, step)
  }

  division_is_monotonic(exact_mix(a, b, from_past, step), exact_mix(c, d, to_past, step), step)
}

proof fn run_ignores_unit(tank: TankTable, run: Int, level: Int, unit: Int) {
  require unit > 0
  claim tank.along_run(run, level * unit, unit) == tank.along_run(run, level, 1)

  levels = tank.grid.levels_um
  inside = min(max(level, levels.first), levels.last())
  prove min(max(level * unit, levels.first * unit), levels.last() * unit) == inside * unit
  cell_ignores_unit(levels, inside, unit)
  k = levels.exact_cell(inside, 1)
  (a, b) = (tank.entry(run, k), tank.entry(run, k + 1))
  mixed = exact_mix(a, b, levels.past(k, inside, 1), levels.step)
  prove exact_mix(a, b, levels.past(k, inside * unit, unit), levels.step * unit) == mixed * unit
  division_ignores_unit(mixed, levels.step, unit)
}

spec fn Patch.is_below(self, other: Patch) -> Bool {
  @a <= other.a and @b <= other.b and @c <= other.c and @d <= other.d
}

proof fn patch_rises(tank: TankTable, i: Int, j: Int, levels: Span, level: Int, unit: Int) {
  require 0 <= i < tank.grid.pitches.count - 1, 0 <= j < tank.grid.rolls.count - 1
  require unit > 0, levels.holds(level, unit)
  claim tank.patch(i, j, levels.low, 1).is_below(tank.patch(i, j, level, unit))
  claim tank.patch(i, j, level, unit).is_below(tank.patch(i, j, levels.high, 1))

  prove every run in 0..tank.grid.pitches.count * tank.grid.rolls.count {
    tank.along_run(run, levels.low, 1)
      <= tank.along_run(run, level, unit)
      <= tank.along_run(run, levels.high, 1)
  } by {
    run_ignores_unit(tank, run, levels.low, unit)
    run_ignores_unit(tank, run, levels.high, unit)
    run_rises(tank, run, levels.low * unit, level, unit)
    run_rises(tank, run, level, levels.high * unit, unit)
  }
}

proof fn blend_is_monotonic(
  less: Patch,
  more: Patch,
  pitch: Int,
  pitch_step: Int,
  roll: Int,
  roll_step: Int,
) {
  require pitch_step > 0, roll_step > 0, 0 <= pitch <= pitch_step, 0 <= roll <= roll_step
  require less.is_below(more)
  claim less.at(pitch, pitch_step, roll, roll_step) <= more.at(pitch, pitch_step, roll, roll_step)
}

proof fn blend_ignores_unit(
  patch: Patch,
  pitch: Int,
  pitch_step: Int,
  roll: Int,
  roll_step: Int,
  unit: Int,
) {
  require pitch_step > 0, roll_step > 0, unit > 0
  claim patch.at(pitch * unit, pitch_step * unit, roll * unit, roll_step * unit)
    == patch.at(pitch, pitch_step, roll, roll_step)

  (near, far) =
    (exact_mix(patch.a, patch.b, roll, roll_step), exact_mix(patch.c, patch.d, roll, roll_step))
  prove exact_mix(near * unit, far * unit, pitch * unit, pitch_step * unit)
    == exact_mix(near, far, pitch, pitch_step) * (unit * unit)
  division_ignores_unit(
    exact_mix(near, far, pitch, pitch_step),
    pitch_step * roll_step,
    unit * unit,
  )
}

spec fn is_between(a: Int, value: Int, b: Int) -> Bool { a <= value <= b or b <= value <= a }

proof fn blend_is_between_pitches(
  patch: Patch,
  low: Int,
  pitch: Int,
  high: Int,
  pitch_step: Int,
  roll: Int,
  roll_step: Int,
) {
  require pitch_step > 0, roll_step > 0, low <= pitch <= high
  claim is_between(
    patch.at(low, pitch_step, roll, roll_step),
    patch.at(pitch, pitch_step, roll, roll_step),
    patch.at(high, pitch_step, roll, roll_step),
  )
}

spec fn Patch.flipped(self) -> Patch { Patch { ..self, b: @c, c: @b } }

proof fn blend_can_be_flipped(
  patch: Patch,
  pitch: Int,
  pitch_step: Int,
  roll: Int,
  roll_step: Int,
) {
  require pitch_step > 0, roll_step > 0
  claim patch.at(pitch, pitch_step, roll, roll_step)
    == patch.flipped().at(roll, roll_step, pitch, pitch_step)
}

proof fn blend_is_between_rolls(
  patch: Patch,
  pitch: Int,
  pitch_step: Int,
  low: Int,
  roll: Int,
  high: Int,
  roll_step: Int,
) {
  require pitch_step > 0, roll_step > 0, low <= roll <= high
  claim is_between(
    patch.at(pitch, pitch_step, low, roll_step),
    patch.at(pitch, pitch_step, roll, roll_step),
    patch.at(pitch, pitch_step, high, roll_step),
  )

  blend_is_between_pitches(patch.flipped(), low, roll, high, roll_step, pitch, pitch_step)

  // A roll is a pitch of the flipped patch.
  blend_can_be_flipped(patch, pitch, pitch_step, low, roll_step)

  // The prover finds the roll itself without help, but the argument needs all three.
  blend_can_be_flipped(patch, pitch, pitch_step, roll, roll_step)

  // The same goes for the high end.
  blend_can_be_flipped(patch, pitch, pitch_step, high, roll_step)
}

// What cell (i, j) gives for a whole level, pitch and roll.
spec fn TankTable.in_cell(self, i: Int, j: Int, level: Int, pitch: Int, roll: Int) -> Int {
  (pitches, rolls) = (@grid.pitches, @grid.rolls)
  @patch(i, j, level, 1)
    .at(pitches.past(i, pitch, 1), pitches.step, rolls.past(j, roll, 1), rolls.step)
}

// Whether the volumes cover these levels at one pitch and roll of a cell.
spec fn Volumes.cover_edge(
  self,
  tank: TankTable,
  cell: Cell,
  levels: Span,
  pitch: Int,
  roll: Int,
) -> Bool {
  @least_ml <= tank.in_cell(cell.pitch, cell.roll, levels.low, pitch, roll)
    and tank.in_cell(cell.pitch, cell.roll, levels.high, pitch, roll) <= @most_ml
}

proof fn edge_is_covered(
  volumes: Volumes,
  tank: TankTable,
  cell: Cell,
  levels: Span,
  pitch: Int,
  roll: Int,
  surface: ExactSurface,
) {
  spec pitches = tank.grid.pitches
  spec rolls = tank.grid.rolls
  spec pitch_past = pitches.past(cell.pitch, pitch, 1)
  spec roll_past = rolls.past(cell.roll, roll, 1)
  spec unit = surface.unit
  spec patch = tank.patch(cell.pitch, cell.roll, surface.level_um, unit)

  require cell.pitch < pitches.count - 1, cell.roll < rolls.count - 1
  require 0 <= pitch_past <= pitches.step, 0 <= roll_past <= rolls.step
  require levels.holds(surface.level_um, unit), volumes.cover_edge(tank, cell, levels, pitch, roll)

  claim volumes.has(
    patch.at(pitch_past * unit, pitches.step * unit, roll_past * unit, rolls.step * unit)
  )

  patch_rises(tank, cell.pitch, cell.roll, levels, surface.level_um, unit)
  blend_is_monotonic(
    tank.patch(cell.pitch, cell.roll, levels.low, 1),
    patch,
    pitch_past,
    pitches.step,
    roll_past,
    rolls.step,
  )
  blend_is_monotonic(
    patch,
    tank.patch(cell.pitch, cell.roll, levels.high, 1),
    pitch_past,
    pitches.step,
    roll_past,
    rolls.step,
  )
  blend_ignores_unit(patch, pitch_past, pitches.step, roll_past, rolls.step, unit)
}

spec fn Grid.puts_in(self, cell: Cell, surface: ExactSurface) -> Bool {
  cell.pitch == @pitches.exact_cell(surface.pitch, surface.unit)
    and cell.roll == @rolls.exact_cell(surface.roll, surface.unit)
}

// Volumes that cover the four edges of a box within one cell have every surface in that box.
proof fn edges_cover_box(
  volumes: Volumes,
  tank: TankTable,
  cell: Cell,
  levels: Span,
  pitches: Span,
  rolls: Span,
  surface: ExactSurface,
) {
  require tank.grid.pitches.step_has(cell.pitch, pitches),
    tank.grid.rolls.step_has(cell.roll, rolls)
  require tank.grid.puts_in(cell, surface), surface.is_in(levels, pitches, rolls)
  require volumes.cover_edge(tank, cell, levels, pitches.low, rolls.low)
  require volumes.cover_edge(tank, cell, levels, pitches.low, rolls.high)
  require volumes.cover_edge(tank, cell, levels, pitches.high, rolls.low)
  require volumes.cover_edge(tank, cell, levels, pitches.high, rolls.high)
  claim volumes.has(tank.exact_volume_ml(surface))

  edge_is_covered(volumes, tank, cell, levels, pitches.low, rolls.low, surface)
  edge_is_covered(volumes, tank, cell, levels, pitches.low, rolls.high, surface)
  edge_is_covered(volumes, tank, cell, levels, pitches.high, rolls.low, surface)
  edge_is_covered(volumes, tank, cell, levels, pitches.high, rolls.high, surface)

  (along, across, unit) = (tank.grid.pitches, tank.grid.rolls, surface.unit)
  patch = tank.patch(cell.pitch, cell.roll, surface.level_um, unit)
  (pitch_step, roll_step) = (along.step * unit, across.step * unit)
  pitch = along.past(cell.pitch, surface.pitch, unit)
  roll = across.past(cell.roll, surface.roll, unit)
  near = along.past(cell.pitch, pitches.low, 1) * unit
  far = along.past(cell.pitch, pitches.high, 1) * unit
  left = across.past(cell.roll, rolls.low, 1) * unit
  right = across.past(cell.roll, rolls.high, 1) * unit
  blend_is_between_pitches(patch, near, pitch, far, pitch_step, roll, roll_step)
  blend_is_between_rolls(patch, near, pitch_step, left, roll, right, roll_step)
  blend_is_between_rolls(patch, far, pitch_step, left, roll, right, roll_step)
}

// Whether a value is in one of a span's cells, and in that cell's part of the span.
spec fn Axis.has_in_part(self, span: Span, value: Int, unit: Int) -> Bool {
  require unit > 0, @first <= span.low <= span.high <= @last()

  cell = @exact_cell(value, unit)
  @cell_of(span.low) <= cell <= @cell_of(span.high) and @part_of(span, cell).holds(value, unit)
}

proof fn part_has_value(axis: Axis, span: Span, value: Int, unit: Int) {
  require unit > 0, span.holds(value, unit), axis.first <= span.low <= span.high <= axis.last()
  claim axis.has_in_part(span, value, unit)

  mul_monotonic(axis.first, span.low, unit)
  mul_monotonic(span.high, axis.last(), unit)
  cell_has_value(axis, value, unit)
  cell_ignores_unit(axis, span.low, unit)
  cell_ignores_unit(axis, span.high, unit)
  division_is_monotonic(
    span.low * unit - axis.first * unit,
    value - axis.first * unit,
    axis.step * unit,
  )
  division_is_monotonic(
    value - axis.first * unit,
    span.high * unit - axis.first * unit,
    axis.step * unit,
  )
}

// Whether `extremes` visits a surface's cell before cell (i, j).
spec fn Grid.puts_before(self, i: Int, j: Int, surface: ExactSurface) -> Bool {
  pitch = @pitches.exact_cell(surface.pitch, surface.unit)
  pitch < i or (pitch == i and @rolls.exact_cell(surface.roll, surface.unit) < j)
}
