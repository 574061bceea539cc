// Finds the least and the most that a table gives, over a range of levels and slopes.

part of tank_table

internal data Volumes { least_ml: Milliliters, most_ml: Milliliters }

internal spec fn Volumes.has(self, volume_ml: Int) -> Bool { @least_ml <= volume_ml <= @most_ml }

internal fn Volumes.joined(self, other: Volumes) -> Volumes {
  Volumes { least_ml: min(@least_ml, other.least_ml), most_ml: max(@most_ml, other.most_ml) }
}

// The least and the most that the table gives over a range of slopes. It takes the slopes one cell
// of the grid at a time, and asks levels_at which levels go with those pitches and rolls. It
// returns none if no level goes with any.
internal inline fn TankTable.extremes(
  self,
  pitches: Span,
  rolls: Span,
  levels_at: pure fn(Span, Span) -> Span?,
) -> Volumes? {
  require @grid.covers(pitches.low, rolls.low), @grid.covers(pitches.high, rolls.high)
  require not pitches.is_empty(), not rolls.is_empty()
  claim if result is some(found) { found.least_ml <= found.most_ml }
  claim every surface: ExactSurface {
    if is_offered(surface, pitches, rolls, levels_at) {
      result is some(found) and found.has(@exact_volume_ml(surface))
    }
  }

  prove every surface: ExactSurface {
    if surface.is_in(all_levels, pitches, rolls) {
      @grid.pitches.has_in_part(pitches, surface.pitch, surface.unit)
        and @grid.rolls.has_in_part(rolls, surface.roll, surface.unit)
    }
  } by {
    part_has_value(@grid.pitches, pitches, surface.pitch, surface.unit)
    part_has_value(@grid.rolls, rolls, surface.roll, surface.unit)
  }

  var least: Milliliters = max_volume_ml, most: Milliliters = 0
  for i in @grid.pitches.cell_of(pitches.low)..@grid.pitches.cell_of(pitches.high) + 1 {
    invariant every surface: ExactSurface {
      if is_offered(surface, pitches, rolls, levels_at) and @grid.puts_before(i, 0, surface) {
        least <= @exact_volume_ml(surface) <= most
      }
    }

    some_pitches = @grid.pitches.part_of(pitches, i)
    for j in @grid.rolls.cell_of(rolls.low)..@grid.rolls.cell_of(rolls.high) + 1 {
      invariant every surface: ExactSurface {
        if is_offered(surface, pitches, rolls, levels_at) and @grid.puts_before(i, j, surface) {
          least <= @exact_volume_ml(surface) <= most
        }
      }

      some_rolls = @grid.rolls.part_of(rolls, j)
      levels = levels_at(some_pitches, some_rolls) else continue
      found = @extremes_in(Cell { pitch: i, roll: j }, levels, some_pitches, some_rolls)
      (least, most) = (min(least, found.least_ml), max(most, found.most_ml))
    }
  }

  if least <= most { Volumes { least_ml: least, most_ml: most } } else { none }
}

// Whether a surface has these slopes, and levels_at gives its level for any part of them that it
// has.
internal spec fn is_offered(
  surface: ExactSurface,
  pitches: Span,
  rolls: Span,
  levels_at: pure fn(Span, Span) -> Span?,
) -> Bool {
  surface.is_in(all_levels, pitches, rolls) and every some_pitches: Span {
    every some_rolls: Span {
      if surface.is_in(all_levels, some_pitches, some_rolls)
          and levels_at(some_pitches, some_rolls) returns found {
        found is some(levels) and levels.holds(surface.level_um, surface.unit)
      }
    }
  }
}

// Volume never falls as the level rises, and within a cell it's linear in each slope. So the
// extremes are at the ends of all three.
fn TankTable.extremes_in(self, cell: Cell, levels: Span, pitches: Span, rolls: Span) -> Volumes {
  require @grid.pitches.step_has(cell.pitch, pitches), @grid.rolls.step_has(cell.roll, rolls)
  claim every surface: ExactSurface {
    if @grid.puts_in(cell, surface) and surface.is_in(levels, pitches, rolls) {
      result.has(@exact_volume_ml(surface))
    }
  } by {
    edges_cover_box(result, self, cell, levels, pitches, rolls, surface)
  }

  (a, b, c, d) = @at_ends(cell, levels.low, pitches, rolls)
  (e, f, g, h) = @at_ends(cell, levels.high, pitches, rolls)
  Volumes { least_ml: min(min(a, b), min(c, d)), most_ml: max(max(e, f), max(g, h)) }
}

// The volumes at a level, for each end of these pitches with each end of these rolls.
fn TankTable.at_ends(
  self,
  cell: Cell,
  level_um: Int,
  pitches: Span,
  rolls: Span,
) -> (Milliliters, Milliliters, Milliliters, Milliliters) {
  require @grid.pitches.step_has(cell.pitch, pitches), @grid.rolls.step_has(cell.roll, rolls)
  claim result.0 == @in_cell(cell.pitch, cell.roll, level_um, pitches.low, rolls.low)
  claim result.1 == @in_cell(cell.pitch, cell.roll, level_um, pitches.low, rolls.high)
  claim result.2 == @in_cell(cell.pitch, cell.roll, level_um, pitches.high, rolls.low)
  claim result.3 == @in_cell(cell.pitch, cell.roll, level_um, pitches.high, rolls.high)

  corners = @corners(cell, level_um)
  (pitch, roll) = (@grid.pitches.point(cell.pitch), @grid.rolls.point(cell.roll))
  (
    @grid.blend(corners, pitches.low - pitch, rolls.low - roll),
    @grid.blend(corners, pitches.low - pitch, rolls.high - roll),
    @grid.blend(corners, pitches.high - pitch, rolls.low - roll),
    @grid.blend(corners, pitches.high - pitch, rolls.high - roll),
  )
}

fn Axis.step_has(self, cell: Size, span: Span) -> Bool {
  cell < @count - 1 and @point(cell) <= span.low <= span.high <= @point(cell) + @step
}

fn Axis.part_of(self, span: Span, cell: Size) -> Span {
  require @first <= span.low <= span.high <= @last()
  require @cell_of(span.low) <= cell <= @cell_of(span.high)
  claim @step_has(cell, result)

  Span { low: max(span.low, @point(cell)), high: min(span.high, @point(cell + 1)) }
}
