import ./geometry { Slope }

const small_grid = Grid {
  levels_um: Axis { first: -100_000, step: 100_000, count: 3 },
  pitches: Axis { first: -50, step: 100, count: 2 },
  rolls: Axis { first: -40, step: 40, count: 3 },
}

const half_levels: [Milliliters] = [100, 500, 200, 300, 900, 400]

fn small_volumes() -> List<Milliliters> {
  var volumes = List<Milliliters>()
  for half in half_levels { volumes.extend([0, half, 1000]) }
  volumes
}

fn small_table() -> TankTable { TankTable(small_grid, 1000, 10, small_volumes()) }

fn look_up(level_um: Level, pitch: Slope, roll: Slope) -> Int {
  small_table().volume_ml(Surface { level_um, pitch, roll })
}

test look_up {
  0, -50, -40        => 100
  0, -50, 40         => 200
  0, 50, 0           => 900
  0, 50, 40          => 400
  -25_000, -50, 0    => 375
  25_000, -50, 0     => 625
  0, -25, 0          => 600
  0, -50, -30        => 200
  50_000, 0, 20      => 750
  -40_000_000, 7, 11 => 0
  40_000_000, 7, 11  => 1000
}

fn table_with(at: Size, volume: Milliliters) -> TankTable {
  var volumes = small_volumes()
  volumes[at] = volume
  TankTable(small_grid, 1000, 0, volumes)
}

test "a table that no tank could have is refused" {
  expect TankTable(small_grid, 1000, 0, []) fails :wrong_size(18)
  expect table_with(3, 1) fails :not_empty(3)
  expect table_with(17, 999) fails :not_full(17)
  expect table_with(4, 1001) fails :falls(5)
}

test "a survey finds how far its table is from the tank" {
  // This tank fills between 0 and 50 mm, which is half of one of the table's steps.
  chart = TankTable.survey(small_grid, 1000, surface => (surface.level_um / 50).clamp(0, 1000))
  expect chart.volume_ml(Surface { level_um: 50_000, pitch: 0, roll: 0 }) == 500
  expect chart.tolerance_ml == 669
}

test "a survey allows for each slope whose steps it can't cut finely enough" {
  (pitch_step, roll_step, pitch_ml) = (each(2, 4), each(3, 8), each(10, 40))
  grid = Grid {
    ..small_grid,
    pitches: Axis { first: 0, step: pitch_step, count: 2 },
    rolls: Axis { first: 0, step: roll_step, count: 3 },
  }

  // The table is within a milliliter at every sample, which alone makes a tolerance of 4.
  chart = TankTable.survey(grid, 1000, surface => {
    half = 400 + pitch_ml * surface.pitch + 8 * surface.roll
    rise = if surface.level_um < 0 { half } else { 1000 - half }
    (half * 100_000 + rise * surface.level_um) / 100_000
  })

  // 40 ml from one sample to the next is more than a 64th of this tank.
  is_coarse = pitch_step == 2 or pitch_ml == 40
  expect chart.tolerance_ml == 4 + pitch_ml * Int(is_coarse) + 8 * Int(roll_step == 3)
}

type Pitch = Int where -50 <= it <= 50
type Roll = Int where -40 <= it <= 40
type NearLevel = Int where -120_000 <= it <= 120_000

fn between(a: Level, b: Level) -> Span { Span { low: min(a, b), high: max(a, b) } }

test "the extremes are those of trying every slope" (
  p: [Pitch; 2],
  r: [Roll; 2],
  l: [NearLevel; 2],
) {
  (pitches, rolls, levels) = (between(p[0], p[1]), between(r[0], r[1]), between(l[0], l[1]))
  chart = small_table()
  var least_ml = 1000, most_ml = 0
  for pitch in pitches.low..=pitches.high {
    for roll in rolls.low..=rolls.high {
      for level_um in [levels.low, (levels.low + levels.high) / 2, levels.high] {
        volume = chart.volume_ml(Surface { level_um, pitch, roll })
        (least_ml, most_ml) = (min(least_ml, volume), max(most_ml, volume))
      }
    }
  }

  expect chart.extremes(pitches, rolls, (_, _) => levels) == Volumes { least_ml, most_ml }
}

test "the largest tank can be surveyed on a grid that misses its shape" {
  chart = TankTable.survey(small_grid, max_volume_ml, surface => {
    if surface.level_um > 0 { max_volume_ml } else { 0 }
  })

  expect chart.tolerance_ml == max_volume_ml
}

// The claims' own interpolation, at sevenths, agrees with doing it in floating point.
fn plain_volume_ml(level: NearLevel, pitch: Pitch, roll: Roll) -> Int {
  spec exact = ExactSurface { level_um: level * 6, pitch: pitch * 6, roll: roll * 6, unit: 7 }
  tested claim result - 1 <= small_table().exact_volume_ml(exact) <= result

  (along, across) = ((F64(pitch) * 6.0 / 7.0 + 50.0) / 100.0, F64(roll.abs()) * 6.0 / 280.0)
  side = 1 + roll.sign()
  near = F64(half_levels[1]) * (1.0 - across) + F64(half_levels[side]) * across
  far = F64(half_levels[4]) * (1.0 - across) + F64(half_levels[3 + side]) * across
  rise = min(F64(level.abs()) * 6.0 / 700_000.0, 1.0)
  end = if level > 0 { 1000.0 } else { 0.0 }
  volume = (near * (1.0 - along) + far * along) * (1.0 - rise) + end * rise
  (volume + 1e-11).to_int() else panic("a volume is finite")
}

expect plain_volume_ml(70_000, 0, 0) == 880
