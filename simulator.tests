import random
import sim
import tasks
import ./demo/wing

// Adds up columns of one square centimeter.
fn plain_volume_ml(surface: Plane) -> F64 {
  var total = 0.0
  for x in -595..600 by 10 {
    for y in -295..300 by 10 {
      total += surface.height_mm(F64(x), F64(y)).clamp(0.0, 200.0) / 10.0
    }
  }

  total
}

test "a box's volume agrees with adding up columns" {
  surface = Plane {
    level_mm: each(-200.0, -30.0, 0.0, 25.0, 100.0, 190.0, 240.0, 400.0),
    pitch: each(-400.0, 0.0, 1e-9, 150.0),
    roll: each(-150.0, 0.0, 300.0),
  }

  expect (wing.tank.volume_ml(surface) - plain_volume_ml(surface)).abs() < 5.0
}

test "fuel keeps its volume when it settles" {
  volume = each(0, 1, 500, 72_000, 143_999, 144_000)
  surface = wing.tank.settle(volume, each(0.0, -123.4), each(0.0, 77.7))
  expect (wing.tank.volume_ml(surface) - F64(volume)).abs() < 0.001
}

// Returns none if the simulator refuses, which it does by panicking.
fn try_settle(tank: BoxTank, volume_ml: Milliliters, pitch: F64, roll: F64) -> Plane? {
  sim.allow_panics(1)
  tasks.isolated(() => tank.settle(volume_ml, pitch, roll)) catch _ { return none }
}

test "a tank takes all that it holds, and no more" {
  expect try_settle(wing.tank, 144_000, 0.0, 0.0) is not none
  expect try_settle(wing.tank, 144_001, 0.0, 0.0) is none
}

test "fuel doesn't settle in a tank that's on end" {
  slope = each(slope_of(90.0), 1_000_000_001.0, F64.infinity(), F64.nan()) * each(1.0, -1.0)
  (pitch, roll) = each((slope, 0.0), (0.0, slope))
  expect try_settle(wing.tank, 60_000, pitch, roll) is none
}

test "fuel keeps its volume in a tank that's very nearly on end" {
  slope = each(slope_of(89.9999), 1_000_000_000.0) * each(1.0, -1.0)
  (pitch, roll, side_mm) = each((slope, 0.0, 1200.0), (0.0, slope, 600.0))
  surface = wing.tank.settle(60_000, pitch, roll)
  expect wing.tank.volume_ml(surface).is_near(60_000.0, 1.0)

  // The fuel fills one end of the tank, up to where the surface passes half its height.
  filled_mm = side_mm / 2.0 + (surface.level_mm - 100.0) * 1000.0 / slope.abs()
  expect (144_000.0 * filled_mm / side_mm).is_near(60_000.0, 1.0)
}

// Slopes of every size come up, and half of them are near the limit.
fn any_slope(edit rng: random.Rng) -> F64 {
  digits = if rng.below(2) == 0 { 9.0 } else { rng.float() * 40.0 - 15.0 }
  F64(10.0).pow(digits) * (rng.float() * 2.2 - 1.1)
}

test "in any tank and at any slopes, fuel keeps its volume or is refused" (
  drawn: BoxTank,
  seed: u32,
) {
  var rng = random.new(seed)
  for tank in [drawn, BoxTank { length_mm: 10_000, width_mm: 10_000, height_mm: drawn.height_mm }] {
    for _ in 0..10 {
      volume_ml = (rng.below(12) - 1).clamp(0, 9) * tank.capacity_ml() / 9
      (pitch, roll) = (any_slope(edit rng), any_slope(edit rng))
      match try_settle(tank, volume_ml, pitch, roll) {
        some(surface) => expect tank.volume_ml(surface).is_near(F64(volume_ml), 1.0)
        none => expect max(pitch.abs(), roll.abs()) > 1e9
      }
    }
  }
}

expect (slope_of(45.0) - 1000.0).abs() < 1e-9

test "a box's table is within its tolerance" (tank: BoxTank, max_slope: SlopeLimit, seed: u32) {
  set_time_limit(120s)
  chart = tank.survey(max_slope)
  levels = chart.grid.levels_um
  var rng = random.new(seed)
  for _ in 0..500 {
    surface = Surface {
      level_um: levels.first + rng.below(levels.last() - levels.first),
      pitch: rng.below(2 * max_slope + 1) - max_slope,
      roll: rng.below(2 * max_slope + 1) - max_slope,
    }

    error = F64(chart.volume_ml(surface)) - tank.volume_ml(plane_of(surface))
    expect error.abs() <= F64(chart.tolerance_ml)
  }
}

test "a tank that rounds down to nothing still has a tolerance" {
  expect BoxTank { length_mm: 1, width_mm: 1, height_mm: 1 }.survey(1).tolerance_ml > 0
}
