import random

const wing = BoxTank { length_mm: 1200, width_mm: 600, height_mm: 200 }

// Adds up columns of one square centimeter.
fn plain_volume_ml(surface: Plane) -> F64 {
  var total = 0.0
  for x in -595..600 by 10 {
    for y in -295..300 by 10 {
      total += surface.height_mm(F64(x), F64(y)).clamp(0.0, 200.0) / 10.0
    }
  }

  total
}

test "a box's volume agrees with adding up columns" {
  surface = Plane {
    level_mm: each(-200.0, -30.0, 0.0, 25.0, 100.0, 190.0, 240.0, 400.0),
    pitch: each(-400.0, 0.0, 1e-9, 150.0),
    roll: each(-150.0, 0.0, 300.0),
  }

  expect (wing.volume_ml(surface) - plain_volume_ml(surface)).abs() < 5.0
}

test "fuel keeps its volume when it settles" {
  volume = each(0, 1, 500, 72_000, 143_999, 144_000)
  surface = wing.settle(volume, each(0.0, -123.4), each(0.0, 77.7))
  expect (wing.volume_ml(surface) - F64(volume)).abs() < 0.001
}

expect (slope_of(45.0) - 1000.0).abs() < 1e-9

test "a box's table is within its tolerance" (tank: BoxTank, max_slope: SlopeLimit, seed: u32) {
  set_time_limit(120s)
  chart = tank.survey(max_slope)
  levels = chart.grid.levels_um
  var rng = random.new(seed)
  for _ in 0..500 {
    surface = Surface {
      level_um: levels.first + rng.below(levels.last() - levels.first),
      pitch: rng.below(2 * max_slope + 1) - max_slope,
      roll: rng.below(2 * max_slope + 1) - max_slope,
    }

    error = F64(chart.volume_ml(surface)) - tank.volume_ml(plane_of(surface))
    expect error.abs() <= F64(chart.tolerance_ml)
  }
}

test "a tank that rounds down to nothing still has a tolerance" {
  expect BoxTank { length_mm: 1, width_mm: 1, height_mm: 1 }.survey(1).tolerance_ml > 0
}
