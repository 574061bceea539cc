// Surveys and gauges tanks that aren't boxes.
import random
import ../fuelgauge { Axis, Circuit, Fuel, Gauge, Grid, Length, Probe, Surface, TankTable, avgas }
import ../simulator { BoxTank, Plane, Rig }
import ./helpers { amount, read_from }

// A part of a tank, with a rectangular plan. Its floor and roof may slope along x.
data Bay {
  x_mm: Int = 0,
  length_mm: Length,
  width_mm: Length,
  floor_mm: Int = 0,
  roof_mm: Int,
  floor_slope: Int = 0,
  roof_slope: Int = 0,
}

// The volume between a floor and the surface, with no roof.
fn Bay.volume_over(self, floor_mm: Int, slope: Int, surface: Plane) -> F64 {
  BoxTank { length_mm: @length_mm, width_mm: @width_mm, height_mm: 10_000 }.volume_ml(Plane {
    level_mm: surface.height_mm(F64(@x_mm), 0.0) - F64(floor_mm),
    pitch: surface.pitch - F64(slope),
    roll: surface.roll,
  })
}

fn volume_ml(bays: [Bay], surface: Plane) -> F64 {
  bays.sum(bay => {
    bay.volume_over(bay.floor_mm, bay.floor_slope, surface)
      - bay.volume_over(bay.roof_mm, bay.roof_slope, surface)
  })
}

// The table's levels run from below every floor to above every roof, at any of the slopes.
fn survey(bays: [Bay], pitches: Axis, rolls: Axis, level_steps: Int) -> TankTable {
  steepest = max(max(-pitches.first, pitches.last()), max(-rolls.first, rolls.last()))
  var low = 0, high = 0
  for bay in bays {
    reach = steepest * (bay.x_mm + (bay.length_mm + bay.width_mm).ceil_div(2))
      + max(bay.floor_slope.abs(), bay.roof_slope.abs()) * bay.length_mm.ceil_div(2)
    (low, high) = (min(low, bay.floor_mm * 1000 - reach), max(high, bay.roof_mm * 1000 + reach))
  }

  levels_um = Axis { first: low, step: (high - low).ceil_div(level_steps), count: level_steps + 1 }
  capacity = bays.sum(bay => bay.length_mm * bay.width_mm * (bay.roof_mm - bay.floor_mm)) / 1000
  TankTable.survey(Grid { levels_um, pitches, rolls }, capacity, surface => {
    plane = Plane {
      level_mm: F64(surface.level_um) / 1000.0,
      pitch: F64(surface.pitch),
      roll: F64(surface.roll),
    }

    // A full bay can hold exactly half a milliliter over, which has to round the same way each
    // time.
    (volume_ml(bays, plane) + 0.0005).round().to_int_clamped(0, capacity)
  })
}

// How far the table is from the tank, where the pitch is this fraction more than the surface's.
fn error_ml(chart: TankTable, bays: [Bay], surface: Surface, fraction: F64) -> F64 {
  below = F64(chart.volume_ml(surface))
  above = F64(chart.volume_ml(Surface { ..surface, pitch: surface.pitch + 1 }))
  real = volume_ml(bays, Plane {
    level_mm: F64(surface.level_um) / 1000.0,
    pitch: F64(surface.pitch) + fraction,
    roll: F64(surface.roll),
  })

  (below + (above - below) * fraction - real).abs()
}

test "a survey sees a shallow tank that fills within a quarter of a step, above a deep sump" {
  bays = [
    Bay { length_mm: 1200, width_mm: 600, roof_mm: 40 },
    Bay { length_mm: 100, width_mm: 100, floor_mm: -400, roof_mm: 0 },
  ]

  slopes = Axis { first: -each(40, 80, 120), step: 120, count: 3 }
  chart = survey(bays, slopes, slopes, each(1, 2))
  for level_um in -10_000..50_000 by 1000 {
    error = error_ml(chart, bays, Surface { level_um, pitch: 0, roll: 0 }, 0.0)
    expect error <= F64(chart.tolerance_ml)
  }
}

test "a survey allows for the slopes between two whole ones" {
  near = Bay { length_mm: 500, width_mm: 500, roof_mm: 50 }
  bays = [near, Bay { ..near, x_mm: 4000 }]
  slopes = Axis { first: 0, step: 1, count: 2 }
  chart = survey(bays, slopes, slopes, 100)
  for level_um in -5000..55_000 by 250 {
    error = error_ml(chart, bays, Surface { level_um, pitch: 0, roll: 0 }, 0.5)
    expect error <= F64(chart.tolerance_ml)
  }
}

// A taildragger sits nose up, so its table's pitches are nearly all on one side of level.
test "the bounds hold on level ground that's between a survey's samples" {
  bays = [Bay { length_mm: 2100, width_mm: 500, roof_mm: 60 }]
  pitches = Axis { first: -30, step: 300, count: 2 }
  chart = survey(bays, pitches, Axis { first: -80, step: 80, count: 3 }, 18)
  probes = [(-900, -200), (0, 200), (900, -200)].map(((x_mm, y_mm)) => {
    Probe { name: "{x_mm}", x_mm, y_mm, bottom_mm: 0, length_mm: 60, dry_ff: 100_000 }
  })

  circuit = Circuit { reference_ff: 200_000 }
  rig = Rig(probes, circuit, avgas, Plane { level_mm: 1.0 })
  found = amount(read_from(Gauge(chart, probes, circuit, avgas), rig))
  expect found.low_ml <= 1050 <= found.high_ml
}

type Shape = tapered | sump | two_bays

fn draw_tank(edit rng: random.Rng, shape: Shape) -> List<Bay> {
  (length_mm, width_mm) = (300 + rng.below(2000), 200 + rng.below(800))
  main = Bay { length_mm, width_mm, roof_mm: 10 + rng.below([60, 330][rng.below(2)]) }
  match shape {
    // A wing rises and thins toward its tip.
    :tapered => {
      (rise, thinning) = (rng.below(100), rng.below(1500 * main.roof_mm / length_mm))
      [Bay { ..main, floor_slope: rise, roof_slope: rise - thinning }]
    }
    :sump => {
      (x_mm, floor_mm) = (rng.below(length_mm / 3), -20 - rng.below(300))
      [main, Bay { x_mm, length_mm: length_mm / 6, width_mm: width_mm / 3, floor_mm, roof_mm: 0 }]
    }
    :two_bays => [main, Bay { ..main, x_mm: length_mm + rng.below(2000) }]
  }
}

// Level ground may be anywhere on the axis, and half the time it's in the middle.
fn draw_slopes(edit rng: random.Rng) -> Axis {
  (steps, step) = (1 + rng.below(4), 1 + rng.below([4, 20, 150, 250][rng.below(4)]))
  first = if rng.below(2) == 0 { -step * steps / 2 } else { -rng.below(step * steps + 1) }
  Axis { first, step, count: steps + 1 }
}

// The grids go from far too coarse to very fine.
fn draw_table(edit rng: random.Rng, bays: [Bay], pitches: Axis) -> TankTable {
  survey(bays, pitches, draw_slopes(edit rng), 1 + rng.below([4, 24, 100][rng.below(3)]))
}

fn draw_on(edit rng: random.Rng, axis: Axis) -> Int {
  axis.first + rng.below(axis.last() - axis.first)
}

test "a table of another shape is within its tolerance" (shape: Shape, seed: u32) {
  var rng = random.new(seed)
  bays = draw_tank(edit rng, shape)
  pitches = draw_slopes(edit rng)
  chart = draw_table(edit rng, bays, pitches)
  for _ in 0..2000 {
    surface = Surface {
      level_um: draw_on(edit rng, chart.grid.levels_um),
      pitch: draw_on(edit rng, chart.grid.pitches),
      roll: draw_on(edit rng, chart.grid.rolls),
    }

    expect error_ml(chart, bays, surface, rng.float()) <= F64(chart.tolerance_ml)
  }
}

// The volume bends most sharply there, and a drawn surface would hardly ever hit the spot. Samples
// see least of a bend that's close to one end of a long step.
test "a table is within its tolerance along each floor and roof" (shape: Shape, seed: u32) {
  var rng = random.new(seed)
  bays = draw_tank(edit rng, shape)
  step = 80 + rng.below(220)
  first = bays[0].floor_slope - step + rng.below(step / 2) - step / 4
  chart = draw_table(edit rng, bays, Axis { first, step, count: 3 })
  for bay in bays {
    for (height_mm, pitch) in [(bay.floor_mm, bay.floor_slope), (bay.roof_mm, bay.roof_slope)] {
      if not (first <= pitch < chart.grid.pitches.last()) { continue }
      surface = Surface { level_um: height_mm * 1000 - pitch * bay.x_mm, pitch, roll: 0 }
      expect error_ml(chart, bays, surface, 0.0) <= F64(chart.tolerance_ml)
    }
  }
}

// The fuel and the timer are nearly exact, so that their errors don't cover for the table's.
test "the bounds have the real volume in a tank of another shape" (shape: Shape, seed: u32) {
  var rng = random.new(seed)
  bays = draw_tank(edit rng, shape)
  pitches = draw_slopes(edit rng)
  chart = draw_table(edit rng, bays, pitches)
  probes = List.filled_by(6, i => {
    bay = bays[i % bays.size]
    Probe {
      name: "{i}",
      x_mm: bay.x_mm + rng.below(bay.length_mm) - bay.length_mm / 2,
      y_mm: rng.below(bay.width_mm) - bay.width_mm / 2,
      bottom_mm: bay.floor_mm,
      length_mm: bay.roof_mm - bay.floor_mm,
      dry_ff: 1_000_000,
    }
  })

  (circuit, fuel) = (Circuit { reference_ff: 2_000_000 }, Fuel { lowest: 2000, highest: 2000 })
  gauge = Gauge(chart, probes, circuit, fuel)
  for _ in 0..200 {
    surface = Plane {
      level_mm: F64(draw_on(edit rng, chart.grid.levels_um)) / 1000.0,
      pitch: F64(draw_on(edit rng, chart.grid.pitches)) + rng.float(),
      roll: F64(draw_on(edit rng, chart.grid.rolls)) + rng.float(),
    }

    reading = read_from(gauge, Rig(probes, circuit, fuel, surface))
    real = volume_ml(bays, surface).round().to_int_clamped(0, chart.capacity_ml)
    expect reading.excluded.is_empty()
    expect reading.outcome is :quantity(found) and found.low_ml <= real <= found.high_ml
  }
}
