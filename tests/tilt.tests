// Readings with the aircraft's tilt, on the 144 L tank.
import ../demo/wing { circuit, demo_probes, readme_probes }
import ../fuelgauge {
  Axis, ChargeTimer, Exclusion, Gauge, Grid, Margin, Reading, TankTable, Tilt, avgas,
}
import ../simulator { Condition }
import ./helpers { amount, read_from, shows }
import ./scene { Scene, water }

fn fouled(names: [Str]) -> List<Exclusion> { names.map(name => Exclusion { name, fault: :water }) }

test "a tilt narrows a low tank's bounds" {
  low = Scene { volume_ml: 10_000, pitch: -140.0, roll: 52.0 }
  (reading, without) = (low.read_with_true_tilt(), amount(low.read()))
  expect reading.excluded.is_empty() and shows(reading, 10_000, 1500)
  expect amount(reading).high_ml - amount(reading).low_ml <= 8000
  expect 14_500 <= without.high_ml - without.low_ml <= 15_500
}

test "a nearly full tank doesn't jump up" {
  high = Scene { volume_ml: 136_000, pitch: 5.0, roll: 5.0 }
  expect shows(high.read_with_true_tilt(), 136_000, 2000)
  expect (amount(high.read()).best_ml - 142_700).abs() <= 100
}

test "a strip that's steeper than the table gives no reading, and blames no probe" {
  steep = Scene { volume_ml: 30_700, pitch: -259.0, roll: 231.0 }
  expect "{steep.read_with_true_tilt()}" == "no reading: the tilt is beyond the table's slopes"

  reading = Scene { ..steep, conditions: List.filled(4, Condition.shorted) }.read_with_true_tilt()
  expect reading.outcome is :no_reading(:too_steep)
  expect reading.excluded
    == demo_probes[..4].map(tube => Exclusion { name: tube.name, fault: :shorted })
}

test "a tilt's margin may reach the table's edge, and not pass it" {
  (along, across) = each((1, 0), (-1, 0), (0, 1), (0, -1))
  edge = Scene { volume_ml: 60_000, pitch: F64(151 * along), roll: F64(151 * across) }
  expect shows(edge.read_with_true_tilt(), 60_000)

  for slope in [152, 5000, Int.max_value(), Int.min_value() + 1] {
    tilt = Tilt { pitch: slope * along, roll: slope * across, margin: 9 }
    expect edge.read(tilt).outcome is :no_reading(:too_steep)
  }
}

test "the largest tilts are too steep, and don't overflow" {
  (slope, margin) = (each(Int.min_value(), Int.max_value()), Margin(each(0, 1000)))
  tilt = each(Tilt { pitch: slope, roll: 0, margin }, Tilt { pitch: 0, roll: slope, margin })
  expect Scene { volume_ml: 60_000 }.read(tilt).outcome is :no_reading(:too_steep)
}

test "a margin of 0 fixes the slopes" {
  tilt = Tilt { pitch: 160, roll: -37, margin: 0 }
  reading = Scene { volume_ml: 60_000, pitch: 160.0, roll: -37.0 }.read(tilt)
  expect shows(reading, 60_000)
  expect amount(reading).surface is some(fitted) and (fitted.pitch, fitted.roll) == (160, -37)
}

test "each end of a lopsided table limits the tilt" {
  grid = Grid {
    levels_um: Axis { first: 0, step: 200_000, count: 2 },
    pitches: Axis { first: -20, step: 200, count: 2 },
    rolls: Axis { first: -70, step: 100, count: 2 },
  }

  lopsided = TankTable(grid, 144_000, 0, [0, 144_000, 0, 144_000, 0, 144_000, 0, 144_000])
  (pitch, roll) = (each(-12, -11, 171, 172), each(-62, -61, 21, 22))
  gauge = Gauge(lopsided, demo_probes, circuit, avgas)
  reading = read_from(gauge, Scene { volume_ml: 60_000 }.rig(), Tilt { pitch, roll, margin: 9 })
  expect (reading.outcome is not :no_reading(:too_steep))
    == (pitch is -11 | 171 and roll is -61 | 21)
}

test "a trace of water doesn't pass for a slope in an empty tank" {
  reading = Scene {
    probes: readme_probes,
    volume_ml: 0,
    pitch: 12.0,
    roll: -19.0,
    conditions: [:water(1.0)],
  }.read_with_true_tilt()

  expect amount(reading).best_ml == 0 and reading.excluded == fouled(["aft"])
}

test "traces are found in two probes at once" {
  reading = Scene {
    volume_ml: 34_000,
    pitch: -80.0,
    roll: -140.0,
    conditions: [:water(0.3), :water(0.3)],
  }.read_with_true_tilt()

  expect shows(reading, 34_000) and reading.excluded == fouled(["aft left", "aft right"])
}

test "traces are found all along one side" {
  trace = Condition.water(0.5)
  scene = Scene { volume_ml: 60_000, conditions: [trace, :sound, trace, :sound, trace] }
  expect shows(scene.read_with_true_tilt(), 60_000)
  expect scene.read_with_true_tilt().excluded == fouled(["aft left", "middle left", "front left"])
  expect scene.read().outcome is :no_reading(_)
}

test "no probe is judged against the others if the tilt is too steep" {
  reading = Scene {
    volume_ml: 60_000,
    pitch: 152.0,
    conditions: [:water(3.0), :water(0.5)],
  }.read_with_true_tilt()

  expect reading.outcome is :no_reading(:too_steep) and reading.excluded == fouled(["aft left"])
}

test "a wrong tilt blames sound probes, and isn't remembered" {
  scene = Scene { probes: readme_probes, volume_ml: 60_000 }
  gauge = scene.gauge()
  with ChargeTimer = scene.rig() {
    wrong = gauge.read(Tilt { pitch: 100, roll: 0, margin: 9 })
    expect wrong.outcome is :no_reading(:too_few_probes)
    expect wrong.excluded == fouled(["aft", "left", "right"])

    next = gauge.read()
    expect shows(next, 60_000) and next.excluded.is_empty()
  }
}

// 60 L on the level, with a margin that's wide enough to leave some water in doubt.
fn read_loosely(water_mm: [F64]) -> Reading {
  scene = Scene { volume_ml: 60_000, conditions: water(water_mm) }
  scene.read(Tilt { pitch: 0, roll: 0, margin: 40 })
}

test "even a lone suspect only may be fouled, since it can be sound" {
  expect read_loosely([0.0, 0.0, 0.0, 0.2, 0.3, 0.3]).excluded
    == [Exclusion { name: "aft left", fault: :suspect }]
}

test "suspects are looked for once the fouled probes are out" {
  reading = read_loosely([0.0, 0.3, 0.0, 0.3])
  expect shows(reading, 60_000)
  expect reading.excluded.map(probe => (probe.name, probe.fault))
    == [("aft right", :suspect), ("middle right", :water), ("front left", :suspect)]
}

test "there's no reading if no one probe explains what's left" {
  reading = read_loosely([0.0, 0.0, 0.3, 0.0, 0.3, 0.3])
  expect reading.outcome is :no_reading(:tilt_disagrees)
  expect reading.excluded == fouled(["middle left"])
}

test "if nothing within the tilt fits the probes, the reason blames the tilt" {
  scene = Scene { volume_ml: 15_000, pitch: -60.0, roll: -20.0 }
  reading = scene.read(Tilt { pitch: -10, roll: -30, margin: 40 })
  expect "{reading}" == "no reading: no flat surface within the tilt fits the probes"
  expect reading.outcome is :no_reading(reason)
    and reason.description == "no flat surface within the tilt fits the probes"
  expect shows(scene.read(), 15_000)
}

test "without a tilt, the reason blames the table's slopes" {
  scene = Scene { volume_ml: 60_000, conditions: [:water(1.0), :sound, :sound, :water(1.0)] }
  expect "{scene.read()}" == "no reading: no flat surface within the table's slopes fits the probes"
}

// README.md warns of the cases from here on.
test "a trace in the lowest probe of an empty tank still passes for a puddle of fuel" {
  scene = Scene { probes: readme_probes, volume_ml: 0, pitch: -140.0, conditions: [:water(0.8)] }
  expect "{scene.read_with_true_tilt()}" == "14.9 L (12.3 to 18.0)"
}

test "the same water in every probe passes for fuel" {
  scene = Scene { volume_ml: 0, conditions: List.filled(6, Condition.water(1.0)) }
  expect "{scene.read_with_true_tilt()}" == "64.1 L (59.6 to 68.8)"
}

test "a wrong tilt can give bounds that miss the fuel, even with nothing named" {
  gentle = Scene { volume_ml: 10_000, pitch: -60.0 }
  expect "{gentle.read(Tilt { pitch: -150, roll: 16, margin: 9 })}"
    == "6.8 L (3.9 to 9.7); middle left: fouled by water"

  low = Scene { volume_ml: 5000, pitch: -80.0, roll: 140.0 }
  reading = low.read(Tilt { pitch: -28, roll: 140, margin: 9 })
  expect reading.excluded.is_empty() and amount(reading).low_ml > 5000
}
