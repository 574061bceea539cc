// Ways to mislead the gauge that the owner has accepted, besides water. README.md warns of each.
import ../demo/wing { circuit, demo_probes }
import ../fuelgauge { Circuit, Probe, Reading, Tilt, avgas, jet_a1 }
import ../simulator { Rig }
import ./helpers { amount, read_from }
import ./scene { Scene }

const level = Tilt { pitch: 0, roll: 0, margin: 9 }

// The gauge expects the demo's probes and circuit, but the tank has these.
fn read_fitted_with(probes: [Probe], real: Circuit, volume_ml: Int, tilt: Tilt? = none) -> Reading {
  scene = Scene { volume_ml }
  read_from(scene.gauge(), Rig(probes, real, avgas, scene.rig().surface), tilt)
}

test "a reference that counts 1% low puts fuel in an empty tank, with nothing named" {
  low = Circuit { ..circuit, reference_ff: 198_000 }
  expect "{read_fitted_with(demo_probes, low, 0, level)}" == "5.4 L (3.3 to 7.6)"
}

test "tubes that are 0.1% off put fuel in an empty tank, or give no reading" {
  over = demo_probes.map(tube => Probe { ..tube, dry_ff: 100_100 })
  under = demo_probes.map(tube => Probe { ..tube, dry_ff: 99_900 })
  expect "{read_fitted_with(over, circuit, 0)}" == "3.8 L (1.7 to 5.9)"
  expect read_fitted_with(under, circuit, 0).outcome is :no_reading(:too_few_probes)
}

test "a probe that reads low is kept, and the sound ones are blamed" {
  var probes = copy demo_probes
  probes[0] = Probe { ..probes[0], stray_ff: 10_000 }
  statuses = read_fitted_with(probes, circuit, 60_000, level).statuses
  expect statuses[0] is :wet(_, _) and statuses[1..].all(status => status is :excluded(:water))
}

test "the wrong fuel gives a wrong quantity, with nothing named" {
  rig = Scene { fuel: jet_a1, volume_ml: 120_000 }.rig()
  expect "{read_from(Scene { volume_ml: 120_000 }.gauge(), rig)}" == "137.6 L (131.2 to 144.0)"
}

test "a full tank of fuel that's just past its range has every probe called fouled" {
  scene = Scene { volume_ml: 144_000 }
  var rig = scene.rig()
  rig.permittivity = 1.982
  expect read_from(scene.gauge(), rig).statuses.all(status => status is :excluded(:water))
}

test "after probes fail, a low tank's quantity can be far out, though within its bounds" {
  high = Scene {
    volume_ml: 10_000,
    roll: 40.0,
    conditions: [:sound, :sound, :sound, :shorted, :shorted, :shorted],
  }

  expect "{amount(high.read())}" == "24.0 L (8.2 to 41.1)"

  low = Scene {
    volume_ml: 32_000,
    pitch: -140.0,
    roll: -120.0,
    conditions: [:shorted, :shorted, :shorted],
  }

  for found in [amount(low.read()), amount(low.read_with_true_tilt())] {
    expect found.best_ml == 0 and found.high_ml >= 32_000
  }
}
