// Where the gauge's defense against water stops. README.md quotes these figures.
import ../demo/wing { chart, circuit, demo_probes, readme_probes, tank }
import ../fuelgauge { ChargeTimer, Gauge, Probe, Reading, avgas }
import ../simulator { Plane, Rig }

fn read(probes: [Probe], surface: Plane, water_mm: [F64], seed: Int = 0) -> Reading {
  var rig = Rig(probes, circuit, avgas, surface, seed)
  for i, depth in water_mm { rig.conditions[i] = :water(depth) }
  with ChargeTimer = take rig { Gauge(chart, probes, circuit, avgas).read() }
}

type Volume = Int where 0 <= it <= 144_000
type Tilt = Int where -160 <= it <= 160

test "2.5 mm is found in any number of probes" (volume: Volume, pitch: Tilt, roll: Tilt) {
  surface = tank.settle(volume, F64(pitch), F64(roll))
  for set in 0..64 {
    water_mm = List.filled_by(6, i => 2.5 * F64((set >> i) & 1))
    for i, status in read(demo_probes, surface, water_mm, set).statuses {
      expect (status is :excluded(:water)) == (water_mm[i] > 0.0)
    }
  }
}

test "a trace in one of six probes can lift the lower bound 16 L above the fuel" {
  reading = read(demo_probes, tank.settle(4000, -130.0, -140.0), [0.0, 1.35])
  expect "{reading}" == "22.1 L (19.8 to 24.1)"
}

test "a trace in one of four probes can make an empty tank read 20 L" {
  expect "{read(readme_probes, tank.settle(0, 12.0, -19.0), [1.0])}" == "20.4 L (17.3 to 22.4)"
}

test "naming one fouled probe doesn't clear the others" {
  reading = read(demo_probes, tank.settle(11_400, 149.0, -149.0), [0.0, 0.0, 0.0, 1.5, 0.0, 1.5])
  expect "{reading}" == "36.1 L (33.1 to 38.0); middle right: fouled by water"
}

test "traces in two probes can get a sound one blamed" {
  reading = read(demo_probes, tank.settle(34_000, -80.0, -140.0), [0.3, 0.3])
  expect "{reading}" == "37.6 L (35.2 to 40.3); front left: fouled by water"
}

test "a strip that's steeper than the table can pass for water" {
  reading = read(demo_probes, tank.settle(30_700, -259.0, 231.0), [])
  expect "{reading}" == "8.6 L (5.1 to 12.1); aft right: fouled by water"
}
