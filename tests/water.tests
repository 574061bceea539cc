// Where the gauge's defense against water stops. README.md quotes some of these figures.
import ../demo/wing { readme_probes }
import ./scene { Scene, water }

type Volume = Int where 0 <= it <= 144_000
type TableSlope = Int where -160 <= it <= 160

test "2.5 mm is found in any number of probes" (
  volume_ml: Volume,
  pitch: TableSlope,
  roll: TableSlope,
) {
  sound = Scene { volume_ml, pitch: F64(pitch), roll: F64(roll) }
  for set in 0..64 {
    water_mm = List.filled_by(6, i => 2.5 * F64((set >> i) & 1))
    for i, status in Scene { ..sound, conditions: water(water_mm), seed: set }.read().statuses {
      expect (status is :excluded(:water)) == (water_mm[i] > 0.0)
    }
  }
}

test "a trace in one of six probes can lift the lower bound 16 L above the fuel" {
  scene = Scene { volume_ml: 4000, pitch: -130.0, roll: -140.0, conditions: water([0.0, 1.35]) }
  expect "{scene.read()}" == "22.1 L (19.8 to 24.1)"
}

test "a trace in one of four probes can make an empty tank read 20 L" {
  scene = Scene {
    probes: readme_probes,
    volume_ml: 0,
    pitch: 12.0,
    roll: -19.0,
    conditions: water([1.0]),
  }

  expect "{scene.read()}" == "20.4 L (17.3 to 22.4)"
}

test "with three probes left, a trace in one can make an empty tank read 45 L" {
  scene = Scene { probes: readme_probes, volume_ml: 0, conditions: [:shorted, :water(1.2)] }
  expect "{scene.read()}" == "45.0 L (42.0 to 46.9); aft: never charged"
}

test "naming one fouled probe doesn't clear the others" {
  scene = Scene {
    volume_ml: 11_400,
    pitch: 149.0,
    roll: -149.0,
    conditions: water([0.0, 0.0, 0.0, 1.5, 0.0, 1.5]),
  }

  expect "{scene.read()}" == "36.1 L (33.1 to 38.0); middle right: fouled by water"
}

test "traces in two probes can get a sound one blamed" {
  scene = Scene { volume_ml: 34_000, pitch: -80.0, roll: -140.0, conditions: water([0.3, 0.3]) }
  expect "{scene.read()}" == "37.6 L (35.2 to 40.3); front left: fouled by water"
}

test "a strip that's steeper than the table can pass for water" {
  scene = Scene { volume_ml: 30_700, pitch: -259.0, roll: 231.0 }
  expect "{scene.read()}" == "8.6 L (5.1 to 12.1); aft right: fouled by water"
}
