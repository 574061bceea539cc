// Damped readings, on the 144 L tank.
import ../demo/wing { demo_probes, readme_probes }
import ../fuelgauge { Damping, Exclusion, Milliliters, Reading, Tilt }
import ../simulator { Condition, slope_of }
import ./helpers { amount }
import ./scene { Scene, water }

// README.md's first reading, which gives 59,906 ml, from 55,579 to 64,528.
fn first_reading() -> Reading {
  Scene {
    probes: readme_probes,
    volume_ml: 60_000,
    pitch: slope_of(-5.0),
    conditions: water([4.0]),
  }.read()
}

fn needle_ml(last_ml: Milliliters, damping: Damping) -> Milliliters {
  amount(first_reading().damped(last_ml, damping)).best_ml
}

test needle_ml {
  62_000, 4   => 61_476
  58_000, 4   => 58_477
  59_905, 100 => 59_906
  59_906, 100 => 59_906
  59_907, 100 => 59_906
  62_000, 1   => 59_906
}

test "the damped quantity is the one that's printed" {
  expect "{first_reading().damped(62_000, 4)}" == "61.5 L (55.5 to 64.6); aft: fouled by water"
}

test "a step that would end outside the bounds goes to the nearest one" {
  expect needle_ml(each(66_069, 66_070, 100_000, 144_001, 1_000_000_000), 4) == 64_528
  expect needle_ml(each(54_136, 54_135, 0), 4) == 55_579
  expect "{first_reading().damped(100_000, 4)}" == "64.5 L (55.5 to 64.6); aft: fouled by water"
}

test "a step that ends within the bounds is the usual one, even from outside them" {
  expect needle_ml(66_068, 4) == 64_527
  expect needle_ml(54_137, 4) == 55_580
  expect needle_ml(each(0, 1_000_000_000), 1) == 59_906
}

test "a needle that's passed on reaches the undamped quantity, and stays there" {
  var last_ml: Milliliters = 62_000, shown = List<Int>()
  for _ in 0..26 {
    last_ml = needle_ml(last_ml, 4)
    shown.push(last_ml)
  }

  expect shown[..3] == [61_476, 61_083, 60_788]
  expect shown[23..] == [59_907, 59_906, 59_906]
}

test "a reading with a tilt is damped too, and keeps its surface" {
  reading = Scene { volume_ml: 10_000, pitch: -140.0, roll: 52.0 }.read_with_true_tilt()
  undamped = amount(reading)
  expect (undamped.best_ml - 10_200).abs() <= 100

  damped = amount(reading.damped(undamped.best_ml + 2001, 2))
  expect damped.best_ml == undamped.best_ml + 1000
  expect damped.surface is not none and damped.surface == undamped.surface
}

test "damping steadies the needle of a still tank" {
  var undamped = List<Int>(), damped: List<Int> = [134_500]
  for i, reading in Scene { volume_ml: 134_500 }.read_still() {
    undamped.push(amount(reading).best_ml)
    damped.push(amount(reading.damped(damped[i], 10)).best_ml)
  }

  expect largest_jump(undamped) > 7000
  expect largest_jump(damped) <= 900
}

fn largest_jump(shown: [Int]) -> Int {
  var largest = 0
  for i in 1..shown.size { largest = max(largest, (shown[i] - shown[i - 1]).abs()) }
  largest
}

test "damping doesn't make up for too few probes" {
  scene = Scene { volume_ml: 60_000, conditions: List.filled(4, Condition.shorted) }
  reading = scene.read().damped(60_000, 4)
  expect reading.outcome is :no_reading(:too_few_probes)
  expect reading.excluded
    == demo_probes[..4].map(tube => Exclusion { name: tube.name, fault: :shorted })
}

test "damping doesn't make up for a tilt that's too steep" {
  scene = Scene { volume_ml: 60_000 }
  reading = scene.read(Tilt { pitch: 5000, roll: 0, margin: 9 }).damped(60_000, 4)
  expect reading.outcome is :no_reading(:too_steep) and reading.excluded.is_empty()
}
