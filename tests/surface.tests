// The surface that's fitted with a tilt, on the 144 L tank.
import random
import ../demo/wing { readme_probes, tube }
import ../fuelgauge { Margin, Position, Probe, Reading, Tilt }
import ./helpers { amount, fitted, nearest_int }
import ./scene { Scene }

// Three probes along a wall. They're exactly in line if the middle one is at -200.
fn wall_probes(middle_y_mm: Position = -197) -> List<Probe> {
  [tube("aft", -500, -200), tube("middle", 0, middle_y_mm), tube("front", 500, -200)]
}

test "a still tank doesn't wander when its probes are nearly in a line" {
  probes = wall_probes(each(-200, -199, -197, -190, -180))
  tilt = Tilt { pitch: 0, roll: 0, margin: each(9, 40) }
  scene = Scene { probes, volume_ml: 10_000 }
  for reading in scene.read_still(tilt) {
    expect fitted(reading).roll == 0
    expect 9800 <= amount(reading).best_ml <= 10_200
  }
}

test "probes that are nearly in a line still set the slope along it" {
  tilt = Tilt { pitch: 5, roll: 0, margin: 9 }
  scene = Scene { probes: wall_probes(), volume_ml: 10_000 }
  for reading in scene.read_still(tilt) {
    expect fitted(reading).pitch.abs() <= 1 and fitted(reading).roll == 0
    expect 9800 <= amount(reading).best_ml <= 10_200
  }
}

test "probes that are spread out set both slopes" {
  tilt = Tilt { pitch: 30, roll: -30, margin: 40 }
  scene = Scene { volume_ml: 60_000 }
  for reading in scene.read_still(tilt) {
    expect fitted(reading).pitch.abs() <= 1 and fitted(reading).roll.abs() <= 1
    expect 59_800 <= amount(reading).best_ml <= 60_200
  }
}

test "an open slope is the tilt's, wherever the real one is within it" {
  tilt = Tilt { pitch: 0, roll: 0, margin: 9 }
  scene = Scene { probes: wall_probes(each(-197, -180)), volume_ml: 10_000, roll: each(-9.0, 9.0) }
  for reading in scene.read_still(tilt) { expect fitted(reading).roll == 0 }
}

test "an open slope carries the tilt's error, and the bounds still have the fuel" {
  tilt = Tilt { pitch: 0, roll: -8, margin: 9 }
  scene = Scene { probes: wall_probes(), volume_ml: 10_000 }
  for reading in scene.read_still(tilt) {
    expect fitted(reading).roll == -8
    expect 8800 <= amount(reading).best_ml <= 9200
    expect amount(reading).low_ml <= 10_000 <= amount(reading).high_ml
  }
}

test "the demo's three left probes still set the roll" {
  scene = Scene {
    volume_ml: 60_000,
    conditions: [:sound, :shorted, :sound, :shorted, :sound, :shorted],
  }

  for reading in scene.read_still(Tilt { pitch: 0, roll: 30, margin: 40 }) {
    expect fitted(reading).roll.abs() <= 3
    expect 59_500 <= amount(reading).best_ml <= 60_500
  }
}

// The timer's error could move this roll by 20, and its jitter does by up to 10.
test "an open slope doesn't follow a wide tilt further than the timer's error allows" {
  tilt = Tilt { pitch: 0, roll: 0, margin: 150 }
  scene = Scene { probes: wall_probes(-180), volume_ml: 60_000, roll: 100.0 }
  for reading in scene.read_still(tilt) { expect 70 <= fitted(reading).roll <= 90 }
}

fn agrees_with_all(probes: [Probe], reading: Reading) -> Bool {
  for i, probe in probes {
    height = fitted(reading).height_um(probe.x_mm, probe.y_mm)
    if not reading.statuses[i].span().has(height) { return false }
  }

  true
}

test "the fitted surface agrees with the wet probes, where a dry one stops it" {
  tilt = Tilt { pitch: -80, roll: 0, margin: 9 }
  scene = Scene { probes: readme_probes, volume_ml: 14_000, pitch: -80.0, roll: -9.0 }
  for reading in scene.read_still(tilt) {
    expect reading.excluded.is_empty() and agrees_with_all(readme_probes, reading)
    expect 13_500 <= amount(reading).best_ml <= 14_500
  }
}

test "the fitted surface agrees with the wet probes, where a covered one stops it" {
  tilt = Tilt { pitch: -40, roll: 80, margin: 40 }
  scene = Scene { probes: readme_probes, volume_ml: 130_000, roll: 120.0 }
  for reading in scene.read_still(tilt) {
    expect reading.excluded.is_empty() and agrees_with_all(readme_probes, reading)
    expect 128_500 <= amount(reading).best_ml <= 131_500
  }
}

// A line through the middle of the tank, at this angle to x.
data Line { radians: F64 }

// From places or slopes along and across the line, to those along x and y.
fn Line.to_tank(self, along: F64, across: F64) -> (F64, F64) {
  (cos, sin) = (@radians.cos(), @radians.sin())
  (along * cos - across * sin, along * sin + across * cos)
}

// Two probes on the line, and one or three between them that stand this far off it.
fn Line.probes(self, offset_mm: Int, edit rng: random.Rng) -> List<Probe> {
  alongs = [-280.0, 280.0, 0.0, -100.0, 100.0]
  List.filled_by([3, 5][rng.below(2)], i => {
    (x, y) = @to_tank(alongs[i], if i < 2 { 0.0 } else { F64(offset_mm) })
    tube("{i}", nearest_int(x), nearest_int(y))
  })
}

// A true tilt, and enough fuel to wet every probe. Its real slopes are these amounts from the
// tilt's.
fn Line.scene(
  self,
  along: F64,
  across: F64,
  margin: Margin,
  edit rng: random.Rng,
) -> (Scene, Tilt) {
  tilt = Tilt { pitch: rng.below(121) - 60, roll: rng.below(121) - 60, margin }
  (pitch, roll) = @to_tank(along, across)
  volume_ml = 50_000 + rng.below(40_000)
  (Scene { volume_ml, pitch: F64(tilt.pitch) + pitch, roll: F64(tilt.roll) + roll }, tilt)
}

fn within(limit: F64, edit rng: random.Rng) -> F64 { limit * (2.0 * rng.float() - 1.0) }

test "near a line in any direction, the depths set the slope along it, and the tilt the other" (
  seed: u32,
) {
  var rng = random.new(seed)
  line = Line { radians: within(180.0, edit rng).to_radians() }
  margin = [9, 40, 100][rng.below(3)]
  along = within(0.6 * F64(margin), edit rng)
  (real, tilt) = line.scene(along, within(5.0, edit rng), margin, edit rng)
  (pitch, roll) = line.to_tank(along, 0.0)
  scene = Scene { ..real, probes: line.probes(rng.below(21), edit rng) }
  for reading in scene.read_still(tilt, 20) {
    // Half of this is for rounding, and half for the jitter along the line.
    expect F64(fitted(reading).pitch - tilt.pitch).is_near(pitch, 1.0)
    expect F64(fitted(reading).roll - tilt.roll).is_near(roll, 1.0)
  }
}

test "well off a line in any direction, the depths set both slopes, as they do with no tilt" (
  seed: u32,
) {
  var rng = random.new(seed)
  line = Line { radians: within(180.0, edit rng).to_radians() }
  (real, tilt) = line.scene(within(24.0, edit rng), within(24.0, edit rng), 40, edit rng)
  scene = Scene { ..real, probes: line.probes(70 + rng.below(200), edit rng) }
  without = scene.read_still(none, 20)
  for i, reading in scene.read_still(tilt, 20) {
    // The two can round differently.
    expect (fitted(reading).pitch - fitted(without[i]).pitch).abs() <= 1
    expect (fitted(reading).roll - fitted(without[i]).roll).abs() <= 1
  }
}
