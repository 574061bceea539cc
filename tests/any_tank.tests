// What has to hold in any box tank, with any probes. trials.tests draws them.
import random
import ../driver/geometry { max_level_um }
import ../fuelgauge { Channel, ChargeTimer, Gauge, Probe, Reading, Status, Surface, Tilt }
import ../simulator { Condition, Rig }
import ./helpers { amount, read_from }
import ./trials { trials }

test "sound probes are all used, and the bounds have the real volume" (seed: u32) {
  for trial in trials(seed) {
    reading = read_from(trial.gauge, trial.rig)
    expect reading.excluded.is_empty()
    expect amount(reading).low_ml <= trial.volume_ml <= amount(reading).high_ml

    for i, tube in trial.probes {
      height = trial.rig.surface.height_mm(F64(tube.x_mm), F64(tube.y_mm))
      span = reading.statuses[i].span()
      expect F64(span.low) <= height * 1000.0 <= F64(span.high)
      if reading.statuses[i] is :wet(_, _) {
        expect F64(tube.bottom_mm) < height < F64(tube.bottom_mm + tube.length_mm)
      }
    }
  }
}

// A Surface has whole slopes, so it may have to miss by what half of one changes across the tank.
test "every dry or covered probe bounds the fitted surface" (seed: u32) {
  for trial in trials(seed) {
    reading = read_from(trial.gauge, trial.rig)
    fitted = amount(reading).surface else continue
    var slack_um = 0
    for tube in trial.probes { slack_um = max(slack_um, tube.x_mm.abs() + tube.y_mm.abs()) }
    for i, tube in trial.probes {
      height = fitted.height_um(tube.x_mm, tube.y_mm)
      if reading.statuses[i] is :dry(high) { expect height <= high + slack_um }
      if reading.statuses[i] is :covered(low) { expect height >= low - slack_um }
    }
  }
}

// Water that passes for fuel excludes nothing, and no gauge could tell it from a sound tank.
test "a sound probe is never dropped in place of the fouled one" (seed: u32) {
  for i, trial in trials(seed) {
    var rig = trial.rig
    fouled = i % rig.conditions.size
    rig.conditions[fouled] = :water(0.01 * F64(1.08).powi(i))
    reading = read_from(trial.gauge, rig)
    expect reading.outcome is not :no_reading(:probes_disagree)

    // The last few have over 10 mm of water, which outweighs the longest tube full of fuel.
    if reading.excluded.is_empty() and i < 90 { continue }
    expect reading.statuses[fouled] is :excluded(:water | :suspect)
    if reading.outcome is :quantity(found) {
      expect found.low_ml <= trial.volume_ml <= found.high_ml
    }
  }
}

test "with several bad probes, only those still in use can spoil the quantity" (seed: u32) {
  var rng = random.new(seed)
  for trial in trials(seed) {
    var rig = trial.rig
    for _ in 0..2 + rng.below(3) {
      water = Condition.water(0.05 * F64(1.1).powi(rng.below(50)))
      rig.conditions[rng.below(rig.conditions.size)] = if rng.below(5) == 0 {
        :broken_lead
      } else {
        water
      }
    }

    reading = read_from(trial.gauge, rig)
    for i, status in reading.statuses {
      if status is :excluded(_) { rig.conditions[i] = :broken_lead }
    }

    :quantity(found) = reading.outcome else continue
    expect amount(read_from(trial.gauge, rig)) == found
    if not rig.conditions.any(condition => condition is :water(_)) {
      expect found.low_ml <= trial.volume_ml <= found.high_ml
    }
  }
}

test "a true tilt keeps sound probes and the real volume, and never widens the bounds" (seed: u32) {
  var rng = random.new(seed)
  for trial in trials(seed) {
    tilt = trial.true_tilt(edit rng)
    reading = read_from(trial.gauge, trial.rig, tilt)
    expect reading.excluded.is_empty()

    grid = trial.grid
    is_covered = grid.covers(tilt.pitch.abs() + tilt.margin, tilt.roll.abs() + tilt.margin)
    expect (reading.outcome is :no_reading(:too_steep)) == not is_covered
    if not is_covered { continue }

    (found, without) = (amount(reading), amount(read_from(trial.gauge, trial.rig)))
    expect without.low_ml <= found.low_ml <= trial.volume_ml <= found.high_ml <= without.high_ml
    if found.surface is some(fitted) {
      expect max((fitted.pitch - tilt.pitch).abs(), (fitted.roll - tilt.roll).abs()) <= tilt.margin
    }
  }
}

// How far the surface is outside the span of the probe that it misses most.
fn miss_um(surface: Surface, probes: [Probe], statuses: [Status]) -> Int {
  var worst = 0
  for i, tube in probes {
    (height, span) = (surface.height_um(tube.x_mm, tube.y_mm), statuses[i].span())
    worst = max(worst, max(span.low - height, height - span.high))
  }

  worst
}

// Tries every whole slope within the tilt, at the lowest level that no probe is above.
fn can_agree(tilt: Tilt, probes: [Probe], statuses: [Status]) -> Bool {
  for pitch in tilt.pitch - tilt.margin..=tilt.pitch + tilt.margin {
    for roll in tilt.roll - tilt.margin..=tilt.roll + tilt.margin {
      var level_um = -max_level_um
      for i, tube in probes {
        level_um = max(level_um, statuses[i].span().low - pitch * tube.x_mm - roll * tube.y_mm)
      }

      if miss_um(Surface { level_um, pitch, roll }, probes, statuses) == 0 { return true }
    }
  }

  false
}

test "with a tilt, the fit only misses a probe if whole slopes must, and not by much" (seed: u32) {
  set_time_limit(120s)
  var rng = random.new(seed)
  for trial in trials(seed) {
    (probes, tilt) = (trial.probes, trial.true_tilt(edit rng))
    rig = if rng.below(2) == 0 { trial.rig } else { trial.fouled_rig(edit rng) }
    reading = read_from(trial.gauge, rig, tilt)
    :quantity(found) = reading.outcome else continue
    missed_um = miss_um(found.surface else continue, probes, reading.statuses)
    if missed_um == 0 { continue }

    expect not can_agree(tilt, probes, reading.statuses)
    expect probes.any(tube => missed_um <= tube.x_mm.abs() + tube.y_mm.abs())
  }
}

test "with a true tilt, no sound probe is called fouled, however many hold water" (seed: u32) {
  var rng = random.new(seed)
  for trial in trials(seed) {
    rig = trial.fouled_rig(edit rng)
    reading = read_from(trial.gauge, rig, trial.true_tilt(edit rng))
    var uses_water = false
    for i, status in reading.statuses {
      if rig.conditions[i] is :sound {
        expect status is not :excluded(:water)
      } else if status is not :excluded(_) {
        uses_water = true
      }
    }

    if reading.outcome is :quantity(found) and not uses_water {
      expect found.low_ml <= trial.volume_ml <= found.high_ml
    }
  }
}

// A timer that gives the same counts each time, so that a test can reorder or change them.
data Counts { reference: u32?, probes: List<u32?> }

Counts is ChargeTimer {
  fn time(self, channel: Channel) -> u32? {
    match channel {
      :reference => @reference
      :probe(i) => @probes[i]
    }
  }
}

fn counts_of(take rig: Rig) -> Counts {
  size = rig.conditions.size
  with ChargeTimer = take rig {
    Counts {
      reference: ChargeTimer.time(:reference),
      probes: List.filled_by(size, i => ChargeTimer.time(:probe(i))),
    }
  }
}

fn Counts.read_by(self, gauge: Gauge, tilt: Tilt) -> Reading {
  with ChargeTimer = self { gauge.read(tilt) }
}

test "with a tilt, true or not, neither the probes' order nor the excluded ones matter" (
  seed: u32,
) {
  var rng = random.new(seed)
  for trial in trials(seed) {
    true_tilt = trial.true_tilt(edit rng)
    tilt = Tilt { ..true_tilt, pitch: true_tilt.pitch / (1 + rng.below(2)) }
    var counts = counts_of(trial.fouled_rig(edit rng))
    reading = counts.read_by(trial.gauge, tilt)

    mirrored = Counts { ..counts, probes: counts.probes.reversed() }
    expect mirrored.read_by(trial.mirror, tilt).statuses.reversed() == reading.statuses

    :quantity(found) = reading.outcome else continue
    for i, status in reading.statuses {
      if status is :excluded(_) { counts.probes[i] = none }
    }

    expect amount(counts.read_by(trial.gauge, tilt)) == found
  }
}
