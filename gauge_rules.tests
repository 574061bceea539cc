// Checks that the proofs' model of a probe agrees with the simulator.
import ./demo/wing { chart, circuit, demo_probes }
import ./simulator { Plane, Rig }

const avgas_gauge = Gauge(chart, demo_probes, circuit, avgas)

// A surface in sevenths, a batch of avgas in ten thousandths, and a probe with a trace of water.
type LevelInSevenths = Int where -500_000 <= it <= 2_000_000
type Batch = Int where 19_000 <= it <= 19_800
type ProbeNumber = Int where 0 <= it < 6
data Truth { level: LevelInSevenths, pitch: Slope, roll: Slope, batch: Batch, fouled: ProbeNumber }

// The rules in gauge_rules.stet would say nothing if no real probe met their conditions.
fn Truth.time(self, seed: u32) -> Timings {
  spec surface = ExactSurface { level_um: @level, pitch: @pitch, roll: @roll, unit: 7 }
  tested claim avgas_gauge.covers(surface)
  tested claim every i in 0..6 { avgas_gauge.is_sound(result, i, surface) == (i != @fouled) }
  tested claim avgas_gauge.sample(result, @fouled) is some(sample)
    and not sample.is_too_low(surface)

  plane = Plane { level_mm: F64(@level) / 7000.0, pitch: F64(@pitch) / 7.0, roll: F64(@roll) / 7.0 }
  var rig = Rig(demo_probes, circuit, avgas, plane, seed)
  rig.permittivity = F64(@batch) / 10_000.0
  rig.conditions[@fouled] = :water(0.5)
  with ChargeTimer = take rig { avgas_gauge.measure() }
}

test "the proofs' idea of a sound probe is the simulator's" (truth: Truth, seed: u32) {
  expect avgas_gauge.interpret(truth.time(seed), none).outcome is not :no_reading(:probes_disagree)
}
