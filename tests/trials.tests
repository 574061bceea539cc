// Draws a box tank and its gauge at random, and a hundred trials to read in it.
import random
import ../fuelgauge { Circuit, Fuel, Gauge, Grid, Probe, Tilt, avgas, jet_a1, mogas }
import ../simulator { BoxTank, Rig }
import ./helpers { nearest_int }

// The rig has a volume, a batch of fuel, a clock and a slope of its own. `mirror` is the same
// gauge, with its probes in the opposite order.
pub data Trial {
  gauge: Gauge,
  mirror: Gauge,
  grid: Grid,
  probes: List<Probe>,
  rig: Rig,
  volume_ml: Int,
}

// The ends of a range are where bounds break, so each comes up a quarter of the time.
fn draw(edit rng: random.Rng, low: Int, high: Int) -> F64 {
  F64(low) + F64(high - low) * (rng.float() * 2.0 - 0.5).clamp(0.0, 1.0)
}

pub fn trials(seed: u32) -> List<Trial> {
  var rng = random.new(seed)
  tank = BoxTank {
    length_mm: 200 + rng.below(2000),
    width_mm: 200 + rng.below(1000),
    height_mm: 60 + rng.below(500),
  }

  probes = List.filled_by(3 + rng.below(7), i => {
    bottom_mm = rng.below(tank.height_mm / 3)
    Probe {
      name: "{i}",
      x_mm: rng.below(tank.length_mm) - tank.length_mm / 2,
      y_mm: rng.below(tank.width_mm) - tank.width_mm / 2,
      bottom_mm,
      length_mm: tank.height_mm - bottom_mm - rng.below(tank.height_mm / 3),
      dry_ff: 20_000 + rng.below(200_000),
      stray_ff: rng.below(100_000),
    }
  })

  circuit = Circuit { reference_ff: 50_000 + rng.below(400_000), jitter_ticks: u16(rng.below(8)) }
  fuel = [avgas, jet_a1, mogas, Fuel { lowest: 2000, highest: 2000 }][rng.below(4)]
  steepest = 20 + rng.below(300)
  chart = tank.survey(steepest)
  gauge = Gauge(chart, probes, circuit, fuel)
  mirror = Gauge(chart, probes.reversed(), circuit, fuel)
  List.filled_by(100, i => {
    volume_ml = (rng.below(24) - 2).clamp(0, 19) * tank.capacity_ml() / 19
    (pitch, roll) = (draw(edit rng, -steepest, steepest), draw(edit rng, -steepest, steepest))
    var rig = Rig(probes, circuit, fuel, tank.settle(volume_ml, pitch, roll), i)
    rig.permittivity = draw(edit rng, fuel.lowest, fuel.highest) / 1000.0
    rig.ticks_per_pf = draw(edit rng, 30, 2000)
    Trial { gauge, mirror, grid: chart.grid, probes, rig, volume_ml }
  })
}

// A true tilt. The real slopes are often at its very ends, and it's often beyond the table.
pub fn Trial.true_tilt(self, edit rng: random.Rng) -> Tilt {
  margin = [1, 9, 9, 40][rng.below(4)]
  [pitch, roll] = [@rig.surface.pitch, @rig.surface.roll].map(slope => {
    (low, high) = (nearest_int(slope.ceil()) - margin, nearest_int(slope.floor()) + margin)
    nearest_int(draw(edit rng, low, high))
  }) else panic("there are two slopes")

  Tilt { pitch, roll, margin }
}

// The trial's rig, with traces of water in any number of its probes.
pub fn Trial.fouled_rig(self, edit rng: random.Rng) -> Rig {
  var rig = @rig
  for _ in 0..1 + rng.below(rig.conditions.size) {
    rig.conditions[rng.below(rig.conditions.size)] = :water(0.02 * F64(1.1).powi(rng.below(50)))
  }

  rig
}
