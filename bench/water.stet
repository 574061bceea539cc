// Measures how much water can pass for fuel on the 144 L tank, with a true tilt and without one.
// Each figure is the worst that it finds, and not a limit.
import ../demo/wing { chart, circuit, demo_probes, readme_probes, tank }
import ../fuelgauge { ChargeTimer, Gauge, Milliliters, Probe, Tilt, avgas }
import ../simulator { Rig }

const margin = 9

// Of the readings that use a fouled probe: the most water, and how far the quantity and the lower
// bound were above the real fuel.
data Worst { water_mm: F64 = 0.0, best_ml: Int = 0, low_ml: Int = 0 }

Worst is Shown {
  fn text(self) -> Text {
    (best, low) = (F64(@best_ml) / 1000.0, F64(@low_ml) / 1000.0)
    "{@water_mm.to_fixed(2)} mm, {best.to_fixed(1)} L (lower bound {low.to_fixed(1)} L)"
  }
}

// Tries every 0.05 mm of water, in each probe in turn or in all at once.
fn Worst.try_water(
  edit self,
  gauge: Gauge,
  edit rig: Rig,
  volume_ml: Int,
  tilt: Tilt?,
  in_all: Bool,
) {
  for fouled in 0..if in_all { 1 } else { rig.conditions.size } {
    for step in 1..=50 {
      water_mm = 0.05 * F64(step)
      for i in 0..rig.conditions.size {
        rig.conditions[i] = if in_all or i == fouled { :water(water_mm) } else { :sound }
      }

      reading = with ChargeTimer = edit rig { gauge.read(tilt) }
      :quantity(found) = reading.outcome else continue
      if not in_all and reading.statuses[fouled] is :excluded(_) { continue }
      @water_mm = max(@water_mm, water_mm)
      @best_ml = max(@best_ml, found.best_ml - volume_ml)
      @low_ml = max(@low_ml, found.low_ml - volume_ml)
    }
  }
}

// Each real slope is tried in the middle of its tilt, and at both ends.
fn measure(probes: [Probe], volume_ml: Milliliters, in_all: Bool) -> Text {
  gauge = Gauge(chart, probes, circuit, avgas)
  var with_tilt = Worst {}, without = Worst {}
  for pitch in -140..=140 by 20 {
    for roll in -140..=140 by 20 {
      var rig = Rig(probes, circuit, avgas, tank.settle(volume_ml, F64(pitch), F64(roll)))
      without.try_water(gauge, edit rig, volume_ml, none, in_all)
      for along in [-margin, 0, margin] {
        for across in [-margin, 0, margin] {
          tilt = Tilt { pitch: pitch + along, roll: roll + across, margin }
          with_tilt.try_water(gauge, edit rig, volume_ml, tilt, in_all)
        }
      }
    }
  }

  "{with_tilt} with a tilt; {without} without"
}

fn main() {
  for probes in [demo_probes, readme_probes] {
    for in_all in [false, true] {
      for liters in [0, 10, 60, 120] {
        place = if in_all { "all" } else { "one" }
        Console.print(
          "{place} of {probes.size}, {liters} L: {measure(probes, liters * 1000, in_all)}"
        )
      }
    }
  }
}
