// Times a reading, from the smallest gauge to the largest. The simulated timer's work is included.
import extra/timing
import ../fuelgauge { ChargeTimer, Circuit, Gauge, Probe, Tilt, avgas }
import ../simulator { BoxTank, Rig }

const tank = BoxTank { length_mm: 1200, width_mm: 600, height_mm: 200 }
const circuit = Circuit { reference_ff: 200_000, jitter_ticks: 4 }

data Case { name: Text, gauge: Gauge, rig: Rig }

fn cases_with(count: Size) -> List<Case> {
  probes = List.filled_by(count, i => Probe {
    name: "{i}",
    x_mm: i * 1000 / (count - 1) - 500,
    y_mm: i * 309 % 500 - 250,
    bottom_mm: 5,
    length_mm: 190,
    dry_ff: 100_000,
  })

  gauge = Gauge(tank.survey(160), probes, circuit, avgas)
  states = [("half full", 70_000, 0.0), ("fouled", 70_000, 0.8), ("empty", 0, 0.0)]
  states.map(((state, volume_ml, water_mm)) => {
    var rig = Rig(probes, circuit, avgas, tank.settle(volume_ml, 60.0, -30.0))
    rig.conditions[0] = :water(water_mm)
    Case { name: "{count} probes, {state}", gauge, rig }
  })
}

fn main() {
  var cases = [3, 6, 16].flat_map(count => cases_with(count))
  report = timing.run((edit bench) => {
    for edit case in cases {
      bench.time(case.name, timing.inputs([case.gauge]), gauge => {
        with ChargeTimer = edit case.rig { gauge.read() }
      })

      bench.time("{case.name}, with a tilt", timing.inputs([case.gauge]), gauge => {
        with ChargeTimer = edit case.rig { gauge.read(Tilt { pitch: 60, roll: -30, margin: 9 }) }
      })
    }
  })

  Console.print(report.text())
}
