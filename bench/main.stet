// Times a reading, from the smallest gauge to the largest. The simulated timer's work is included.
import extra/timing
import ../demo/wing { chart, circuit, tank, tube }
import ../fuelgauge { ChargeTimer, Gauge, Tilt, avgas }
import ../simulator { Rig }

data Case { name: Text, gauge: Gauge, rig: Rig }

fn cases_with(count: Size) -> List<Case> {
  probes =
    List.filled_by(count, i => tube("{i}", i * 1000 / (count - 1) - 500, i * 309 % 500 - 250))
  gauge = Gauge(chart, probes, circuit, avgas)
  states = [("half full", 70_000, 0.0), ("fouled", 70_000, 0.8), ("empty", 0, 0.0)]
  states.map(((state, volume_ml, water_mm)) => {
    var rig = Rig(probes, circuit, avgas, tank.settle(volume_ml, 60.0, -30.0))
    rig.conditions[0] = :water(water_mm)
    Case { name: "{count} probes, {state}", gauge, rig }
  })
}

fn main() {
  var cases = [3, 6, 16].flat_map(count => cases_with(count))
  report = timing.run((edit bench) => {
    for edit case in cases {
      bench.time(case.name, timing.inputs([case.gauge]), gauge => {
        with ChargeTimer = edit case.rig { gauge.read() }
      })

      bench.time("{case.name}, with a tilt", timing.inputs([case.gauge]), gauge => {
        with ChargeTimer = edit case.rig { gauge.read(Tilt { pitch: 60, roll: -30, margin: 9 }) }
      })
    }
  })

  Console.print(report.text())
}
