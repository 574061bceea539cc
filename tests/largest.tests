// Gauges whose sizes and counts are at the limits of their types.
import ../driver/envelope { max_probes }
import ../fuelgauge { Circuit, Fuel, Gauge, Probe, Tilt }
import ../simulator { BoxTank, Rig }
import ./helpers { amount, read_from }

type Probes = List<Probe> where 3 <= it.size <= max_probes

const largest = BoxTank { length_mm: 10_000, width_mm: 10_000, height_mm: 10_000 }
const largest_table = largest.survey(1000)

fn largest_gauge(probes: Probes, circuit: Circuit, fuel: Fuel) -> Gauge {
  named = List.filled_by(probes.size, i => Probe { ..probes[i], name: "{i}" })
  Gauge(largest_table, named, circuit, fuel)
}

// Nothing provides the timer, so its counts are generated too.
test "any counts from any probes give a reading" (
  probes: Probes,
  circuit: Circuit,
  fuel: Fuel,
  tilt: Tilt,
) {
  gauge = largest_gauge(probes, circuit, fuel)
  expect gauge.read().statuses.size == probes.size
  expect gauge.read(tilt).statuses.size == probes.size
}

test "the bounds hold with every size at its limit" {
  ends = [-10_000, -3000, 4000, 10_000]
  probes = List.filled_by(max_probes, i => Probe {
    name: "",
    x_mm: ends[i % 4],
    y_mm: ends[i / 4],
    bottom_mm: (i % 3 - 1) * 10_000,
    length_mm: 10_000,
    dry_ff: 10_000_000,
    stray_ff: 10_000_000,
  })

  circuit = Circuit { reference_ff: 10_000_000, jitter_ticks: each(0, 0xffff) }
  fuel = Fuel { lowest: 9990, highest: 10_000 }
  volume = each(0, 400_000_000, 1_000_000_000)
  var rig =
    Rig(probes, circuit, fuel, largest.settle(volume, each(-1000.0, 0.0), each(1000.0, 3.5)))
  rig.ticks_per_pf = 39_000.0
  gauge = largest_gauge(probes, circuit, fuel)
  widest = Tilt { pitch: 0, roll: 0, margin: 1000 }
  for reading in [read_from(gauge, rig), read_from(gauge, rig, widest)] {
    expect reading.excluded.is_empty()
    expect amount(reading).low_ml <= volume <= amount(reading).high_ml

    // The slowest needle, from either end of the tank, still ends within those bounds.
    for last_ml in [0, 1_000_000_000] {
      shown_ml = amount(reading.damped(last_ml, 100)).best_ml
      expect amount(reading).low_ml <= shown_ml <= amount(reading).high_ml
    }
  }
}
