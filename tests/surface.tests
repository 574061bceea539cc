// The surface that's fitted with a tilt, on the 144 L tank.
import ../fuelgauge { ChargeTimer, Gauge, Probe, Quantity, Reading, Surface, Tilt, avgas }
import ../simulator { Plane, Rig }
import ./wing { chart, circuit, demo_probes, tank, wall_probes }

// Only the timer's jitter changes from one reading to the next.
fn read_still(probes: [Probe], surface: Plane, tilt: Tilt?, count: Size = 200) -> List<Reading> {
  gauge = Gauge(chart, probes, circuit, avgas)
  with ChargeTimer = Rig(probes, circuit, avgas, surface) {
    List.filled_by(count, _ => gauge.read(tilt))
  }
}

fn amount(reading: Reading) -> Quantity {
  :quantity(found) = reading.outcome else panic("{reading}")
  found
}

fn fitted(reading: Reading) -> Surface { amount(reading).surface else panic("no probe is wet") }

test "a still tank doesn't wander when its probes are nearly in a line" {
  probes = wall_probes(each(-200, -199, -197, -190, -180))
  tilt = Tilt { pitch: 0, roll: 0, margin: each(9, 40) }
  for reading in read_still(probes, tank.settle(10_000), tilt) {
    expect fitted(reading).roll == 0
    expect 9800 <= amount(reading).best_ml <= 10_200
  }
}

test "probes that are nearly in a line still set the slope along it" {
  tilt = Tilt { pitch: 5, roll: 0, margin: 9 }
  for reading in read_still(wall_probes(), tank.settle(10_000), tilt) {
    expect fitted(reading).pitch.abs() <= 1 and fitted(reading).roll == 0
    expect 9800 <= amount(reading).best_ml <= 10_200
  }
}

test "probes that are spread out set both slopes" {
  tilt = Tilt { pitch: 30, roll: -30, margin: 40 }
  for reading in read_still(demo_probes, tank.settle(60_000), tilt) {
    expect fitted(reading).pitch.abs() <= 1 and fitted(reading).roll.abs() <= 1
    expect 59_800 <= amount(reading).best_ml <= 60_200
  }
}
