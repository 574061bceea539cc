// Fixed cases on the 144 L tank: what the gauge shows, and what it does about faults.
import ./demo/wing { chart, circuit, demo_probes, tube }
import ./simulator { Condition }
import ./tests/helpers { amount, fitted, read_from, shows }
import ./tests/scene { Scene, water }

test "the same fuel reads the same on any slope" {
  (volume_ml, fuel) = (each(50_000, 72_000, 95_000), each(avgas, jet_a1, mogas))
  (pitch, roll) = (each(-160.0, 0.0, 87.5), each(-52.4, 0.0, 160.0))
  reading = Scene { fuel, volume_ml, pitch, roll }.read()
  expect shows(reading, volume_ml) and reading.excluded.is_empty()
  expect amount(reading).high_ml - amount(reading).low_ml < volume_ml / 4
}

test "the gauge has to be told the fuel's type" {
  rig = Scene { fuel: jet_a1, volume_ml: 60_000 }.rig()
  var gauge = Gauge(chart, demo_probes, circuit, avgas)
  expect amount(read_from(gauge, rig)).low_ml > 60_000
  gauge.fuel = jet_a1
  expect shows(read_from(gauge, rig), 60_000)
}

test "an empty tank shows nothing, and a full one could be full" {
  (pitch, roll) = (each(0.0, 150.0), each(0.0, -80.0))
  empty = Scene { volume_ml: 0, pitch, roll }.read()
  expect empty.statuses.all(status => status is :dry(_))
  expect amount(empty).best_ml == 0 and amount(empty).surface is none
  expect amount(empty).high_ml < 15_000

  full = Scene { volume_ml: 144_000, pitch, roll }.read()
  expect full.statuses.all(status => status is :covered(_))
  expect amount(full).high_ml == 144_000 and amount(full).low_ml > 120_000
}

// README.md quotes these figures.
test "the quantity can jump up, within its bounds, as the first probe is uncovered" {
  high = Scene { volume_ml: 138_000, pitch: 5.0, roll: 5.0 }
  lower = Scene { ..high, volume_ml: 136_000 }
  expect "{high.read()}" == "136.2 L (128.4 to 144.0)"
  expect "{lower.read()}" == "142.7 L (127.1 to 144.0)"
}

test "every set of failed probes is named, and three good ones are enough" {
  scene = Scene { volume_ml: 70_000, pitch: 60.0, roll: -30.0 }
  gauge = scene.gauge()
  (condition, fault) = each(
    (Condition.water(3.0), Fault.water),
    (Condition.broken_lead, Fault.open_circuit),
    (Condition.shorted, Fault.shorted),
  )

  for set in 0..64 {
    var rig = scene.rig(), expected = List<Exclusion>()
    for i, failed in demo_probes {
      if (set >> i) & 1 == 0 { continue }
      rig.conditions[i] = condition
      expected.push(Exclusion { name: failed.name, fault })
    }

    reading = read_from(gauge, rig)
    expect reading.excluded == expected
    if expected.size <= 3 {
      expect shows(reading, 70_000)
    } else {
      expect reading.outcome is :no_reading(:too_few_probes)
    }
  }
}

const half_full = Scene { volume_ml: 70_000 }

test "there's no reading without a reference" with ChargeTimer = half_full.rig() {
  ChargeTimer.time.answer_next(each(none, 0, 5))
  reading = half_full.gauge().read()
  expect reading.outcome is :no_reading(:no_reference) and reading.excluded.size == 6
}

test "a reference that's just past its error is used" with ChargeTimer = half_full.rig() {
  ChargeTimer.time.answer_next(6)
  expect half_full.gauge().read().statuses.all(status => status is not :excluded(:no_reference))
}

test "a missing reference comes before a steep tilt" with ChargeTimer = half_full.rig() {
  ChargeTimer.time.answer_next(none)
  reading = half_full.gauge().read(Tilt { pitch: 5000, roll: 0, margin: 9 })
  expect reading.outcome is :no_reading(:no_reference) and reading.excluded.size == 6
}

test "a gauge needs three to sixteen probes, with names of their own" {
  many = List.filled_by(17, i => tube("{i}", i, i * i))
  expect Gauge(chart, many[..each(3, 16)], circuit, avgas) succeeds
  expect Gauge(chart, many[..2], circuit, avgas) fails :too_few
  expect Gauge(chart, many, circuit, avgas) fails :too_many
  expect Gauge(chart, [many[0], many[1], many[0]], circuit, avgas) fails :same_name("0")
}

test "a trace of water is found by the other probes, and has no effect" {
  scene = Scene { volume_ml: 60_000, pitch: 60.0, roll: -30.0 }
  (index, gauge) = (each(0..6), scene.gauge())
  var rig = scene.rig()
  rig.conditions[index] = :water(each(0.7, 0.9))
  fouled = read_from(gauge, rig)
  expect fouled.excluded == [Exclusion { name: demo_probes[index].name, fault: :water }]
  expect shows(fouled, 60_000)

  rig.conditions[index] = :broken_lead
  expect read_from(gauge, rig).outcome == fouled.outcome
  rig.conditions[index] = :sound
  expect read_from(gauge, rig).excluded.is_empty()
}

test "if either of two probes could be fouled, neither is trusted" {
  corners = [demo_probes[0], demo_probes[1], demo_probes[4], demo_probes[5]]
  scene = Scene { probes: corners, volume_ml: 60_000 }
  var rig = scene.rig()
  rig.conditions[each(0, 3)] = :water(0.7)
  expect "{read_from(scene.gauge(), rig)}"
    == "no reading: too few good probes; aft left: may be fouled by water; "
      + "front right: may be fouled by water"
}

test "there's no reading if no one probe explains a disagreement" {
  scene = Scene { volume_ml: 60_000, conditions: water([1.0, 0.0, 0.0, 1.0]) }
  expect scene.read().outcome is :no_reading(:probes_disagree)
}

test "there's no reading on a slope that's plainly steeper than the table's" {
  expect Scene { volume_ml: 70_000, roll: 260.0 }.read().outcome is :no_reading(:probes_disagree)
}

test "the fitted surface doesn't wet a dry probe" {
  spar = [tube("a", -500, 0), tube("b", 0, 10), tube("c", 500, 0)]
  reading = Scene { probes: spar, volume_ml: 56_300, pitch: -143.0, roll: 152.0 }.read()
  expect reading.statuses[2] is :dry(_) and shows(reading, 56_300)
  expect fitted(reading).height_um(500, 0) <= reading.statuses[2].span().high
}
