import ./simulator { BoxTank, Condition, Rig }

const wing = BoxTank { length_mm: 1200, width_mm: 600, height_mm: 200 }
const wing_table = wing.survey(160)
const board = Circuit { reference_ff: 200_000, jitter_ticks: 4 }

const six_probes = [
  tube_at("a", -500, -220),
  tube_at("b", -420, 240),
  tube_at("c", -90, -60),
  tube_at("d", 130, 110),
  tube_at("e", 440, -240),
  tube_at("f", 510, 200),
]

fn tube_at(name: Str, x_mm: Position, y_mm: Position) -> Probe {
  Probe { name, x_mm, y_mm, bottom_mm: 5, length_mm: 190, dry_ff: 100_000, stray_ff: 20_000 }
}

fn wing_gauge(fuel: Fuel = avgas) -> Gauge { Gauge(wing_table, six_probes, board, fuel) }

fn rig_with(volume_ml: Milliliters, pitch: F64 = 0.0, roll: F64 = 0.0, fuel: Fuel = avgas) -> Rig {
  Rig(six_probes, board, fuel, wing.settle(volume_ml, pitch, roll))
}

fn Gauge.read_from(self, take rig: Rig) -> Reading {
  with ChargeTimer = take rig { @read() }
}

fn Reading.amount(self) -> Quantity {
  :quantity(found) = @outcome else panic("{self}")
  found
}

// Whether the bounds have the real volume, and the quantity is within a liter of it.
fn Reading.shows(self, volume_ml: Int) -> Bool {
  found = @amount()
  found.low_ml <= volume_ml <= found.high_ml and (found.best_ml - volume_ml).abs() <= 1000
}

test "the same fuel reads the same on any slope" {
  (volume, fuel) = (each(50_000, 72_000, 95_000), each(avgas, jet_a1, mogas))
  rig = rig_with(volume, each(-160.0, 0.0, 87.5), each(-52.4, 0.0, 160.0), fuel)
  reading = wing_gauge(fuel).read_from(rig)
  expect reading.shows(volume) and reading.excluded.is_empty()
  expect reading.amount().high_ml - reading.amount().low_ml < volume / 4
}

test "the gauge has to be told the fuel's type" {
  rig = rig_with(60_000, fuel: jet_a1)
  var gauge = wing_gauge(avgas)
  expect gauge.read_from(rig).amount().low_ml > 60_000
  gauge.fuel = jet_a1
  expect gauge.read_from(rig).shows(60_000)
}

test "an empty tank shows nothing, and a full one could be full" {
  (pitch, roll) = (each(0.0, 150.0), each(0.0, -80.0))
  empty = wing_gauge().read_from(rig_with(0, pitch, roll))
  expect empty.statuses.all(status => status is :dry(_))
  expect empty.amount().best_ml == 0 and empty.amount().surface is none
  expect empty.amount().high_ml < 15_000

  full = wing_gauge().read_from(rig_with(144_000, pitch, roll))
  expect full.statuses.all(status => status is :covered(_))
  expect full.amount().high_ml == 144_000 and full.amount().low_ml > 120_000
}

test "every set of failed probes is named, and three good ones are enough" {
  gauge = wing_gauge()
  (condition, fault) = each(
    (Condition.water(3.0), Fault.water),
    (Condition.broken_lead, Fault.open_circuit),
    (Condition.shorted, Fault.shorted),
  )

  for set in 0..64 {
    var rig = rig_with(70_000, 60.0, -30.0), expected = List<Exclusion>()
    for i, tube in six_probes {
      if (set >> i) & 1 == 0 { continue }
      rig.conditions[i] = condition
      expected.push(Exclusion { name: tube.name, fault })
    }

    reading = gauge.read_from(rig)
    expect reading.excluded == expected
    if expected.size <= 3 {
      expect reading.shows(70_000)
    } else {
      expect reading.outcome is :no_reading(:too_few_probes)
    }
  }
}

test "there's no reading without a reference" with ChargeTimer = rig_with(70_000) {
  ChargeTimer.time.answer_next(each(none, 0, 5))
  reading = wing_gauge().read()
  expect reading.outcome is :no_reading(:no_reference) and reading.excluded.size == 6
}

test "a gauge needs three to sixteen probes, with names of their own" {
  many = List.filled_by(17, i => tube_at("{i}", i, i * i))
  expect Gauge(wing_table, many[..each(3, 16)], board, avgas) succeeds
  expect Gauge(wing_table, many[..2], board, avgas) fails :too_few
  expect Gauge(wing_table, many, board, avgas) fails :too_many
  expect Gauge(wing_table, [many[0], many[1], many[0]], board, avgas) fails :same_name("0")
}
