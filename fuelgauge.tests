import ./simulator { BoxTank, Condition, Plane, Rig }

const wing = BoxTank { length_mm: 1200, width_mm: 600, height_mm: 200 }
const wing_table = wing.survey(160)
const board = Circuit { reference_ff: 200_000, jitter_ticks: 4 }

const six_probes = [
  tube_at("a", -500, -220),
  tube_at("b", -420, 240),
  tube_at("c", -90, -60),
  tube_at("d", 130, 110),
  tube_at("e", 440, -240),
  tube_at("f", 510, 200),
]

fn tube_at(name: Str, x_mm: Position, y_mm: Position) -> Probe {
  Probe { name, x_mm, y_mm, bottom_mm: 5, length_mm: 190, dry_ff: 100_000, stray_ff: 20_000 }
}

fn wing_gauge(fuel: Fuel = avgas) -> Gauge { Gauge(wing_table, six_probes, board, fuel) }

fn rig_with(volume_ml: Milliliters, pitch: F64 = 0.0, roll: F64 = 0.0, fuel: Fuel = avgas) -> Rig {
  Rig(six_probes, board, fuel, wing.settle(volume_ml, pitch, roll))
}

fn Gauge.read_from(self, take rig: Rig, tilt: Tilt? = none) -> Reading {
  with ChargeTimer = take rig { @read(tilt) }
}

fn Reading.amount(self) -> Quantity {
  :quantity(found) = @outcome else panic("{self}")
  found
}

// Whether the bounds have the real volume, and the quantity is within a liter of it.
fn Reading.shows(self, volume_ml: Int) -> Bool {
  found = @amount()
  found.low_ml <= volume_ml <= found.high_ml and (found.best_ml - volume_ml).abs() <= 1000
}

test "the same fuel reads the same on any slope" {
  (volume, fuel) = (each(50_000, 72_000, 95_000), each(avgas, jet_a1, mogas))
  rig = rig_with(volume, each(-160.0, 0.0, 87.5), each(-52.4, 0.0, 160.0), fuel)
  reading = wing_gauge(fuel).read_from(rig)
  expect reading.shows(volume) and reading.excluded.is_empty()
  expect reading.amount().high_ml - reading.amount().low_ml < volume / 4
}

test "the gauge has to be told the fuel's type" {
  rig = rig_with(60_000, fuel: jet_a1)
  var gauge = wing_gauge(avgas)
  expect gauge.read_from(rig).amount().low_ml > 60_000
  gauge.fuel = jet_a1
  expect gauge.read_from(rig).shows(60_000)
}

test "an empty tank shows nothing, and a full one could be full" {
  (pitch, roll) = (each(0.0, 150.0), each(0.0, -80.0))
  empty = wing_gauge().read_from(rig_with(0, pitch, roll))
  expect empty.statuses.all(status => status is :dry(_))
  expect empty.amount().best_ml == 0 and empty.amount().surface is none
  expect empty.amount().high_ml < 15_000

  full = wing_gauge().read_from(rig_with(144_000, pitch, roll))
  expect full.statuses.all(status => status is :covered(_))
  expect full.amount().high_ml == 144_000 and full.amount().low_ml > 120_000
}

// README.md quotes these figures.
test "the quantity can jump up, within its bounds, as the first probe is uncovered" {
  expect "{wing_gauge().read_from(rig_with(138_000, 5.0, 5.0))}" == "136.2 L (128.4 to 144.0)"
  expect "{wing_gauge().read_from(rig_with(136_000, 5.0, 5.0))}" == "142.7 L (127.1 to 144.0)"
}

test "every set of failed probes is named, and three good ones are enough" {
  gauge = wing_gauge()
  (condition, fault) = each(
    (Condition.water(3.0), Fault.water),
    (Condition.broken_lead, Fault.open_circuit),
    (Condition.shorted, Fault.shorted),
  )

  for set in 0..64 {
    var rig = rig_with(70_000, 60.0, -30.0), expected = List<Exclusion>()
    for i, tube in six_probes {
      if (set >> i) & 1 == 0 { continue }
      rig.conditions[i] = condition
      expected.push(Exclusion { name: tube.name, fault })
    }

    reading = gauge.read_from(rig)
    expect reading.excluded == expected
    if expected.size <= 3 {
      expect reading.shows(70_000)
    } else {
      expect reading.outcome is :no_reading(:too_few_probes)
    }
  }
}

test "there's no reading without a reference" with ChargeTimer = rig_with(70_000) {
  ChargeTimer.time.answer_next(each(none, 0, 5))
  reading = wing_gauge().read()
  expect reading.outcome is :no_reading(:no_reference) and reading.excluded.size == 6
}

test "a reference that's just past its error is used" with ChargeTimer = rig_with(70_000) {
  ChargeTimer.time.answer_next(6)
  expect wing_gauge().read().statuses.all(status => status is not :excluded(:no_reference))
}

test "a gauge needs three to sixteen probes, with names of their own" {
  many = List.filled_by(17, i => tube_at("{i}", i, i * i))
  expect Gauge(wing_table, many[..each(3, 16)], board, avgas) succeeds
  expect Gauge(wing_table, many[..2], board, avgas) fails :too_few
  expect Gauge(wing_table, many, board, avgas) fails :too_many
  expect Gauge(wing_table, [many[0], many[1], many[0]], board, avgas) fails :same_name("0")
}

test "a trace of water is found by the other probes, and has no effect" {
  (index, gauge) = (each(0..6), wing_gauge())
  var rig = rig_with(60_000, 60.0, -30.0)
  rig.conditions[index] = :water(each(0.7, 0.9))
  fouled = gauge.read_from(rig)
  expect fouled.excluded == [Exclusion { name: six_probes[index].name, fault: :water }]
  expect fouled.shows(60_000)

  rig.conditions[index] = :broken_lead
  expect gauge.read_from(rig).outcome == fouled.outcome
  rig.conditions[index] = :sound
  expect gauge.read_from(rig).excluded.is_empty()
}

test "if either of two probes could be fouled, neither is trusted" {
  corners = [six_probes[0], six_probes[1], six_probes[4], six_probes[5]]
  var rig = Rig(corners, board, avgas, wing.settle(60_000))
  rig.conditions[each(0, 3)] = :water(0.7)
  expect "{Gauge(wing_table, corners, board, avgas).read_from(rig)}"
    == "no reading: too few good probes; a: may be fouled by water; f: may be fouled by water"
}

test "there's no reading if no one probe explains a disagreement" {
  var rig = rig_with(60_000)
  rig.conditions[0] = :water(1.0)
  rig.conditions[3] = :water(1.0)
  expect wing_gauge().read_from(rig).outcome is :no_reading(:probes_disagree)
}

test "there's no reading on a slope that's plainly steeper than the table's" {
  expect wing_gauge().read_from(rig_with(70_000, 0.0, 260.0)).outcome
    is :no_reading(:probes_disagree)
}

test "the fitted surface doesn't wet a dry probe" {
  spar = [tube_at("a", -500, 0), tube_at("b", 0, 10), tube_at("c", 500, 0)]
  rig = Rig(spar, board, avgas, wing.settle(56_300, -143.0, 152.0))
  reading = Gauge(wing_table, spar, board, avgas).read_from(rig)
  fitted = reading.amount().surface else panic("two probes are wet")
  expect reading.statuses[2] is :dry(_) and reading.shows(56_300)
  expect fitted.height_um(500, 0) <= reading.statuses[2].span().high
}

test "a missing reference comes before a steep tilt" with ChargeTimer = rig_with(70_000) {
  ChargeTimer.time.answer_next(none)
  reading = wing_gauge().read(Tilt { pitch: 5000, roll: 0, margin: 9 })
  expect reading.outcome is :no_reading(:no_reference) and reading.excluded.size == 6
}

const avgas_gauge = wing_gauge()

// A surface in sevenths, a batch of avgas in ten thousandths, and a probe with a trace of water.
type SceneLevel = Int where -500_000 <= it <= 2_000_000
type Batch = Int where 19_000 <= it <= 19_800
type ProbeNumber = Int where 0 <= it < 6
data Scene { level: SceneLevel, pitch: Slope, roll: Slope, batch: Batch, fouled: ProbeNumber }

// The rules in gauge_rules.stet would say nothing if no real probe met their conditions.
fn Scene.time(self, seed: u32) -> Timings {
  spec surface = ExactSurface { level_um: @level, pitch: @pitch, roll: @roll, unit: 7 }
  tested claim avgas_gauge.covers(surface)
  tested claim every i in 0..6 { avgas_gauge.is_sound(result, i, surface) == (i != @fouled) }
  tested claim avgas_gauge.sample(result, @fouled) is some(sample)
    and not sample.is_too_low(surface)

  plane = Plane { level_mm: F64(@level) / 7000.0, pitch: F64(@pitch) / 7.0, roll: F64(@roll) / 7.0 }
  var rig = Rig(six_probes, board, avgas, plane, seed)
  rig.permittivity = F64(@batch) / 10_000.0
  rig.conditions[@fouled] = :water(0.5)
  with ChargeTimer = take rig { avgas_gauge.measure() }
}

test "the proofs' idea of a sound probe is the simulator's" (scene: Scene, seed: u32) {
  expect avgas_gauge.interpret(scene.time(seed), none).outcome is not :no_reading(:probes_disagree)
}
