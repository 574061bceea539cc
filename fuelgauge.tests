import random
import ./simulator { BoxTank, Condition, Plane, Rig }

const wing = BoxTank { length_mm: 1200, width_mm: 600, height_mm: 200 }
const wing_table = wing.survey(160)
const board = Circuit { reference_ff: 200_000, jitter_ticks: 4 }

const six_probes = [
  tube_at("a", -500, -220),
  tube_at("b", -420, 240),
  tube_at("c", -90, -60),
  tube_at("d", 130, 110),
  tube_at("e", 440, -240),
  tube_at("f", 510, 200),
]

fn tube_at(name: Str, x_mm: Position, y_mm: Position) -> Probe {
  Probe { name, x_mm, y_mm, bottom_mm: 5, length_mm: 190, dry_ff: 100_000, stray_ff: 20_000 }
}

fn wing_gauge(fuel: Fuel = avgas) -> Gauge { Gauge(wing_table, six_probes, board, fuel) }

fn rig_with(volume_ml: Milliliters, pitch: F64 = 0.0, roll: F64 = 0.0, fuel: Fuel = avgas) -> Rig {
  Rig(six_probes, board, fuel, wing.settle(volume_ml, pitch, roll))
}

fn Gauge.read_from(self, take rig: Rig, tilt: Tilt? = none) -> Reading {
  with ChargeTimer = take rig { @read(tilt) }
}

fn Reading.amount(self) -> Quantity {
  :quantity(found) = @outcome else panic("{self}")
  found
}

// Whether the bounds have the real volume, and the quantity is within a liter of it.
fn Reading.shows(self, volume_ml: Int) -> Bool {
  found = @amount()
  found.low_ml <= volume_ml <= found.high_ml and (found.best_ml - volume_ml).abs() <= 1000
}

test "the same fuel reads the same on any slope" {
  (volume, fuel) = (each(50_000, 72_000, 95_000), each(avgas, jet_a1, mogas))
  rig = rig_with(volume, each(-160.0, 0.0, 87.5), each(-52.4, 0.0, 160.0), fuel)
  reading = wing_gauge(fuel).read_from(rig)
  expect reading.shows(volume) and reading.excluded.is_empty()
  expect reading.amount().high_ml - reading.amount().low_ml < volume / 4
}

test "the gauge has to be told the fuel's type" {
  rig = rig_with(60_000, fuel: jet_a1)
  var gauge = wing_gauge(avgas)
  expect gauge.read_from(rig).amount().low_ml > 60_000
  gauge.fuel = jet_a1
  expect gauge.read_from(rig).shows(60_000)
}

test "an empty tank shows nothing, and a full one could be full" {
  (pitch, roll) = (each(0.0, 150.0), each(0.0, -80.0))
  empty = wing_gauge().read_from(rig_with(0, pitch, roll))
  expect empty.statuses.all(status => status is :dry(_))
  expect empty.amount().best_ml == 0 and empty.amount().surface is none
  expect empty.amount().high_ml < 15_000

  full = wing_gauge().read_from(rig_with(144_000, pitch, roll))
  expect full.statuses.all(status => status is :covered(_))
  expect full.amount().high_ml == 144_000 and full.amount().low_ml > 120_000
}

// README.md quotes these figures.
test "the quantity can jump up, within its bounds, as the first probe is uncovered" {
  expect "{wing_gauge().read_from(rig_with(138_000, 5.0, 5.0))}" == "136.2 L (128.4 to 144.0)"
  expect "{wing_gauge().read_from(rig_with(136_000, 5.0, 5.0))}" == "142.7 L (127.1 to 144.0)"
}

test "every set of failed probes is named, and three good ones are enough" {
  gauge = wing_gauge()
  (condition, fault) = each(
    (Condition.water(3.0), Fault.water),
    (Condition.broken_lead, Fault.open_circuit),
    (Condition.shorted, Fault.shorted),
  )

  for set in 0..64 {
    var rig = rig_with(70_000, 60.0, -30.0), expected = List<Exclusion>()
    for i, tube in six_probes {
      if (set >> i) & 1 == 0 { continue }
      rig.conditions[i] = condition
      expected.push(Exclusion { name: tube.name, fault })
    }

    reading = gauge.read_from(rig)
    expect reading.excluded == expected
    if expected.size <= 3 {
      expect reading.shows(70_000)
    } else {
      expect reading.outcome is :no_reading(:too_few_probes)
    }
  }
}

test "there's no reading without a reference" with ChargeTimer = rig_with(70_000) {
  ChargeTimer.time.answer_next(each(none, 0, 5))
  reading = wing_gauge().read()
  expect reading.outcome is :no_reading(:no_reference) and reading.excluded.size == 6
}

test "a reference that's just past its error is used" with ChargeTimer = rig_with(70_000) {
  ChargeTimer.time.answer_next(6)
  expect wing_gauge().read().statuses.all(status => status is not :excluded(:no_reference))
}

test "a gauge needs three to sixteen probes, with names of their own" {
  many = List.filled_by(17, i => tube_at("{i}", i, i * i))
  expect Gauge(wing_table, many[..each(3, 16)], board, avgas) succeeds
  expect Gauge(wing_table, many[..2], board, avgas) fails :too_few
  expect Gauge(wing_table, many, board, avgas) fails :too_many
  expect Gauge(wing_table, [many[0], many[1], many[0]], board, avgas) fails :same_name("0")
}

test "a trace of water is found by the other probes, and has no effect" {
  (index, gauge) = (each(0..6), wing_gauge())
  var rig = rig_with(60_000, 60.0, -30.0)
  rig.conditions[index] = :water(each(0.7, 0.9))
  fouled = gauge.read_from(rig)
  expect fouled.excluded == [Exclusion { name: six_probes[index].name, fault: :water }]
  expect fouled.shows(60_000)

  rig.conditions[index] = :broken_lead
  expect gauge.read_from(rig).outcome == fouled.outcome
  rig.conditions[index] = :sound
  expect gauge.read_from(rig).excluded.is_empty()
}

test "if either of two probes could be fouled, neither is trusted" {
  corners = [six_probes[0], six_probes[1], six_probes[4], six_probes[5]]
  var rig = Rig(corners, board, avgas, wing.settle(60_000))
  rig.conditions[each(0, 3)] = :water(0.7)
  expect "{Gauge(wing_table, corners, board, avgas).read_from(rig)}"
    == "no reading: too few good probes; a: may be fouled by water; f: may be fouled by water"
}

test "there's no reading if no one probe explains a disagreement" {
  var rig = rig_with(60_000)
  rig.conditions[0] = :water(1.0)
  rig.conditions[3] = :water(1.0)
  expect wing_gauge().read_from(rig).outcome is :no_reading(:probes_disagree)
}

test "there's no reading on a slope that's plainly steeper than the table's" {
  expect wing_gauge().read_from(rig_with(70_000, 0.0, 260.0)).outcome
    is :no_reading(:probes_disagree)
}

test "the fitted surface doesn't wet a dry probe" {
  spar = [tube_at("a", -500, 0), tube_at("b", 0, 10), tube_at("c", 500, 0)]
  rig = Rig(spar, board, avgas, wing.settle(56_300, -143.0, 152.0))
  reading = Gauge(wing_table, spar, board, avgas).read_from(rig)
  fitted = reading.amount().surface else panic("two probes are wet")
  expect reading.statuses[2] is :dry(_) and reading.shows(56_300)
  expect fitted.height_um(500, 0) <= reading.statuses[2].span().high
}

// A tank, its probes, a circuit, a batch of fuel and a slope, all drawn at random.
data Trial { gauge: Gauge, rig: Rig, volume_ml: Int }

// The ends of a range are where bounds break, so each comes up a quarter of the time.
fn draw(edit rng: random.Rng, low: Int, high: Int) -> F64 {
  F64(low) + F64(high - low) * (rng.float() * 2.0 - 0.5).clamp(0.0, 1.0)
}

fn trials(seed: u32) -> List<Trial> {
  var rng = random.new(seed)
  tank = BoxTank {
    length_mm: 200 + rng.below(2000),
    width_mm: 200 + rng.below(1000),
    height_mm: 60 + rng.below(500),
  }

  probes = List.filled_by(3 + rng.below(7), i => {
    bottom_mm = rng.below(tank.height_mm / 3)
    Probe {
      name: "{i}",
      x_mm: rng.below(tank.length_mm) - tank.length_mm / 2,
      y_mm: rng.below(tank.width_mm) - tank.width_mm / 2,
      bottom_mm,
      length_mm: tank.height_mm - bottom_mm - rng.below(tank.height_mm / 3),
      dry_ff: 20_000 + rng.below(200_000),
      stray_ff: rng.below(100_000),
    }
  })

  circuit = Circuit { reference_ff: 50_000 + rng.below(400_000), jitter_ticks: u16(rng.below(8)) }
  fuel = [avgas, jet_a1, mogas, Fuel { lowest: 2000, highest: 2000 }][rng.below(4)]
  steepest = 20 + rng.below(300)
  gauge = Gauge(tank.survey(steepest), probes, circuit, fuel)
  List.filled_by(100, i => {
    volume_ml = (rng.below(24) - 2).clamp(0, 19) * tank.capacity_ml() / 19
    (pitch, roll) = (draw(edit rng, -steepest, steepest), draw(edit rng, -steepest, steepest))
    var rig = Rig(probes, circuit, fuel, tank.settle(volume_ml, pitch, roll), i)
    rig.permittivity = draw(edit rng, fuel.lowest, fuel.highest) / 1000.0
    rig.ticks_per_pf = draw(edit rng, 30, 2000)
    Trial { gauge, rig, volume_ml }
  })
}

test "sound probes are all used, and the bounds have the real volume" (seed: u32) {
  for trial in trials(seed) {
    reading = trial.gauge.read_from(trial.rig)
    expect reading.excluded.is_empty()
    expect reading.amount().low_ml <= trial.volume_ml <= reading.amount().high_ml

    for i, tube in trial.gauge.probes {
      height = trial.rig.surface.height_mm(F64(tube.x_mm), F64(tube.y_mm))
      span = reading.statuses[i].span()
      expect F64(span.low) <= height * 1000.0 <= F64(span.high)
      if reading.statuses[i] is :wet(_, _) {
        expect F64(tube.bottom_mm) < height < F64(tube.bottom_mm + tube.length_mm)
      }
    }
  }
}

// A Surface has whole slopes, so it may have to miss by what half of one changes across the tank.
test "every dry or covered probe bounds the fitted surface" (seed: u32) {
  for trial in trials(seed) {
    reading = trial.gauge.read_from(trial.rig)
    fitted = reading.amount().surface else continue
    var slack_um = 0
    for tube in trial.gauge.probes { slack_um = max(slack_um, tube.x_mm.abs() + tube.y_mm.abs()) }
    for i, tube in trial.gauge.probes {
      height = fitted.height_um(tube.x_mm, tube.y_mm)
      if reading.statuses[i] is :dry(high) { expect height <= high + slack_um }
      if reading.statuses[i] is :covered(low) { expect height >= low - slack_um }
    }
  }
}

// Water that passes for fuel excludes nothing, and no gauge could tell it from a sound tank.
test "a sound probe is never dropped in place of the fouled one" (seed: u32) {
  for i, trial in trials(seed) {
    var rig = trial.rig
    fouled = i % rig.conditions.size
    rig.conditions[fouled] = :water(0.01 * F64(1.08).powi(i))
    reading = trial.gauge.read_from(rig)
    expect reading.outcome is not :no_reading(:probes_disagree)

    // The last few have over 10 mm of water, which outweighs the longest tube full of fuel.
    if reading.excluded.is_empty() and i < 90 { continue }
    expect reading.statuses[fouled] is :excluded(:water | :suspect)
    if reading.outcome is :quantity(found) {
      expect found.low_ml <= trial.volume_ml <= found.high_ml
    }
  }
}

test "with several bad probes, only those still in use can spoil the quantity" (seed: u32) {
  var rng = random.new(seed)
  for trial in trials(seed) {
    var rig = trial.rig
    for _ in 0..2 + rng.below(3) {
      water = Condition.water(0.05 * F64(1.1).powi(rng.below(50)))
      rig.conditions[rng.below(rig.conditions.size)] = if rng.below(5) == 0 {
        :broken_lead
      } else {
        water
      }
    }

    reading = trial.gauge.read_from(rig)
    for i, status in reading.statuses {
      if status is :excluded(_) { rig.conditions[i] = :broken_lead }
    }

    :quantity(found) = reading.outcome else continue
    expect trial.gauge.read_from(rig).amount() == found
    if not rig.conditions.any(condition => condition is :water(_)) {
      expect found.low_ml <= trial.volume_ml <= found.high_ml
    }
  }
}

// A true tilt. The real slopes are often at its very ends, and it's often beyond the table.
fn Trial.true_tilt(self, edit rng: random.Rng) -> Tilt {
  margin = [1, 9, 9, 40][rng.below(4)]
  [pitch, roll] = [@rig.surface.pitch, @rig.surface.roll].map(slope => {
    (low, high) = (whole(slope.ceil()) - margin, whole(slope.floor()) + margin)
    whole(draw(edit rng, low, high).round())
  }) else panic("there are two slopes")

  Tilt { pitch, roll, margin }
}

fn whole(number: F64) -> Int { number.to_int() else panic("{number} isn't an Int") }

test "a true tilt keeps sound probes and the real volume, and never widens the bounds" (seed: u32) {
  var rng = random.new(seed)
  for trial in trials(seed) {
    tilt = trial.true_tilt(edit rng)
    reading = trial.gauge.read_from(trial.rig, tilt)
    expect reading.excluded.is_empty()

    grid = trial.gauge.tank.grid
    is_covered = grid.covers(tilt.pitch.abs() + tilt.margin, tilt.roll.abs() + tilt.margin)
    expect (reading.outcome is :no_reading(:too_steep)) == not is_covered
    if not is_covered { continue }

    (found, without) = (reading.amount(), trial.gauge.read_from(trial.rig).amount())
    expect without.low_ml <= found.low_ml <= trial.volume_ml <= found.high_ml <= without.high_ml
    if found.surface is some(fitted) {
      expect max((fitted.pitch - tilt.pitch).abs(), (fitted.roll - tilt.roll).abs()) <= tilt.margin
    }
  }
}

// How far the surface is outside the span of the probe that it misses most.
fn miss_um(surface: Surface, probes: [Probe], statuses: [Status]) -> Int {
  var worst = 0
  for i, tube in probes {
    (height, span) = (surface.height_um(tube.x_mm, tube.y_mm), statuses[i].span())
    worst = max(worst, max(span.low - height, height - span.high))
  }

  worst
}

// Tries every whole slope within the tilt, at the lowest level that no probe is above.
fn can_agree(tilt: Tilt, probes: [Probe], statuses: [Status]) -> Bool {
  for pitch in tilt.pitch - tilt.margin..=tilt.pitch + tilt.margin {
    for roll in tilt.roll - tilt.margin..=tilt.roll + tilt.margin {
      var level_um = -geometry.max_level_um
      for i, tube in probes {
        level_um = max(level_um, statuses[i].span().low - pitch * tube.x_mm - roll * tube.y_mm)
      }

      if miss_um(Surface { level_um, pitch, roll }, probes, statuses) == 0 { return true }
    }
  }

  false
}

test "with a tilt, the fit only misses a probe if whole slopes must, and not by much" (seed: u32) {
  set_time_limit(120s)
  var rng = random.new(seed)
  for trial in trials(seed) {
    (probes, tilt) = (trial.gauge.probes, trial.true_tilt(edit rng))
    rig = if rng.below(2) == 0 { trial.rig } else { trial.fouled_rig(edit rng) }
    reading = trial.gauge.read_from(rig, tilt)
    :quantity(found) = reading.outcome else continue
    missed_um = miss_um(found.surface else continue, probes, reading.statuses)
    if missed_um == 0 { continue }

    expect not can_agree(tilt, probes, reading.statuses)
    expect probes.any(tube => missed_um <= tube.x_mm.abs() + tube.y_mm.abs())
  }
}

// The trial's rig, with traces of water in any number of its probes.
fn Trial.fouled_rig(self, edit rng: random.Rng) -> Rig {
  var rig = @rig
  for _ in 0..1 + rng.below(rig.conditions.size) {
    rig.conditions[rng.below(rig.conditions.size)] = :water(0.02 * F64(1.1).powi(rng.below(50)))
  }

  rig
}

test "with a true tilt, no sound probe is called fouled, however many hold water" (seed: u32) {
  var rng = random.new(seed)
  for trial in trials(seed) {
    rig = trial.fouled_rig(edit rng)
    reading = trial.gauge.read_from(rig, trial.true_tilt(edit rng))
    var uses_water = false
    for i, status in reading.statuses {
      if rig.conditions[i] is :sound {
        expect status is not :excluded(:water)
      } else if status is not :excluded(_) {
        uses_water = true
      }
    }

    if reading.outcome is :quantity(found) and not uses_water {
      expect found.low_ml <= trial.volume_ml <= found.high_ml
    }
  }
}

test "with a tilt, true or not, neither the probes' order nor the excluded ones matter" (
  seed: u32,
) {
  var rng = random.new(seed)
  all = trials(seed)
  gauge = all[0].gauge
  mirror = Gauge(gauge.tank, gauge.probes.reversed(), gauge.circuit, gauge.fuel)
  for trial in all {
    true_tilt = trial.true_tilt(edit rng)
    tilt = Tilt { ..true_tilt, pitch: true_tilt.pitch / (1 + rng.below(2)) }
    var timings = with ChargeTimer = trial.fouled_rig(edit rng) { gauge.measure() }
    reading = gauge.interpret(timings, tilt)

    var mirrored = copy timings
    mirrored.probes[..gauge.probes.size].reverse()
    expect mirror.interpret(mirrored, tilt).statuses.reversed() == reading.statuses

    :quantity(found) = reading.outcome else continue
    for i, status in reading.statuses {
      if status is :excluded(_) { timings.probes[i] = none }
    }

    expect gauge.interpret(timings, tilt).amount() == found
  }
}

test "a missing reference comes before a steep tilt" with ChargeTimer = rig_with(70_000) {
  ChargeTimer.time.answer_next(none)
  reading = wing_gauge().read(Tilt { pitch: 5000, roll: 0, margin: 9 })
  expect reading.outcome is :no_reading(:no_reference) and reading.excluded.size == 6
}

const avgas_gauge = wing_gauge()

// A surface in sevenths, a batch of avgas in ten thousandths, and a probe with a trace of water.
type SceneLevel = Int where -500_000 <= it <= 2_000_000
type Batch = Int where 19_000 <= it <= 19_800
type ProbeNumber = Int where 0 <= it < 6
data Scene { level: SceneLevel, pitch: Slope, roll: Slope, batch: Batch, fouled: ProbeNumber }

// The rules in gauge_rules.stet would say nothing if no real probe met their conditions.
fn Scene.time(self, seed: u32) -> Timings {
  spec surface = ExactSurface { level_um: @level, pitch: @pitch, roll: @roll, unit: 7 }
  tested claim avgas_gauge.covers(surface)
  tested claim every i in 0..6 { avgas_gauge.is_sound(result, i, surface) == (i != @fouled) }
  tested claim avgas_gauge.sample(result, @fouled) is some(sample)
    and not sample.is_too_low(surface)

  plane = Plane { level_mm: F64(@level) / 7000.0, pitch: F64(@pitch) / 7.0, roll: F64(@roll) / 7.0 }
  var rig = Rig(six_probes, board, avgas, plane, seed)
  rig.permittivity = F64(@batch) / 10_000.0
  rig.conditions[@fouled] = :water(0.5)
  with ChargeTimer = take rig { avgas_gauge.measure() }
}

test "the proofs' idea of a sound probe is the simulator's" (scene: Scene, seed: u32) {
  expect avgas_gauge.interpret(scene.time(seed), none).outcome is not :no_reading(:probes_disagree)
}

type Probes = List<Probe> where 3 <= it.size <= max_probes

const largest = BoxTank { length_mm: 10_000, width_mm: 10_000, height_mm: 10_000 }
const largest_table = largest.survey(1000)

fn largest_gauge(probes: Probes, circuit: Circuit, fuel: Fuel) -> Gauge {
  named = List.filled_by(probes.size, i => Probe { ..probes[i], name: "{i}" })
  Gauge(largest_table, named, circuit, fuel)
}

// Nothing provides the timer, so its counts are generated too.
test "any counts from any probes give a reading" (
  probes: Probes,
  circuit: Circuit,
  fuel: Fuel,
  tilt: Tilt,
) {
  gauge = largest_gauge(probes, circuit, fuel)
  expect gauge.read().statuses.size == probes.size
  expect gauge.read(tilt).statuses.size == probes.size
}

test "the bounds hold with every size at its limit" {
  ends = [-10_000, -3000, 4000, 10_000]
  probes = List.filled_by(max_probes, i => Probe {
    name: "",
    x_mm: ends[i % 4],
    y_mm: ends[i / 4],
    bottom_mm: (i % 3 - 1) * 10_000,
    length_mm: 10_000,
    dry_ff: 10_000_000,
    stray_ff: 10_000_000,
  })

  circuit = Circuit { reference_ff: 10_000_000, jitter_ticks: each(0, 0xffff) }
  fuel = Fuel { lowest: 9990, highest: 10_000 }
  volume = each(0, 400_000_000, 1_000_000_000)
  var rig =
    Rig(probes, circuit, fuel, largest.settle(volume, each(-1000.0, 0.0), each(1000.0, 3.5)))
  rig.ticks_per_pf = 39_000.0
  gauge = largest_gauge(probes, circuit, fuel)
  widest = Tilt { pitch: 0, roll: 0, margin: 1000 }
  for reading in [gauge.read_from(rig), gauge.read_from(rig, widest)] {
    expect reading.excluded.is_empty()
    expect reading.amount().low_ml <= volume <= reading.amount().high_ml

    // The slowest needle, from either end of the tank, still ends within those bounds.
    for last_ml in [0, 1_000_000_000] {
      shown_ml = reading.damped(last_ml, 100).amount().best_ml
      expect reading.amount().low_ml <= shown_ml <= reading.amount().high_ml
    }
  }
}
