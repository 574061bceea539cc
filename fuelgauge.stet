// A fuel gauge driver for a tank with several capacitive probes.
//
// It times each probe against a reference capacitor, finds the flat surfaces that agree with them,
// and looks those up in a tank table. A reading depends only on its own timings, so a probe is back
// in use as soon as its fault clears.

pub module

// Every range check in the driver has to be proved. `must not panic` would bind a caller's timer
// too.
must only panic explicitly

part gauge_rules

import ./driver/envelope { Layout, ProbeSet, Verdict, max_probes }
import ./driver/fit
import ./driver/geometry { ExactSurface, Slopes, as_exact }
import ./driver/probe { all_allow, allows, no_probe, none_reads_low, touches_fuel }
import ./driver/quantity { bounds_fuel_under, is_damped }
import ./driver/tank_table

pub type Height = geometry.Height
pub type Length = geometry.Length
pub type Level = geometry.Level
pub type Margin = geometry.Margin
pub type Position = geometry.Position
pub type Slope = geometry.Slope
pub type Span = geometry.Span
pub type Surface = geometry.Surface
pub type Tilt = geometry.Tilt
pub type Circuit = probe.Circuit
pub type Fault = probe.Fault
pub type Femtofarads = probe.Femtofarads
pub type Fuel = probe.Fuel
pub type Permittivity = probe.Permittivity
pub type Probe = probe.Probe
pub type Status = probe.Status
pub type Damping = quantity.Damping
pub type Quantity = quantity.Quantity
pub type Axis = tank_table.Axis
pub type AxisCount = tank_table.AxisCount
pub type AxisStep = tank_table.AxisStep
pub type BadTable = tank_table.BadTable
pub type Grid = tank_table.Grid
pub type Milliliters = tank_table.Milliliters
pub type TankTable = tank_table.TankTable

// Typical permittivities from about 0 to 45 °C.
pub const avgas: Fuel = Fuel { lowest: 1900, highest: 1980 }
pub const jet_a1: Fuel = Fuel { lowest: 2080, highest: 2160 }

// Car gasoline with no ethanol in it.
pub const mogas: Fuel = Fuel { lowest: 1980, highest: 2100 }

// It takes three points to fix a flat surface.
const min_probes = 3

// A probe's number is its position in the list that the gauge was given.
pub type Channel = reference | probe(Size)

pub port ChargeTimer {
  // Discharges a channel, and counts the ticks that it takes to charge to the threshold. It returns
  // none if the counter runs out first.
  time(channel: Channel) -> u32?
}

pub table NoReading | description: Str {
  no_reference      | "the reference capacitor couldn't be timed"
  too_few_probes    | "too few good probes"
  probes_disagree   | "no flat surface within the table's slopes fits the probes"
  too_steep         | "the tilt is beyond the table's slopes"
  tilt_disagrees    | "no flat surface within the tilt fits the probes"
}

pub type Outcome = quantity(Quantity) | no_reading(NoReading)
pub data Exclusion { name: Text, fault: Fault }

// There's a status for every probe, in the gauge's order.
pub data Reading { outcome: Outcome, excluded: List<Exclusion>, statuses: List<Status> }

pub Reading is Shown {
  fn text(self) -> Text {
    var line = match @outcome {
      :quantity(found) => "{found}"
      :no_reading(reason) => "no reading: {reason.description}"
    }

    for left_out in @excluded { line.add("; {left_out.name}: {left_out.fault.description}") }
    line
  }
}

// The same reading, as a damped needle shows it. The quantity moves from last_ml, which the needle
// last showed, toward this reading's, by the gap divided by the damping and rounded up. If that
// leaves it outside the bounds, it goes to the nearest one.
pub fn Reading.damped(take self, last_ml: Milliliters, damping: Damping) -> Reading {
  claim never panics
  claim terminates

  // Only the quantity changes, so the rules about the bounds and the probes still hold. Quantity's
  // own claim keeps it between its bounds.
  claim result.excluded == old @excluded and result.statuses == old @statuses
  claim match old @outcome {
    :no_reading(_) => result.outcome == old @outcome
    :quantity(found) =>
      result.outcome is :quantity(shown) and is_damped(shown, found, last_ml, damping)
  }

  // Rule 9. It never overshoots, and never moves the wrong way.
  claim if old @outcome is :quantity(found) and result.outcome is :quantity(shown) {
    min(last_ml, found.best_ml) <= shown.best_ml <= max(last_ml, found.best_ml)
  }

  claim if damping == 1 { result == old self }

  :quantity(found) = @outcome else return self
  Reading { ..self, outcome: :quantity(quantity.damp(found, last_ml, damping)) }
}

pub type BadProbes = too_few | too_many | same_name(Text)

pub BadProbes is Shown {
  fn text(self) -> Text {
    match self {
      :too_few => "a gauge needs at least {min_probes} probes"
      :too_many => "a gauge can have at most {max_probes} probes"
      :same_name(name) => "two probes are named {name}"
    }
  }
}

// Assign to fuel when the tank is filled with another type.
pub type Gauge {
  pub fuel: Fuel,
  tank: TankTable,
  probes: List<Probe>,
  circuit: Circuit,
  layout: Layout,
} where min_probes <= probes.size <= max_probes
  claim @layout.probes == @probes

pub fn Gauge.new(take tank: TankTable, probes: [Probe], circuit: Circuit, fuel: Fuel) -> Gauge
    fails BadProbes {
  claim if succeeds {
    result.tank == old tank
      and result.probes == probes
      and result.circuit == circuit
      and result.fuel == fuel
  }

  // Any three to sixteen probes will do, if a name can only mean one of them.
  spec names_differ = every j in 0..probes.size {
    every i in 0..j { probes[i].name != probes[j].name }
  }

  claim succeeds == (3 <= probes.size <= 16 and names_differ)

  if probes.size < min_probes { fail :too_few }
  if probes.size > max_probes { fail :too_many }

  // Otherwise an exclusion wouldn't say which probe to look at.
  for i, tube in probes {
    if probes[..i].any(earlier => earlier.name == tube.name) { fail :same_name(tube.name) }
  }

  Gauge { fuel, tank, probes, circuit, layout: Layout(probes) }
}

// Times the reference and then each probe, and works out how much fuel there is. If there's a tilt,
// it's trusted, and only surfaces within it count.
pub fn Gauge.read(self, tilt: Tilt? = none) -> Reading uses ChargeTimer {
  // The reading is made from one set of timings. gauge_rules.stet has the rules that follow.
  claim Gauge.measure.calls.size == 1
  claim any Gauge.measure(gauge) returned timings {
    identical(gauge, self) and result == @interpret(timings, tilt)
  }

  claim terminates
  claim result.statuses.size == @probes.size
  claim before ChargeTimer.time(channel) {
    if channel is :probe(i) { i < @probes.size }
  }

  claim if result.outcome is :quantity(found) {
    0 <= found.low_ml <= found.best_ml <= found.high_ml <= @tank.capacity_ml
      and found.capacity_ml == @tank.capacity_ml
  }

  // Dry and covered probes alone never make a surface.
  claim if result.outcome is :quantity(found) {
    (found.surface is not none) == result.statuses.any(status => status is :wet(_, _))
  }

  // The fitted surface is within the tilt, true or not.
  claim if tilt is some(given)
      and result.outcome is :quantity(found)
      and found.surface is some(fitted) {
    (fitted.pitch - given.pitch).abs() <= given.margin
      and (fitted.roll - given.roll).abs() <= given.margin
  }

  // Every excluded probe is named with its fault, and the list has nothing else.
  claim result.excluded.size == result.statuses.count(status => status is :excluded(_))
  claim every i, status in result.statuses {
    if status is :excluded(fault) {
      any named in result.excluded { named.name == @probes[i].name and named.fault == fault }
    }
  }

  // It takes three probes that aren't named, and three are never called too few.
  claim if result.outcome is :quantity(_) { @probes.size - result.excluded.size >= 3 }
  claim if result.outcome is :no_reading(:too_few_probes) {
    @probes.size - result.excluded.size < 3
  }

  @interpret(@measure(), tilt)
}

// What the timer gave for each channel. The probes aren't timed if the reference is of no use.
data Timings { reference: u32?, probes: [u32?; max_probes] }

fn Gauge.measure(self) -> Timings uses ChargeTimer {
  // Each count is filed under its own channel, and no channel is skipped.
  claim every ChargeTimer.time(channel) returned ticks {
    match channel {
      :reference => result.reference == ticks
      :probe(i) => i < @probes.size and result.probes[i] == ticks
    }
  }

  claim ChargeTimer.time(:reference) called
  claim if @usable_reference(result) is not none {
    every i in 0..@probes.size { ChargeTimer.time(:probe(i)) called }
  }

  var timings = Timings { reference: ChargeTimer.time(:reference), probes: [none; max_probes] }
  if @usable_reference(timings) is not none {
    for i in 0..@probes.size { timings.probes[i] = ChargeTimer.time(:probe(i)) }
  }

  timings
}

// A count that's no more than its own error may be no time at all, and can't be divided by.
fn Gauge.usable_reference(self, timings: Timings) -> u32? {
  claim (result is not none) == ((timings.reference else 0) > @circuit.jitter_ticks + 1)
  claim result is none or result == timings.reference

  if timings.reference is some(ticks) and ticks > @circuit.error_ticks() { ticks } else { none }
}

// The steps from timings to an outcome. Each probe is judged by its own count, then the probes are
// compared with each other, and those that are left give the quantity. A tilt narrows the slopes
// that they're compared at, lets the comparison find more water, and steers the estimate.
fn Gauge.interpret(self, timings: Timings, tilt: Tilt?) -> Reading {
  claim never panics
  claim result.statuses.size == @probes.size
  claim result.excluded == exclusions(@probes, result.statuses)

  // Each status comes from that probe's own count, unless the cross-check has dropped it.
  claim if @usable_reference(timings) is not none and @slopes(tilt) is some(slopes) {
    @is_fair_cross_check(@sense_all(timings), result.statuses, slopes, tilt is not none)
  } else {
    result.statuses == @sense_all(timings)
  }

  // The outcome comes from those statuses alone, and an excluded one has no height.
  claim result.outcome
    == if @usable_reference(timings) is none {
      :no_reading(:no_reference)
    } else if @slopes(tilt) is some(slopes) {
      @conclude(result.statuses, @solve(result.statuses, slopes), tilt)
    } else {
      :no_reading(:too_steep)
    }

  var statuses = @sense_all(timings)
  outcome: Outcome = if @usable_reference(timings) is none {
    :no_reading(:no_reference)
  } else if @slopes(tilt) is some(slopes) {
    verdict = @cross_check(edit statuses, slopes, tilt is not none)
    @conclude(statuses, verdict, tilt)
  } else {
    :no_reading(:too_steep)
  }

  Reading { outcome, excluded: exclusions(@probes, statuses), statuses }
}

fn Gauge.sense_all(self, timings: Timings) -> List<Status> {
  claim result.size == @probes.size
  claim every i in 0..@probes.size { result[i] == @own_status(timings, i) }

  var statuses = List.filled(@probes.size, Status.excluded(:no_reference))
  if @usable_reference(timings) is some(reference) {
    for i, tube in @probes {
      statuses[i] = probe.sense(tube, @fuel, @circuit, timings.probes[i], reference)
    }
  }

  statuses
}

// The slopes that the surface may have, which are the tilt's, or without one the table's. It's none
// if the tilt is too steep for the table.
fn Gauge.slopes(self, tilt: Tilt?) -> Slopes? {
  claim if result is some(slopes) {
    every surface: ExactSurface { slopes.holds(surface) == @expects(surface, tilt) }
  }

  given = tilt else return @table_slopes()
  @table_slopes().narrowed_to(given)
}

fn Gauge.table_slopes(self) -> Slopes {
  Slopes { pitches: @tank.grid.pitches.span(), rolls: @tank.grid.rolls.span() }
}

// A trace of water leaves a probe in range, and shows only against the others. This excludes the
// probes that may have one, and returns the verdict on the rest.
fn Gauge.cross_check(self, edit statuses: [Status], slopes: Slopes, has_tilt: Bool) -> Verdict {
  require statuses.size == @probes.size
  claim @is_fair_cross_check(old statuses, statuses, slopes, has_tilt)
  claim result == @solve(statuses, slopes)

  // Without a tilt, it takes it that just one probe has a trace, so a lone suspect is that one.
  if not has_tilt {
    return @drop_suspects(edit statuses, slopes, lone_fault: :water)
  }

  // With one, any number may have. So even a lone suspect may be sound.
  @drop_surely_fouled(edit statuses, slopes)
  @drop_suspects(edit statuses, slopes, lone_fault: :suspect)
}

// Excludes each probe that reads too high for these slopes, even if all the others hold water too.
fn Gauge.drop_surely_fouled(self, edit statuses: [Status], slopes: Slopes) {
  require statuses.size == @probes.size

  // If just one probe reads too high, this drops that one or none.
  claim every surface: ExactSurface {
    every fouled in 0..statuses.size {
      if slopes.holds(surface) and all_allow(@probes, old statuses, surface, fouled) {
        (every i in 0..statuses.size { i == fouled or statuses[i] == (old statuses)[i] })
          and (statuses == old statuses or all_allow(@probes, statuses, surface, no_probe))
      }
    }
  } by {
    excluded_probe_allows_all(self, fouled, surface)

    // That's all that `surely_high` needs, to spare every probe that's right.
    prove none_reads_low(@probes, old statuses, surface)
  }

  exclude(edit statuses, @layout.surely_high(statuses, slopes.pitches, slopes.rolls), :water)
}

// If the probes disagree, this excludes each that could alone be the cause, and tries the rest. If
// there's just one of those, it's given lone_fault.
fn Gauge.drop_suspects(
  self,
  edit statuses: [Status],
  slopes: Slopes,
  lone_fault: Fault,
) -> Verdict {
  require statuses.size == @probes.size

  verdict = @solve(statuses, slopes)
  :disagree(suspects) = verdict else return verdict
  exclude(edit statuses, suspects, if suspects.count() == 1 { lone_fault } else { :suspect })
  @solve(statuses, slopes)
}

fn Gauge.solve(self, statuses: [Status], slopes: Slopes) -> Verdict {
  require statuses.size == @probes.size

  @layout.solve(statuses, slopes.pitches, slopes.rolls)
}

fn exclude(edit statuses: [Status], chosen: ProbeSet, fault: Fault) {
  require statuses.size <= max_probes
  claim every i in 0..statuses.size {
    statuses[i]
      == if chosen.has(i) and touches_fuel((old statuses)[i]) {
        :excluded(fault)
      } else {
        (old statuses)[i]
      }
  }

  for i in 0..statuses.size {
    if chosen.has(i) and touches_fuel(statuses[i]) { statuses[i] = :excluded(fault) }
  }
}

// The quantity that the probes in use give, or the reason that they give none.
fn Gauge.conclude(self, statuses: [Status], verdict: Verdict, tilt: Tilt?) -> Outcome {
  require statuses.size == @probes.size
  proved require if verdict is :agree(allowed) { allowed.is_within(@table_slopes()) }
  claim if result is :quantity(found) { found.capacity_ml == @tank.capacity_ml }
  claim if result is :quantity(found) {
    (found.surface is not none) == statuses.any(status => status is :wet(_, _))
  }

  claim (result is :no_reading(:too_few_probes))
    == (statuses.size - statuses.count(status => status is :excluded(_)) < min_probes)
  claim every surface: ExactSurface {
    if verdict is :agree(allowed)
        and allowed.holds(surface)
        and all_allow(@probes, statuses, surface, no_probe) {
      result is :no_reading(:too_few_probes)
        or (result is :quantity(found) and bounds_fuel_under(found, surface, @tank))
    }
  }

  if statuses.count(status => status is not :excluded(_)) < min_probes {
    return :no_reading(:too_few_probes)
  }

  if verdict is :agree(allowed)
      and quantity.estimate(@tank, @probes, @fuel, statuses, allowed, tilt) is some(found) {
    return :quantity(found)
  }

  :no_reading(if tilt is none { :probes_disagree } else { :tilt_disagrees })
}

fn exclusions(probes: [Probe], statuses: [Status]) -> List<Exclusion> {
  require statuses.size == probes.size
  claim result.size == statuses.count(status => status is :excluded(_))
  claim every i, status in statuses {
    if status is :excluded(fault) {
      any named in result { named.name == probes[i].name and named.fault == fault }
    }
  }

  var found = List<Exclusion>()
  for i, status in statuses {
    if status is :excluded(fault) { found.push(Exclusion { name: probes[i].name, fault }) }
  }

  found
}
