// The rules of NOTES.md that relate a reading to the real fuel. They're stated of `interpret`, and
// `Gauge.read` claims that its result is what that gives for the timings that it took.

part of fuelgauge

// Rule 2. If the probes in use are sound, the real fuel is between the bounds, whatever the
// excluded ones read. The only other answer is that too few are left, or that the tilt is too
// steep.
internal proof fn bounds_have_the_real_fuel(
  gauge: Gauge,
  timings: Timings,
  tilt: Tilt?,
  surface: ExactSurface,
) {
  require gauge.usable_reference(timings) is not none, gauge.expects(surface, tilt)

  spec reading = gauge.interpret(timings, tilt)

  require every i in 0..gauge.probes.size {
    reading.statuses[i] is :excluded(_) or gauge.is_sound(timings, i, surface)
  }

  claim match reading.outcome {
    :quantity(found) => gauge.covers(surface) and bounds_fuel_under(found, surface, gauge.tank)
    :no_reading(reason) => reason is :too_few_probes | :too_steep
  }

  if gauge.is_too_steep(tilt) { return }
  true_tilt_is_covered(gauge, tilt, surface)
  prove every i in 0..gauge.probes.size {
    allows(reading.statuses[i], gauge.probes[i], surface, false)
  } by {
    status_is_true(gauge, timings, i, surface)
  }
}

// Rule 3. A sound probe that's dry or covered is never taken for a depth, whatever the others read.
internal proof fn depths_are_real(
  gauge: Gauge,
  timings: Timings,
  tilt: Tilt?,
  surface: ExactSurface,
  i: Size,
) {
  require i < gauge.probes.size, gauge.is_sound(timings, i, surface)
  claim if gauge.interpret(timings, tilt).statuses[i] is :wet(_, _) {
    probe.crosses(surface, gauge.probes[i])
  }

  if gauge.sample(timings, i) is some(sample) { probe.sound_probe_is_read_truly(sample, surface) }
}

// Rule 3, after the statuses. They go to the fit as they are, and the quantity is the table's
// volume under its surface, or the bound that's nearest to that.
internal proof fn quantity_comes_from_the_fit(gauge: Gauge, timings: Timings, tilt: Tilt?) {
  spec reading = gauge.interpret(timings, tilt)
  claim if reading.outcome is :quantity(found) {
    gauge.slopes(tilt) is some(slopes)
      and gauge.solve(reading.statuses, slopes) is :agree(allowed)
      and quantity.follows_fit(
        found, gauge.tank, gauge.probes, gauge.fuel, reading.statuses, allowed, tilt,
      )
  }
}

// Rule 4. Two readings that exclude the same probes have the same outcome, whatever those read.
internal proof fn excluded_probes_dont_count(gauge: Gauge, a: Timings, b: Timings, tilt: Tilt?) {
  spec first = gauge.interpret(a, tilt)
  spec second = gauge.interpret(b, tilt)

  require a.reference == b.reference
  require every i in 0..gauge.probes.size {
    (first.statuses[i] is :excluded(_)) == (second.statuses[i] is :excluded(_))
      and (first.statuses[i] is :excluded(_) or a.probes[i] == b.probes[i])
  }

  claim first.outcome == second.outcome

  prove probe.differ_only_in_faults(first.statuses, second.statuses)
  slopes = gauge.slopes(tilt) else return
  envelope.solve_ignores_faults(
    gauge.layout, first.statuses, second.statuses, slopes.pitches, slopes.rolls,
  )
  if gauge.solve(first.statuses, slopes) is :agree(allowed) {
    quantity.estimate_ignores_faults(
      gauge.tank, gauge.probes, gauge.fuel, first.statuses, second.statuses, allowed, tilt,
    )
  }
}

// Rule 6. If every probe is sound, none is left out, and there's a quantity unless the tilt is too
// steep.
internal proof fn sound_probes_are_all_used(
  gauge: Gauge,
  timings: Timings,
  tilt: Tilt?,
  surface: ExactSurface,
) {
  require gauge.expects(surface, tilt)
  require every i in 0..gauge.probes.size { gauge.is_sound(timings, i, surface) }

  spec reading = gauge.interpret(timings, tilt)
  claim reading.excluded.is_empty()
  claim gauge.is_too_steep(tilt) or reading.outcome is :quantity(_)

  prove gauge.is_sound(timings, 0, surface)
  true_tilt_is_covered(gauge, tilt, surface)
  sensed = gauge.sense_all(timings)
  prove every i in 0..gauge.probes.size {
    sensed[i] is not :excluded(_)
      and (gauge.is_too_steep(tilt) or allows(sensed[i], gauge.probes[i], surface, false))
  } by {
    status_is_true(gauge, timings, i, surface)
  }
}

// Say that one probe may read too high, and each of the others is sound or fails by its own timing.
// A sound one is then only dropped as a suspect, and along with the fouled one.
internal proof fn lone_trace_is_not_blamed_on_another(
  gauge: Gauge,
  timings: Timings,
  tilt: Tilt?,
  surface: ExactSurface,
  fouled: Size,
  other: Size,
) {
  require gauge.expects(surface, tilt),
    other != fouled,
    other < gauge.probes.size,
    fouled < gauge.probes.size
  require gauge.is_sound(timings, other, surface)
  require gauge.sample(timings, fouled) is some(sample) and not sample.is_too_low(surface)
  require every i in 0..gauge.probes.size {
    i == fouled
      or gauge.is_sound(timings, i, surface)
      or gauge.own_status(timings, i) is :excluded(_)
  }

  spec statuses = gauge.interpret(timings, tilt).statuses
  claim if statuses[other] is :excluded(fault) {
    fault is :suspect and statuses[fouled] is :excluded(_)
  }

  status_is_true(gauge, timings, other, surface)
  if gauge.is_too_steep(tilt) { return }
  true_tilt_is_covered(gauge, tilt, surface)
  sensed = gauge.sense_all(timings)
  prove every i in 0..gauge.probes.size {
    allows(sensed[i], gauge.probes[i], surface, i == fouled)
  } by {
    status_is_true(gauge, timings, i, surface)
  }

  prove all_allow(gauge.probes, sensed, surface, fouled)
  status_is_true(gauge, timings, fouled, surface)
  prove touches_fuel(sensed[fouled]) or all_allow(gauge.probes, sensed, surface, no_probe)
}

// Rule 7. Say that the tilt is true, and each probe is sound, reads too high or fails by its own
// timing. A sound one is then never called fouled.
internal proof fn sound_probe_is_never_called_fouled(
  gauge: Gauge,
  timings: Timings,
  tilt: Tilt,
  surface: ExactSurface,
  sound: Size,
) {
  require geometry.is_true(tilt, surface), sound < gauge.probes.size
  require gauge.is_sound(timings, sound, surface)
  require every i in 0..gauge.probes.size {
    gauge.own_status(timings, i) is :excluded(_)
      or (gauge.sample(timings, i) is some(sample) and not sample.is_too_low(surface))
  }

  claim if gauge.interpret(timings, tilt).statuses[sound] is :excluded(fault) { fault is :suspect }

  status_is_true(gauge, timings, sound, surface)
  if gauge.is_too_steep(tilt) { return }
  true_tilt_is_covered(gauge, tilt, surface)
  sensed = gauge.sense_all(timings)
  prove every i in 0..gauge.probes.size { allows(sensed[i], gauge.probes[i], surface, true) } by {
    status_is_true(gauge, timings, i, surface)
  }

  prove none_reads_low(gauge.probes, sensed, surface)
}

// A tilt is too steep just when some part of it is outside the table. Only a missing reference
// comes before that reason, and no probe is then judged against the others.
internal proof fn steep_tilt_gives_no_reading(gauge: Gauge, timings: Timings, tilt: Tilt?) {
  spec grid = gauge.tank.grid
  spec reading = gauge.interpret(timings, tilt)
  spec is_beyond = tilt is some(given)
    and (given.pitch - given.margin < grid.pitches.first
      or given.pitch + given.margin > grid.pitches.last()
      or given.roll - given.margin < grid.rolls.first
      or given.roll + given.margin > grid.rolls.last())

  claim gauge.is_too_steep(tilt) == is_beyond
  claim (reading.outcome is :no_reading(:too_steep))
    == (is_beyond and gauge.usable_reference(timings) is not none)
  claim if is_beyond {
    every i in 0..gauge.probes.size { reading.statuses[i] == gauge.own_status(timings, i) }
  }
}

// Whatever reason is given for no reading, its words are true. Every reason has an arm here, so a
// new one has to say what it means.
internal proof fn reason_is_true(
  gauge: Gauge,
  timings: Timings,
  tilt: Tilt?,
  surface: ExactSurface,
) {
  spec reading = gauge.interpret(timings, tilt)
  spec fits = all_allow(gauge.probes, reading.statuses, surface, no_probe)

  claim if reading.outcome is :no_reading(reason) {
    match reason {
      :no_reference => gauge.usable_reference(timings) is none
      :too_few_probes => gauge.probes.size - reading.excluded.size < 3
      :probes_disagree => tilt is none and not (fits and gauge.covers(surface))
      :too_steep => gauge.is_too_steep(tilt)
      :tilt_disagrees => tilt is some(given) and not (fits and geometry.is_true(given, surface))
    }
  }
}

// Rule 9. The same timings and tilt give the same reading. If each damped quantity is passed on,
// the needle gains at least a milliliter each time, until it shows that reading's own for good.
internal proof fn needle_settles(
  reading: Reading,
  found: Quantity,
  first_ml: Milliliters,
  damping: Damping,
  count: Size,
) {
  require reading.outcome == :quantity(found)
  claim (needle_after(reading, first_ml, damping, count) - found.best_ml).abs()
    <= max((first_ml - found.best_ml).abs() - count, 0)

  if count > 0 { needle_settles(reading, found, first_ml, damping, count - 1) }
}

// What the needle shows once it's been given the same reading this many times.
spec fn needle_after(
  reading: Reading,
  first_ml: Milliliters,
  damping: Damping,
  count: Size,
) -> Milliliters {
  if count == 0 { return first_ml }
  last_ml = needle_after(reading, first_ml, damping, count - 1)
  if reading.damped(last_ml, damping).outcome is :quantity(shown) { shown.best_ml } else { last_ml }
}

// Rule 10. If some surface with whole slopes within the tilt agrees with every probe in use, so
// does the fitted one. The tilt needn't be true, or the probes sound.
internal proof fn fit_agrees_with_the_probes(
  gauge: Gauge,
  timings: Timings,
  tilt: Tilt,
  other: Surface,
) {
  spec reading = gauge.interpret(timings, tilt)

  require geometry.is_true(tilt, as_exact(other))
  require all_allow(gauge.probes, reading.statuses, as_exact(other), no_probe)

  claim if reading.outcome is :quantity(found) and found.surface is some(fitted) {
    all_allow(gauge.probes, reading.statuses, as_exact(fitted), no_probe)
  }

  quantity_comes_from_the_fit(gauge, timings, tilt)
  prove fit.agrees(other, gauge.probes, reading.statuses)
  if reading.outcome is :quantity(found)
      and found.surface is some(fitted)
      and gauge.slopes(tilt) is some(slopes)
      and gauge.solve(reading.statuses, slopes) is :agree(allowed) {
    prove allowed.holds(as_exact(other))
    prove allowed.has(other)
    prove fit.agrees(fitted, gauge.probes, reading.statuses)
  }
}

spec fn Gauge.is_fair_cross_check(
  self,
  before: [Status],
  after: [Status],
  slopes: Slopes,
  has_tilt: Bool,
) -> Bool {
  require before.size == @probes.size, after.size == @probes.size

  // All that it may do is to blame water for a probe that reads some fuel.
  only_drops = every i in 0..before.size {
    after[i] == before[i] or (touches_fuel(before[i]) and after[i] is :excluded(:water | :suspect))
  }

  // It drops nothing if any flat surface fits every probe.
  spares_all = every surface: ExactSurface {
    if slopes.holds(surface) and all_allow(@probes, before, surface, no_probe) { after == before }
  }

  // If one probe's reading too high would explain the rest, no other is blamed in its place.
  spares_others = every surface: ExactSurface {
    every fouled in 0..before.size {
      if slopes.holds(surface)
          and all_allow(@probes, before, surface, fouled)
          and touches_fuel(before[fouled]) {
        every i in 0..before.size {
          i == fouled
            or after[i] == before[i]
            or (after[i] is :excluded(:suspect) and after[fouled] is :excluded(:suspect))
        }
      }
    }
  }

  // With a true tilt, a probe that's right is at worst a suspect, however many read too high.
  spares_sound = every surface: ExactSurface {
    if has_tilt and slopes.holds(surface) and none_reads_low(@probes, before, surface) {
      every i in 0..before.size {
        not allows(before[i], @probes[i], surface, false)
          or after[i] == before[i]
          or after[i] is :excluded(:suspect)
      }
    }
  }

  only_drops and spares_all and spares_others and spares_sound
}

spec fn Gauge.is_too_steep(self, tilt: Tilt?) -> Bool { @slopes(tilt) is none }

spec fn Gauge.covers(self, surface: ExactSurface) -> Bool {
  surface.is_in(geometry.all_levels, @tank.grid.pitches.span(), @tank.grid.rolls.span())
}

// Whether the gauge is right about this surface's slopes. Without a tilt, it goes by its table's.
spec fn Gauge.expects(self, surface: ExactSurface, tilt: Tilt?) -> Bool {
  if tilt is some(given) { geometry.is_true(given, surface) } else { @covers(surface) }
}

// Whether probe i's count is one that the physics allows under this surface, and fine enough to
// use.
spec fn Gauge.is_sound(self, timings: Timings, i: Size, surface: ExactSurface) -> Bool {
  require i < @probes.size

  @sample(timings, i) is some(sample)
    and not (sample.is_too_low(surface) or sample.is_too_high(surface) or sample.is_too_coarse())
}

spec fn Gauge.sample(self, timings: Timings, i: Size) -> probe.Sample? {
  require i < @probes.size

  ticks = timings.probes[i] else return none
  reference = @usable_reference(timings) else return none
  probe.Sample { probe: @probes[i], fuel: @fuel, circuit: @circuit, ticks, reference }
}

// What probe i says by its own count, before the cross-check.
spec fn Gauge.own_status(self, timings: Timings, i: Size) -> Status {
  require i < @probes.size

  if @usable_reference(timings) is none { return :excluded(:no_reference) }
  if @sample(timings, i) is some(sample) { sample.status() } else { :excluded(:shorted) }
}

proof fn status_is_true(gauge: Gauge, timings: Timings, i: Size, surface: ExactSurface) {
  require i < gauge.probes.size

  spec tube = gauge.probes[i]
  spec status = gauge.own_status(timings, i)
  claim if gauge.covers(surface) {
    every fault: Fault { allows(:excluded(fault), tube, surface, false) }
  }

  claim if gauge.covers(surface)
      and gauge.sample(timings, i) is some(sample)
      and not sample.is_too_low(surface) {
    allows(status, tube, surface, true)
  }

  claim if gauge.is_sound(timings, i, surface) {
    status is not :excluded(_)
      and (not gauge.covers(surface) or allows(status, tube, surface, false))
  }

  if gauge.covers(surface) { excluded_probe_allows_all(gauge, i, surface) }
  if gauge.sample(timings, i) is some(sample) and not sample.is_too_low(surface) {
    probe.sound_probe_is_read_truly(sample, surface)
  }
}

proof fn excluded_probe_allows_all(gauge: Gauge, i: Size, surface: ExactSurface) {
  require i < gauge.probes.size
  require surface.is_in(geometry.all_levels, geometry.all_slopes, geometry.all_slopes)
  claim every fault: Fault { allows(:excluded(fault), gauge.probes[i], surface, false) }
}

proof fn true_tilt_is_covered(gauge: Gauge, tilt: Tilt?, surface: ExactSurface) {
  require gauge.expects(surface, tilt)
  claim gauge.is_too_steep(tilt) or gauge.covers(surface)
}
