// Lemmas about the levels that the probes allow, and about what an estimate ignores.

part of quantity

spec fn passes_through(surface: ExactSurface, probes: [Probe], heights: Heights) -> Bool {
  probes.size <= max_probes and every i in 0..probes.size {
    heights[i].holds(surface.height_um(probes[i].x_mm, probes[i].y_mm), surface.unit)
  }
}

spec fn rises_hold(slopes: Span, distance_mm: Position, slope: Int, unit: Int) -> Bool {
  (least, most) = rises(slopes, distance_mm)
  least * unit <= slope * distance_mm <= most * unit
}

proof fn rise_is_bounded(slopes: Span, distance_mm: Position, slope: Int, unit: Int) {
  require unit > 0, slopes.holds(slope, unit)
  claim rises_hold(slopes, distance_mm, slope, unit)
}

pub proof fn estimate_ignores_faults(
  tank: TankTable,
  probes: [Probe],
  fuel: Fuel,
  a: [Status],
  b: [Status],
  allowed: Envelope,
  tilt: Tilt?,
) {
  require a.size == probes.size, probes.size <= max_probes, differ_only_in_faults(a, b)
  require allowed.pitch.is_within(tank.grid.pitches.span())
  require allowed.roll.is_within(tank.grid.rolls.span())
  claim estimate(tank, probes, fuel, a, allowed, tilt)
    == estimate(tank, probes, fuel, b, allowed, tilt)

  if not allowed.is_empty() { fit_ignores_faults(probes, fuel, a, b, allowed, tilt) }
  prove heights_of(a) == heights_of(b)
}
