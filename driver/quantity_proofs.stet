// Proves that an estimate ignores why a probe was left out.

part of quantity

pub proof fn estimate_ignores_faults(
  tank: TankTable,
  probes: [Probe],
  fuel: Fuel,
  a: [Status],
  b: [Status],
  allowed: Envelope,
  tilt: Tilt?,
) {
  require a.size == probes.size, probes.size <= max_probes, differ_only_in_faults(a, b)
  require allowed.pitch.is_within(tank.grid.pitches.span())
  require allowed.roll.is_within(tank.grid.rolls.span())
  claim estimate(tank, probes, fuel, a, allowed, tilt)
    == estimate(tank, probes, fuel, b, allowed, tilt)

  if not allowed.is_empty() { fit_ignores_faults(probes, fuel, a, b, allowed, tilt) }
  prove limits_of(a, :all) == limits_of(b, :all)
}
