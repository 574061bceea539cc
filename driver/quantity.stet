// Turns the surfaces that the probes allow into an amount of fuel.

part damping, printing, quantity_proofs

import ./envelope { Envelope, max_probes }
import ./fit { fit, fit_ignores_faults }
import ./geometry { ExactSurface, Surface, Tilt }
import ./limits { limits_of }
import ./probe { Fuel, Probe, Status, all_allow, differ_only_in_faults, no_probe }
import ./tank_table { Milliliters, TankTable }
import ./volume_range { volume_range, volume_range_cut_finer }

// The amount to show, between the least and the most that there could be. The surface is the one
// that was fitted, or none if no probe had a depth.
pub type Quantity {
  pub readonly low_ml: Milliliters,
  pub readonly best_ml: Milliliters,
  pub readonly high_ml: Milliliters,
  pub readonly capacity_ml: Milliliters,
  pub readonly surface: Surface?,
}
  claim @low_ml <= @best_ml <= @high_ml <= @capacity_ml

// Whether the bounds have every volume that's within the table's tolerance of what it gives for
// this surface, and that the tank can hold.
pub spec fn bounds_fuel_under(found: Quantity, surface: ExactSurface, tank: TankTable) -> Bool {
  listed_ml = tank.exact_volume_ml(surface)
  found.low_ml <= max(listed_ml - tank.tolerance_ml, 0)
    and min(listed_ml + tank.tolerance_ml, tank.capacity_ml) <= found.high_ml
}

pub spec fn follows_fit(
  found: Quantity,
  tank: TankTable,
  probes: [Probe],
  fuel: Fuel,
  statuses: [Status],
  allowed: Envelope,
  tilt: Tilt?,
) -> Bool {
  require statuses.size == probes.size, probes.size <= max_probes

  if allowed.is_empty() or found.surface != fit(probes, fuel, statuses, allowed, tilt) {
    return false
  }

  fitted = found.surface else return true
  tank.grid.covers(fitted.pitch, fitted.roll)
    and found.best_ml == min(max(tank.volume_ml(fitted), found.low_ml), found.high_ml)
}

// Returns none if it turns out that no surface in the envelope fits every probe.
pub fn estimate(
  tank: TankTable,
  probes: [Probe],
  fuel: Fuel,
  statuses: [Status],
  allowed: Envelope,
  tilt: Tilt?,
) -> Quantity? {
  require statuses.size == probes.size, probes.size <= max_probes
  require allowed.pitch.is_within(tank.grid.pitches.span())
  require allowed.roll.is_within(tank.grid.rolls.span())
  claim if result is some(found) { found.capacity_ml == tank.capacity_ml }
  claim if result is some(found) {
    (found.surface is not none) == statuses.any(status => status is :wet(_, _))
  }

  claim if result is some(found) {
    follows_fit(found, tank, probes, fuel, statuses, allowed, tilt)
  }

  // The bounds have whatever the tank could hold under any surface that the probes allow.
  claim every surface: ExactSurface {
    if allowed.holds(surface) and all_allow(probes, statuses, surface, no_probe) {
      result is some(found) and bounds_fuel_under(found, surface, tank)
    }
  }

  if allowed.is_empty() { return none }

  // A coarse range would waste much of what a tilt tells. Cutting finer would narrow a low tank's
  // bounds without a tilt too, but it can double the work of a reading, and the owner asked that
  // those readings keep their answers.
  limits = limits_of(statuses, :all)
  volumes = try if tilt is none {
    volume_range(tank, probes, limits, allowed)
  } else {
    volume_range_cut_finer(tank, probes, limits, allowed)
  }

  // The table's own error widens the bounds, but not past empty or full.
  high_ml = min(volumes.most_ml + tank.tolerance_ml, tank.capacity_ml)
  low_ml = (volumes.least_ml - tank.tolerance_ml).clamp(0, high_ml)

  surface = fit(probes, fuel, statuses, allowed, tilt)
  best_ml = match surface {
    // The fit may pass outside a wet probe's span, and the bounds are for surfaces that don't.
    some(fitted) => tank.volume_ml(fitted).clamp(low_ml, high_ml)
    none if statuses.any(status => status is :covered(_)) => (low_ml + high_ml) / 2

    // No probe touches fuel, so the pilot isn't promised any that only might be there.
    none => low_ml
  }

  Quantity { low_ml, best_ml, high_ml, capacity_ml: tank.capacity_ml, surface }
}
