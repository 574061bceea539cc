// Says when a surface agrees with the probes, and proves what a fit ignores.

part of fit

pub spec fn agrees(surface: Surface, probes: [Probe], statuses: [Status]) -> Bool {
  statuses.size == probes.size and every i in 0..probes.size {
    statuses[i].span().has(surface.height_um(probes[i].x_mm, probes[i].y_mm))
  }
}

// Dry and covered probes don't pull. If the surface that the depths give alone is within their
// limits, it's the one that's fitted, whatever they read.
pub proof fn only_depths_pull(
  probes: [Probe],
  fuel: Fuel,
  alone: [Status],
  all: [Status],
  allowed: Envelope,
  tilt: Tilt?,
) {
  require alone.size == probes.size, all.size == probes.size, probes.size <= max_probes
  require not allowed.is_empty()
  require every i in 0..probes.size {
    if all[i] is :wet(_, _) { alone[i] == all[i] } else { alone[i] is :excluded(_) }
  }

  claim if fit(probes, fuel, alone, allowed, tilt) is some(free)
      and keeps(free, probes, limits_of(all, :dry_or_covered)) {
    fit(probes, fuel, all, allowed, tilt) == free
  }

  only_depths_are_summed(probes, fuel, alone, all)
  prove limits_of(alone, :wet) == limits_of(all, :wet)
  prove limits_of(alone, :dry_or_covered) == no_limits
}

pub proof fn fit_ignores_faults(
  probes: [Probe],
  fuel: Fuel,
  a: [Status],
  b: [Status],
  allowed: Envelope,
  tilt: Tilt?,
) {
  require a.size == probes.size, probes.size <= max_probes, differ_only_in_faults(a, b)
  require not allowed.is_empty()
  claim fit(probes, fuel, a, allowed, tilt) == fit(probes, fuel, b, allowed, tilt)

  only_depths_are_summed(probes, fuel, a, b)
}
