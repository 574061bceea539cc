// The limits that the probes put on a surface's height, where each of them stands.

import ./envelope { max_probes }
import ./geometry { ExactSurface, Span, Surface }
import ./probe { Probe, Status }

// Which probes set the limits.
pub type Limiting = wet | dry_or_covered | all

fn Limiting.has(self, status: Status) -> Bool {
  match self {
    :wet => status is :wet(_, _)
    :dry_or_covered => status is :dry(_) | :covered(_)
    :all => true
  }
}

// The heights that each of those probes allows. Any other probe allows them all.
pub type Limits = [Span; max_probes]

pub const no_limits: Limits = [Span.unknown(); max_probes]

pub fn limits_of(statuses: [Status], limiting: Limiting) -> Limits {
  require statuses.size <= max_probes
  claim every i in 0..max_probes {
    result[i]
      == if i < statuses.size and limiting.has(statuses[i]) {
        statuses[i].span()
      } else {
        Span.unknown()
      }
  }

  var limits = no_limits
  for i, status in statuses {
    if limiting.has(status) { limits[i] = status.span() }
  }

  limits
}

pub fn keeps(surface: Surface, probes: [Probe], limits: Limits) -> Bool {
  require probes.size <= max_probes
  claim result == is_within(surface, probes, limits)

  for i, tube in probes {
    if not limits[i].has(surface.height_um(tube.x_mm, tube.y_mm)) { return false }
  }

  true
}

pub spec fn is_within(surface: Surface, probes: [Probe], limits: Limits) -> Bool {
  probes.size <= max_probes and every i in 0..probes.size {
    limits[i].has(surface.height_um(probes[i].x_mm, probes[i].y_mm))
  }
}

// The same, for a surface that needn't have whole numbers.
pub spec fn passes_through(surface: ExactSurface, probes: [Probe], limits: Limits) -> Bool {
  probes.size <= max_probes and every i in 0..probes.size {
    limits[i].holds(surface.height_um(probes[i].x_mm, probes[i].y_mm), surface.unit)
  }
}
