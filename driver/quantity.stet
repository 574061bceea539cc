// Turns the surfaces that the probes allow into an amount of fuel.

part damping, printing, quantity_proofs

import ./envelope { Envelope, max_probes }
import ./fit { fit, fit_ignores_faults }
import ./geometry { ExactSurface, Position, Span, Surface, Tilt }
import ./probe { Fuel, Probe, Status, all_allow, differ_only_in_faults, no_probe }
import ./tank_table { Milliliters, TankTable, Volumes }

// The amount to show, between the least and the most that there could be. The surface is the one
// that was fitted, or none if no probe had a depth.
pub type Quantity {
  pub readonly low_ml: Milliliters,
  pub readonly best_ml: Milliliters,
  pub readonly high_ml: Milliliters,
  pub readonly capacity_ml: Milliliters,
  pub readonly surface: Surface?,
}
  claim @low_ml <= @best_ml <= @high_ml <= @capacity_ml

// Whether the bounds have every volume that's within the table's tolerance of what it gives for
// this surface, and that the tank can hold.
pub spec fn bounds_fuel_under(found: Quantity, surface: ExactSurface, tank: TankTable) -> Bool {
  listed_ml = tank.exact_volume_ml(surface)
  found.low_ml <= max(listed_ml - tank.tolerance_ml, 0)
    and min(listed_ml + tank.tolerance_ml, tank.capacity_ml) <= found.high_ml
}

pub spec fn follows_fit(
  found: Quantity,
  tank: TankTable,
  probes: [Probe],
  fuel: Fuel,
  statuses: [Status],
  allowed: Envelope,
  tilt: Tilt?,
) -> Bool {
  require statuses.size == probes.size, probes.size <= max_probes

  if allowed.is_empty() or found.surface != fit(probes, fuel, statuses, allowed, tilt) {
    return false
  }

  fitted = found.surface else return true
  tank.grid.covers(fitted.pitch, fitted.roll)
    and found.best_ml == min(max(tank.volume_ml(fitted), found.low_ml), found.high_ml)
}

// Returns none if it turns out that no surface in the envelope fits every probe.
pub fn estimate(
  tank: TankTable,
  probes: [Probe],
  fuel: Fuel,
  statuses: [Status],
  allowed: Envelope,
  tilt: Tilt?,
) -> Quantity? {
  require statuses.size == probes.size, probes.size <= max_probes
  require allowed.pitch.is_within(tank.grid.pitches.span())
  require allowed.roll.is_within(tank.grid.rolls.span())
  claim if result is some(found) { found.capacity_ml == tank.capacity_ml }
  claim if result is some(found) {
    (found.surface is not none) == statuses.any(status => status is :wet(_, _))
  }

  claim if result is some(found) {
    follows_fit(found, tank, probes, fuel, statuses, allowed, tilt)
  }

  // The bounds have whatever the tank could hold under any surface that the probes allow.
  claim every surface: ExactSurface {
    if allowed.holds(surface) and all_allow(probes, statuses, surface, no_probe) {
      result is some(found) and bounds_fuel_under(found, surface, tank)
    }
  }

  if allowed.is_empty() { return none }
  heights = heights_of(statuses)
  volumes = try if tilt is none {
    volumes_within(tank, probes, heights, allowed)
  } else {
    volumes_by_pieces(tank, probes, heights, allowed)
  }

  // The table's own error widens the bounds, but not past empty or full.
  high_ml = min(volumes.most_ml + tank.tolerance_ml, tank.capacity_ml)
  low_ml = (volumes.least_ml - tank.tolerance_ml).clamp(0, high_ml)

  surface = fit(probes, fuel, statuses, allowed, tilt)
  best_ml = match surface {
    // The fit may pass outside a wet probe's span, and the bounds are for surfaces that don't.
    some(fitted) => tank.volume_ml(fitted).clamp(low_ml, high_ml)
    none if statuses.any(status => status is :covered(_)) => (low_ml + high_ml) / 2

    // No probe touches fuel, so the pilot isn't promised any that only might be there.
    none => low_ml
  }

  Quantity { low_ml, best_ml, high_ml, capacity_ml: tank.capacity_ml, surface }
}

// The heights that each probe allows, which is all that the bounds take from its status.
type Heights = [Span; max_probes]

fn heights_of(statuses: [Status]) -> Heights {
  require statuses.size <= max_probes
  claim every i in 0..max_probes {
    result[i] == if i < statuses.size { statuses[i].span() } else { Span.unknown() }
  }

  var heights: Heights = [Span.unknown(); max_probes]
  for i, status in statuses { heights[i] = status.span() }
  heights
}

fn volumes_within(
  tank: TankTable,
  probes: [Probe],
  heights: Heights,
  allowed: Envelope,
) -> Volumes? {
  require probes.size <= max_probes, not allowed.is_empty()
  require allowed.pitch.is_within(tank.grid.pitches.span())
  require allowed.roll.is_within(tank.grid.rolls.span())
  claim every surface: ExactSurface {
    if allowed.holds(surface) and passes_through(surface, probes, heights) {
      result is some(found) and found.has(tank.exact_volume_ml(surface))
    }
  }

  tank.extremes(allowed.pitch, allowed.roll, (pitches, rolls) => {
    levels_at(probes, heights, allowed.level_um, pitches, rolls)
  })
}

// Within a cell of the table, `volumes_within` pairs every level with every slope, though the
// probes tie the two together. That would waste much of what a tilt tells, so this cuts the slopes
// finer.
fn volumes_by_pieces(
  tank: TankTable,
  probes: [Probe],
  heights: Heights,
  allowed: Envelope,
) -> Volumes? {
  require probes.size <= max_probes, not allowed.is_empty()
  require allowed.pitch.is_within(tank.grid.pitches.span())
  require allowed.roll.is_within(tank.grid.rolls.span())
  claim every surface: ExactSurface {
    if allowed.holds(surface) and passes_through(surface, probes, heights) {
      result is some(found) and found.has(tank.exact_volume_ml(surface))
    }
  }

  var all: Volumes? = none
  for i in 0..pieces {
    for j in 0..pieces {
      piece = Envelope {
        ..allowed,
        pitch: piece_of(allowed.pitch, i),
        roll: piece_of(allowed.roll, j),
      }

      found = volumes_within(tank, probes, heights, piece) else continue
      all = found.joined(all else found)
    }
  }

  all
}

// Each slope is cut into this many. More would take longer, and gain little.
const pieces = 4

// Neighboring pieces share an end, since a real slope can be between two whole numbers.
fn piece_of(slopes: Span, index: Int) -> Span {
  require not slopes.is_empty(), 0 <= index < pieces
  claim result.is_within(slopes) and not result.is_empty()

  width = slopes.high - slopes.low
  Span { low: slopes.low + width * index / pieces, high: slopes.low + width * (index + 1) / pieces }
}

// Those of the levels that every probe allows at one of these slopes, if there are any. Where few
// probes are wet the envelope is wide open, and this is much narrower than its own span.
fn levels_at(probes: [Probe], heights: Heights, levels: Span, pitches: Span, rolls: Span) -> Span? {
  require probes.size <= max_probes
  claim never panics
  claim every surface: ExactSurface {
    if surface.is_in(levels, pitches, rolls) and passes_through(surface, probes, heights) {
      result is some(found) and found.holds(surface.level_um, surface.unit)
    }
  }

  var low = Int(levels.low), high = Int(levels.high)
  for i, tube in probes {
    prove every surface: ExactSurface {
      if surface.is_in(levels, pitches, rolls) {
        rises_hold(pitches, tube.x_mm, surface.pitch, surface.unit)
          and rises_hold(rolls, tube.y_mm, surface.roll, surface.unit)
      }
    } by {
      // The level is the height at a probe, less the rise to it along each axis.
      rise_is_bounded(pitches, tube.x_mm, surface.pitch, surface.unit)
      rise_is_bounded(rolls, tube.y_mm, surface.roll, surface.unit)
    }

    (least_along, most_along) = rises(pitches, tube.x_mm)
    (least_across, most_across) = rises(rolls, tube.y_mm)
    low = max(low, heights[i].low - most_along - most_across)
    high = min(high, heights[i].high - least_along - least_across)
  }

  if low <= high { Span { low, high } } else { none }
}

// The least and the most that these slopes rise over a distance.
fn rises(slopes: Span, distance_mm: Position) -> (Int, Int) {
  (a, b) = (slopes.low * distance_mm, slopes.high * distance_mm)
  (min(a, b), max(a, b))
}
