// Turns the surfaces that the probes allow into an amount of fuel.

part quantity_proofs

import ./envelope { Envelope, max_probes }
import ./fit { fit, fit_ignores_faults }
import ./geometry { ExactSurface, Position, Span, Surface, Tilt }
import ./probe { Fuel, Probe, Status, all_allow, differ_only_in_faults, no_probe }
import ./tank_table { Milliliters, TankTable, Volumes }

// The amount to show, between the least and the most that there could be. The surface is the one
// that was fitted, or none if no probe had a depth.
pub type Quantity {
  pub readonly low_ml: Milliliters,
  pub readonly best_ml: Milliliters,
  pub readonly high_ml: Milliliters,
  pub readonly capacity_ml: Milliliters,
  pub readonly surface: Surface?,
}
  claim @low_ml <= @best_ml <= @high_ml <= @capacity_ml

// Whether the bounds have every volume that's within the table's tolerance of what it gives for
// this surface, and that the tank can hold.
pub spec fn bounds_fuel_under(found: Quantity, surface: ExactSurface, tank: TankTable) -> Bool {
  listed_ml = tank.exact_volume_ml(surface)
  found.low_ml <= max(listed_ml - tank.tolerance_ml, 0)
    and min(listed_ml + tank.tolerance_ml, tank.capacity_ml) <= found.high_ml
}

pub spec fn follows_fit(
  found: Quantity,
  tank: TankTable,
  probes: [Probe],
  fuel: Fuel,
  statuses: [Status],
  allowed: Envelope,
  tilt: Tilt?,
) -> Bool {
  require statuses.size == probes.size, probes.size <= max_probes

  if allowed.is_empty() or found.surface != fit(probes, fuel, statuses, allowed, tilt) {
    return false
  }

  fitted = found.surface else return true
  tank.grid.covers(fitted.pitch, fitted.roll)
    and found.best_ml == min(max(tank.volume_ml(fitted), found.low_ml), found.high_ml)
}

pub Quantity is Shown {
  fn text(self) -> Text {
    spec near = @rounded()
    claim result == "{liters(near.best_ml)} L ({liters(near.low_ml)} to {liters(near.high_ml)})"

    shown = @rounded()
    "{liters(shown.best_ml)} L ({liters(shown.low_ml)} to {liters(shown.high_ml)})"
  }
}

// Rounds to tenths of a liter, but never past the capacity, which may not be a whole tenth.
fn Quantity.rounded(self) -> Quantity {
  // The bounds are rounded outward, so that they still hold.
  claim @low_ml - 100 < result.low_ml <= @low_ml
  claim @high_ml <= result.high_ml < @high_ml + 100
  claim (result.best_ml - @best_ml).abs() <= 50
  claim 0 <= result.low_ml <= result.best_ml <= result.high_ml <= @capacity_ml

  Quantity {
    ..self,
    low_ml: @low_ml / 100 * 100,
    best_ml: min((@best_ml + 50) / 100 * 100, @capacity_ml),
    high_ml: min(@high_ml.round_up(100), @capacity_ml),
  }
}

// An exact amount, with one decimal place if that's enough, and otherwise three.
fn liters(ml: Milliliters) -> Text {
  if ml % 100 == 0 { return "{ml / 1000}.{ml / 100 % 10}" }
  "{ml / 1000}.{(ml % 1000).zero_pad(3)}"
}

// The needle closes one part in this many of the gap, at each reading.
pub type Damping = Int where 1 <= it <= 100

// Whether `shown` is `found`, with its needle one step on from last_ml and nothing else changed.
pub spec fn is_damped(shown: Quantity, found: Quantity, last_ml: Int, damping: Damping) -> Bool {
  step_ml = ((found.best_ml - last_ml).abs() + damping - 1) / damping
  expected_ml = if last_ml <= found.best_ml {
    max(last_ml + step_ml, found.low_ml)
  } else {
    min(last_ml - step_ml, found.high_ml)
  }

  shown.best_ml == expected_ml
    and shown.low_ml == found.low_ml
    and shown.high_ml == found.high_ml
    and shown.capacity_ml == found.capacity_ml
    and shown.surface == found.surface
}

// Moves the needle one step from last_ml toward the quantity that was found.
pub fn damp(found: Quantity, last_ml: Milliliters, damping: Damping) -> Quantity {
  // The step is rounded up, or the needle would stall short of its mark.
  gap_ml = found.best_ml - last_ml
  moved_ml = last_ml + gap_ml.sign() * gap_ml.abs().ceil_div(damping)

  // The needle mustn't lag so far that it shows an amount that the probes have ruled out.
  Quantity { ..found, best_ml: moved_ml.clamp(found.low_ml, found.high_ml) }
}

// Returns none if it turns out that no surface in the envelope fits every probe.
pub fn estimate(
  tank: TankTable,
  probes: [Probe],
  fuel: Fuel,
  statuses: [Status],
  allowed: Envelope,
  tilt: Tilt?,
) -> Quantity? {
  require statuses.size == probes.size, probes.size <= max_probes
  require allowed.pitch.is_within(tank.grid.pitches.span())
  require allowed.roll.is_within(tank.grid.rolls.span())
  claim if result is some(found) { found.capacity_ml == tank.capacity_ml }
  claim if result is some(found) {
    (found.surface is not none) == statuses.any(status => status is :wet(_, _))
  }

  claim if result is some(found) {
    follows_fit(found, tank, probes, fuel, statuses, allowed, tilt)
  }

  // The bounds have whatever the tank could hold under any surface that the probes allow.
  claim every surface: ExactSurface {
    if allowed.holds(surface) and all_allow(probes, statuses, surface, no_probe) {
      result is some(found) and bounds_fuel_under(found, surface, tank)
    }
  }

  if allowed.is_empty() { return none }
  heights = heights_of(statuses)
  volumes = try if tilt is none {
    volumes_within(tank, probes, heights, allowed)
  } else {
    volumes_by_pieces(tank, probes, heights, allowed)
  }

  // The table's own error widens the bounds, but not past empty or full.
  high_ml = min(volumes.most_ml + tank.tolerance_ml, tank.capacity_ml)
  low_ml = (volumes.least_ml - tank.tolerance_ml).clamp(0, high_ml)

  surface = fit(probes, fuel, statuses, allowed, tilt)
  best_ml = match surface {
    // The fit may pass outside a wet probe's span, and the bounds are for surfaces that don't.
    some(fitted) => tank.volume_ml(fitted).clamp(low_ml, high_ml)
    none if statuses.any(status => status is :covered(_)) => (low_ml + high_ml) / 2

    // No probe touches fuel, so the pilot isn't promised any that only might be there.
    none => low_ml
  }

  Quantity { low_ml, best_ml, high_ml, capacity_ml: tank.capacity_ml, surface }
}

// The heights that each probe allows, which is all that the bounds take from its status.
type Heights = [Span; max_probes]

fn heights_of(statuses: [Status]) -> Heights {
  require statuses.size <= max_probes
  claim every i in 0..max_probes {
    result[i] == if i < statuses.size { statuses[i].span() } else { Span.unknown() }
  }

  var heights: Heights = [Span.unknown(); max_probes]
  for i, status in statuses { heights[i] = status.span() }
  heights
}

fn volumes_within(
  tank: TankTable,
  probes: [Probe],
  heights: Heights,
  allowed: Envelope,
) -> Volumes? {
  require probes.size <= max_probes, not allowed.is_empty()
  require allowed.pitch.is_within(tank.grid.pitches.span())
  require allowed.roll.is_within(tank.grid.rolls.span())
  claim every surface: ExactSurface {
    if allowed.holds(surface) and passes_through(surface, probes, heights) {
      result is some(found) and found.has(tank.exact_volume_ml(surface))
    }
  }

  tank.extremes(allowed.pitch, allowed.roll, (pitches, rolls) => {
    levels_at(probes, heights, allowed.level_um, pitches, rolls)
  })
}

// Within a cell of the table, `volumes_within` pairs every level with every slope, though the
// probes tie the two together. That would waste much of what a tilt tells, so this cuts the slopes
// finer.
fn volumes_by_pieces(
  tank: TankTable,
  probes: [Probe],
  heights: Heights,
  allowed: Envelope,
) -> Volumes? {
  require probes.size <= max_probes, not allowed.is_empty()
  require allowed.pitch.is_within(tank.grid.pitches.span())
  require allowed.roll.is_within(tank.grid.rolls.span())
  claim every surface: ExactSurface {
    if allowed.holds(surface) and passes_through(surface, probes, heights) {
      result is some(found) and found.has(tank.exact_volume_ml(surface))
    }
  }

  var all: Volumes? = none
  for i in 0..pieces {
    for j in 0..pieces {
      piece = Envelope {
        ..allowed,
        pitch: piece_of(allowed.pitch, i),
        roll: piece_of(allowed.roll, j),
      }

      found = volumes_within(tank, probes, heights, piece) else continue
      all = found.joined(all else found)
    }
  }

  all
}

// Each slope is cut into this many. More would take longer, and gain little.
const pieces = 4

// Neighboring pieces share an end, since a real slope can be between two whole numbers.
fn piece_of(slopes: Span, index: Int) -> Span {
  require not slopes.is_empty(), 0 <= index < pieces
  claim result.is_within(slopes) and not result.is_empty()

  width = slopes.high - slopes.low
  Span { low: slopes.low + width * index / pieces, high: slopes.low + width * (index + 1) / pieces }
}

// Those of the levels that every probe allows at one of these slopes, if there are any. Where few
// probes are wet the envelope is wide open, and this is much narrower than its own span.
fn levels_at(probes: [Probe], heights: Heights, levels: Span, pitches: Span, rolls: Span) -> Span? {
  require probes.size <= max_probes
  claim never panics
  claim every surface: ExactSurface {
    if surface.is_in(levels, pitches, rolls) and passes_through(surface, probes, heights) {
      result is some(found) and found.holds(surface.level_um, surface.unit)
    }
  }

  var low = Int(levels.low), high = Int(levels.high)
  for i, tube in probes {
    prove every surface: ExactSurface {
      if surface.is_in(levels, pitches, rolls) {
        rises_hold(pitches, tube.x_mm, surface.pitch, surface.unit)
          and rises_hold(rolls, tube.y_mm, surface.roll, surface.unit)
      }
    } by {
      // The level is the height at a probe, less the rise to it along each axis.
      rise_is_bounded(pitches, tube.x_mm, surface.pitch, surface.unit)
      rise_is_bounded(rolls, tube.y_mm, surface.roll, surface.unit)
    }

    (least_along, most_along) = rises(pitches, tube.x_mm)
    (least_across, most_across) = rises(rolls, tube.y_mm)
    low = max(low, heights[i].low - most_along - most_across)
    high = min(high, heights[i].high - least_along - least_across)
  }

  if low <= high { Span { low, high } } else { none }
}

// The least and the most that these slopes rise over a distance.
fn rises(slopes: Span, distance_mm: Position) -> (Int, Int) {
  (a, b) = (slopes.low * distance_mm, slopes.high * distance_mm)
  (min(a, b), max(a, b))
}
