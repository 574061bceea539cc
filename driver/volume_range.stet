// Finds the least and the most that the table gives, over the surfaces that the probes allow.

part volume_range_proofs

import ./envelope { Envelope, max_probes }
import ./geometry { ExactSurface, Position, Span }
import ./limits { Limits, passes_through }
import ./probe { Probe }
import ./tank_table { TankTable, Volumes }

// Within a cell of the table, this pairs every level with every slope, though the probes tie the
// two together. So the range can be wider than it has to be. If it's none, no surface is within the
// limits.
pub fn volume_range(
  tank: TankTable,
  probes: [Probe],
  limits: Limits,
  allowed: Envelope,
) -> Volumes? {
  require probes.size <= max_probes, not allowed.is_empty()
  require allowed.pitch.is_within(tank.grid.pitches.span())
  require allowed.roll.is_within(tank.grid.rolls.span())
  claim every surface: ExactSurface {
    if allowed.holds(surface) and passes_through(surface, probes, limits) {
      result is some(found) and found.has(tank.exact_volume_ml(surface))
    }
  }

  tank.extremes(allowed.pitch, allowed.roll, (pitches, rolls) => {
    levels_at(probes, limits, allowed.level_um, pitches, rolls)
  })
}

// The same as `volume_range`, but it cuts the slopes into pieces and takes each in turn. That ties
// the levels more closely to the slopes, so the range is narrower and takes longer to find.
pub fn volume_range_cut_finer(
  tank: TankTable,
  probes: [Probe],
  limits: Limits,
  allowed: Envelope,
) -> Volumes? {
  require probes.size <= max_probes, not allowed.is_empty()
  require allowed.pitch.is_within(tank.grid.pitches.span())
  require allowed.roll.is_within(tank.grid.rolls.span())
  claim every surface: ExactSurface {
    if allowed.holds(surface) and passes_through(surface, probes, limits) {
      result is some(found) and found.has(tank.exact_volume_ml(surface))
    }
  }

  var all: Volumes? = none
  for i in 0..pieces {
    for j in 0..pieces {
      piece = Envelope {
        ..allowed,
        pitch: piece_of(allowed.pitch, i),
        roll: piece_of(allowed.roll, j),
      }

      found = volume_range(tank, probes, limits, piece) else continue
      all = found.joined(all else found)
    }
  }

  all
}

// Each slope is cut into this many. More would take longer, and gain little.
const pieces = 4

// Neighboring pieces share an end, since a real slope can be between two whole numbers.
fn piece_of(slopes: Span, index: Int) -> Span {
  require not slopes.is_empty(), 0 <= index < pieces
  claim result.is_within(slopes) and not result.is_empty()

  width = slopes.high - slopes.low
  Span { low: slopes.low + width * index / pieces, high: slopes.low + width * (index + 1) / pieces }
}

// Those of the levels that every probe allows at one of these slopes, if there are any. Where few
// probes are wet the envelope is wide open, and this is much narrower than its own span.
fn levels_at(probes: [Probe], limits: Limits, levels: Span, pitches: Span, rolls: Span) -> Span? {
  require probes.size <= max_probes
  claim never panics
  claim every surface: ExactSurface {
    if surface.is_in(levels, pitches, rolls) and passes_through(surface, probes, limits) {
      result is some(found) and found.holds(surface.level_um, surface.unit)
    }
  }

  var low = Int(levels.low), high = Int(levels.high)
  for i, tube in probes {
    prove every surface: ExactSurface {
      if surface.is_in(levels, pitches, rolls) {
        rises_hold(pitches, tube.x_mm, surface.pitch, surface.unit)
          and rises_hold(rolls, tube.y_mm, surface.roll, surface.unit)
      }
    } by {
      // The level is the height at a probe, less the rise to it along each axis.
      rise_is_bounded(pitches, tube.x_mm, surface.pitch, surface.unit)
      rise_is_bounded(rolls, tube.y_mm, surface.roll, surface.unit)
    }

    (least_along, most_along) = rises(pitches, tube.x_mm)
    (least_across, most_across) = rises(rolls, tube.y_mm)
    low = max(low, limits[i].low - most_along - most_across)
    high = min(high, limits[i].high - least_along - least_across)
  }

  if low <= high { Span { low, high } } else { none }
}

// The least and the most that these slopes rise over a distance.
fn rises(slopes: Span, distance_mm: Position) -> (Int, Int) {
  (a, b) = (slopes.low * distance_mm, slopes.high * distance_mm)
  (min(a, b), max(a, b))
}
