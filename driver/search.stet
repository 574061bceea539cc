// Finds the surface with whole slopes that's nearest to an aim, among those within some limits.

part search_proofs

import ./envelope { Envelope, max_probes }
import ./geometry { Slope, Span, Surface, all_levels }
import ./limits { Limits, is_within, no_limits }
import ./probe { Probe }

// Where some points are: their centroid, with x and y in millimeters and the height z in
// micrometers, and the sums of products of their offsets from it.
pub data Points { count: F64, x: F64, y: F64, z: F64, xx: F64, xy: F64, yy: F64 }

// The ideal surface, which has this pitch and roll and passes through the points' centroid.
pub data Aim { points: Points, pitch: F64, roll: F64, measure: Measure }

// How another surface's distance from the ideal one is measured. Don't move floats into just one
// case: the build can work out both costs, and multiplying unset ones doubled the search's time.
pub type Measure =
  | heights  // By the squares of its errors in height, at the points.
  | slopes   // By the squares of its errors in pitch and roll. Its level costs nothing.

// What it costs to miss the ideal level, pitch and roll by these amounts.
inline fn Aim.cost(self, up: F64, along: F64, across: F64) -> F64 {
  Points { count, xx, xy, yy, .. } = @points
  match @measure {
    :heights => count * up * up + xx * along * along + (2.0 * xy * along + yy * across) * across
    :slopes => along * along + across * across
  }
}

fn Aim.best_level(self, pitch: Slope, roll: Slope) -> F64 {
  @points.z - F64(pitch) * @points.x - F64(roll) * @points.y
}

// The best surface in the envelope, whatever the probes allow. That seldom takes a search.
pub fn Aim.best_in(self, allowed: Envelope) -> Surface {
  require not allowed.is_empty()
  claim allowed.has(result)

  (pitch, roll) = (nearest(allowed.pitch, @pitch), nearest(allowed.roll, @roll))
  level = @best_level(pitch, roll)
  level_um = nearest(allowed.level_um, level)

  // If the envelope stops one of the three, the best values of the others change too.
  if (F64(pitch), F64(roll), F64(level_um)) != (@pitch.round(), @roll.round(), level.round()) {
    return @search([], no_limits, allowed)
  }

  Surface { level_um, pitch, roll }
}

// The best surface in the envelope that's within the limits. If none is, it's the one that comes
// closest to them. This tries every pitch.
pub fn Aim.search(self, probes: [Probe], limits: Limits, allowed: Envelope) -> Surface {
  require probes.size <= max_probes, not allowed.is_empty()
  claim allowed.has(result)
  claim every other: Surface {
    if allowed.has(other) and is_within(other, probes, limits) { is_within(result, probes, limits) }
  }

  var best = @best_roll(allowed.pitch.low, probes, limits, allowed)
  for pitch in allowed.pitch.low + 1..allowed.pitch.high + 1 {
    invariant best.gap_um > 0 or is_within(best.surface, probes, limits)
    invariant every other: Surface {
      if other.pitch < pitch and allowed.has(other) and is_within(other, probes, limits) {
        best.gap_um == 0
      }
    }

    found = @best_roll(pitch, probes, limits, allowed)
    if found.beats(best) { best = found }
  }

  best.surface
}

// At one pitch, the gap and the cost are convex in the roll, so this bisects it.
fn Aim.best_roll(
  self,
  pitch: Slope,
  probes: [Probe],
  limits: Limits,
  allowed: Envelope,
) -> Candidate {
  require probes.size <= max_probes, not allowed.is_empty(), allowed.pitch.has(pitch)
  claim allowed.has(result.surface)
  claim result.gap_um > 0 or is_within(result.surface, probes, limits)
  claim every other: Surface {
    if other.pitch == pitch and allowed.has(other) and is_within(other, probes, limits) {
      result.gap_um == 0
    }
  }

  spec room = Room { pitch, probes, limits, levels: allowed.level_um }
  var low: Slope = allowed.roll.low, high: Slope = allowed.roll.high
  while low < high {
    invariant allowed.roll.low <= low <= high <= allowed.roll.high
    invariant every other: Surface {
      if other.pitch == pitch and allowed.has(other) and is_within(other, probes, limits) {
        room.has_gap(0, min(max(other.roll, low), high))
      }
    }

    decreases high - low

    roll = low + (high - low) / 2
    here = @best_at(pitch, roll, probes, limits, allowed.level_um)
    next = @best_at(pitch, roll + 1, probes, limits, allowed.level_um)
    proof gap_grows(room, roll, here.gap_um, next.gap_um)
    if next.beats(here) { low = roll + 1 } else { high = roll }
  }

  @best_at(pitch, low, probes, limits, allowed.level_um)
}

// The gap is how far the limits are from leaving any level at these slopes, and is usually 0.
data Candidate { surface: Surface, gap_um: Size, cost: F64 }

fn Candidate.beats(self, other: Candidate) -> Bool {
  if @gap_um == other.gap_um { @cost < other.cost } else { @gap_um < other.gap_um }
}

fn Aim.best_at(
  self,
  pitch: Slope,
  roll: Slope,
  probes: [Probe],
  limits: Limits,
  levels: Span,
) -> Candidate {
  require probes.size <= max_probes, not levels.is_empty(), levels.is_within(all_levels)

  spec room = Room { pitch, probes, limits, levels }
  claim result.surface.pitch == pitch and result.surface.roll == roll
  claim levels.has(result.surface.level_um)
  claim room.has_gap(result.gap_um, roll)
  claim result.gap_um > 0 or is_within(result.surface, probes, limits)

  var low = Int(levels.low), high = Int(levels.high)
  for i, tube in probes {
    invariant every k in -1..i { room.lowest(k, roll) <= low }
    invariant every k in -1..i { room.highest(k, roll) >= high }
    invariant any k in -1..i { room.lowest(k, roll) == low }
    invariant any k in -1..i { room.highest(k, roll) == high }

    rise = pitch * tube.x_mm + roll * tube.y_mm
    (low, high) = (max(low, limits[i].low - rise), min(high, limits[i].high - rise))
  }

  ideal = @best_level(pitch, roll)
  level = if low <= high { min(max(ideal, F64(low)), F64(high)) } else { F64(low + high) / 2.0 }
  cost = @cost(level - ideal, F64(pitch) - @pitch, F64(roll) - @roll)
  choices = if low <= high { Span { low, high } } else { levels }
  Candidate {
    surface: Surface { level_um: nearest(choices, level), pitch, roll },
    gap_um: max(low - high, 0),
    cost,
  }
}

fn nearest(span: Span, value: F64) -> Int {
  require not span.is_empty()
  claim span.has(result)

  value.round().to_int_clamped(span.low, span.high)
}
