// Fits a flat surface to the probes, in one way without a tilt and in another with one.
//
// Both fits start from the least squares of the wet probes' depths, and make an aim of that. Both
// then take the best surface for their aim that's in the envelope, and search for another only if
// a probe rules that one out. They differ in the aim, and in which probes can rule a surface out.

part fit_proofs

import ./envelope { Envelope, max_probes }
import ./geometry { Span, Surface, Tilt }
import ./least_squares { LeastSquares, Sums, only_depths_are_summed, wet_sums }
import ./limits { keeps, limits_of, no_limits }
import ./probe { Fuel, Probe, Status, differ_only_in_faults }
import ./search { Aim, Points }

// A surface in the envelope, or none if no probe has a depth. If no whole slopes suit the probes
// that limit it, it's the one that comes closest.
pub fn fit(
  probes: [Probe],
  fuel: Fuel,
  statuses: [Status],
  allowed: Envelope,
  tilt: Tilt?,
) -> Surface? {
  require statuses.size == probes.size, probes.size <= max_probes, not allowed.is_empty()
  claim (result is not none) == statuses.any(status => status is :wet(_, _))
  claim if result is some(surface) { allowed.has(surface) }
  claim every other: Surface {
    if tilt is not none and allowed.has(other) and agrees(other, probes, statuses) {
      if result is some(surface) { agrees(surface, probes, statuses) }
    }
  }

  sums = wet_sums(probes, fuel, statuses)
  if sums.count == 0 { return none }
  match tilt {
    none => fit_without_tilt(probes, statuses, sums, allowed)
    some(given) => fit_with_tilt(probes, statuses, sums, allowed, given)
  }
}

// Aims for the least squared error in the depths. Only the dry and covered probes limit it.
fn fit_without_tilt(probes: [Probe], statuses: [Status], sums: Sums, allowed: Envelope) -> Surface {
  require statuses.size == probes.size, probes.size <= max_probes, not allowed.is_empty()

  squares = LeastSquares(sums, middle(allowed.pitch), middle(allowed.roll))
  aim = Aim { points: squares.depths, pitch: squares.pitch, roll: squares.roll, measure: :heights }

  own = aim.best_in(allowed)
  dry_or_covered = limits_of(statuses, :dry_or_covered)
  if keeps(own, probes, dry_or_covered) { return own }
  aim.search(probes, dry_or_covered, allowed)
}

fn middle(span: Span) -> F64 { F64(span.low + span.high) / 2.0 }

// Aims for the slopes that the depths set, and for the tilt's where they leave one open. Every
// probe limits it.
fn fit_with_tilt(
  probes: [Probe],
  statuses: [Status],
  sums: Sums,
  allowed: Envelope,
  tilt: Tilt,
) -> Surface {
  require statuses.size == probes.size, probes.size <= max_probes, not allowed.is_empty()

  squares = LeastSquares(sums, F64(tilt.pitch), F64(tilt.roll))
  (pitch, roll) = slopes_to_aim_for(squares, sums.noise, tilt)

  // The wet probes' limits keep the surface near the depths, so the nearest slopes are the best.
  // Squared errors would take an open one far from the tilt, to gain less than a probe can tell.
  aim = Aim { points: squares.depths, pitch, roll, measure: :slopes }

  // The wet probes' own fit comes first, so that the others only move it if they rule it out.
  var own = aim.best_in(allowed)
  wet = limits_of(statuses, :wet)
  if not keeps(own, probes, wet) { own = aim.search(probes, wet, allowed) }

  if keeps(own, probes, limits_of(statuses, :dry_or_covered)) { return own }
  aim.search(probes, limits_of(statuses, :all), allowed)
}

// A slope is open if the timer's error could move it by more than this many millimeters in a meter,
// which is nearly half a degree.
const max_settled_error = 8.0

// The depths' own slopes, with any that's open moved toward the tilt's. Probes can be nearly in a
// line in any direction, so this takes the slopes along and across the line that they're nearest
// to. Neither affects the other.
fn slopes_to_aim_for(squares: LeastSquares, noise: F64, tilt: Tilt) -> (F64, F64) {
  Points { xx, xy, yy, .. } = squares.depths
  angle = (2.0 * xy).atan2(xx - yy) / 2.0
  (cos, sin) = (angle.cos(), angle.sin())
  var pitch = squares.pitch, roll = squares.roll
  for (dx, dy) in [(cos, sin), (-sin, cos)] {
    // The most that the timer's error can move the slope in this direction.
    error = (noise / (xx * dx * dx + 2.0 * xy * dx * dy + yy * dy * dy)).sqrt()
    if error <= max_settled_error { continue }

    // The depths still rule out a slope that's further from theirs than that. But if the error is
    // wider than the margin, they add nothing to the tilt.
    gap = (F64(tilt.pitch) - squares.pitch) * dx + (F64(tilt.roll) - squares.roll) * dy
    step = if error < F64(tilt.margin) { min(max(gap, -error), error) } else { gap }
    (pitch, roll) = (pitch + step * dx, roll + step * dy)
  }

  (pitch, roll)
}
