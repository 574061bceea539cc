// Fits a flat surface through the probes that have a depth, by least squares.

part fit_proofs

import ./envelope { Envelope, max_probes }
import ./geometry { Span, Surface, Tilt }
import ./limits { Limiting, keeps, limits_of, no_limits }
import ./probe { Fuel, Probe, Status, differ_only_in_faults, timer_error_um }
import ./search { Aim, Measure, Point, Spread }

// The slopes are drawn toward the tilt, or else the envelope's middle, about as hard as by two
// probes 5 mm apart. That decides a slope which the depths say nothing of, as when they're in a
// line, and barely moves others.
const pull_mm2 = 10.0

// With a tilt, a slope is open if the timer's error could move it by more than this many
// millimeters in a meter, which is nearly half a degree.
const max_settled_error = 8.0

// Sums over the wet probes, of positions in millimeters and heights (z) in micrometers.
data Sums {
  count: Int = 0,
  x: F64 = 0.0,
  y: F64 = 0.0,
  z: F64 = 0.0,
  xx: F64 = 0.0,
  xy: F64 = 0.0,
  yy: F64 = 0.0,
  xz: F64 = 0.0,
  yz: F64 = 0.0,

  // The squares of how far the timer's error can put each height off.
  noise: F64 = 0.0,
}

inline fn Sums.add(edit self, x: F64, y: F64, z: F64, noise: F64) {
  @count += 1
  @noise += noise * noise
  (@x, @y, @z) = (@x + x, @y + y, @z + z)
  (@xx, @xy, @yy) = (@xx + x * x, @xy + x * y, @yy + y * y)
  (@xz, @yz) = (@xz + x * z, @yz + y * z)
}

// The surface that's nearest the depths, of those in the envelope that the dry and covered probes
// allow. With a tilt, the wet ones have to allow it too. If none with whole slopes suits them all,
// it's the one that comes closest. Returns none if no probe has a depth.
pub fn fit(
  probes: [Probe],
  fuel: Fuel,
  statuses: [Status],
  allowed: Envelope,
  tilt: Tilt?,
) -> Surface? {
  require statuses.size == probes.size, probes.size <= max_probes, not allowed.is_empty()
  claim (result is not none) == statuses.any(status => status is :wet(_, _))
  claim if result is some(surface) { allowed.has(surface) }
  claim every other: Surface {
    if tilt is not none and allowed.has(other) and agrees(other, probes, statuses) {
      if result is some(surface) { agrees(surface, probes, statuses) }
    }
  }

  sums = wet_sums(probes, fuel, statuses)
  if sums.count == 0 { return none }
  aim = Squares(sums, allowed, tilt).aim()

  // The wet probes' own fit comes first, so that the others only move it if they rule it out.
  var own = aim.best_in(allowed)
  if tilt is not none and not keeps(own, probes, limits_of(statuses, :wet)) {
    own = aim.search(probes, limits_of(statuses, :wet), allowed)
  }

  if keeps(own, probes, limits_of(statuses, :dry_or_covered)) { return own }
  limiting: Limiting = if tilt is none { :dry_or_covered } else { :all }
  aim.search(probes, limits_of(statuses, limiting), allowed)
}

fn wet_sums(probes: [Probe], fuel: Fuel, statuses: [Status]) -> Sums {
  require statuses.size == probes.size
  claim result.count == statuses.count(status => status is :wet(_, _))

  var sums = Sums {}
  for i, status in statuses {
    if status is :wet(height, span) {
      noise = timer_error_um(probes[i], fuel, span)
      sums.add(F64(probes[i].x_mm), F64(probes[i].y_mm), F64(height), noise)
    }
  }

  sums
}

// The sum of a surface's squared errors. It's least for the one with this pitch and roll through
// the depths' centroid (x, y, z), and the rest say how it grows from there.
data Squares {
  count: F64,
  x: F64,
  y: F64,
  z: F64,
  pitch: F64,
  roll: F64,
  xx: F64,
  xy: F64,
  yy: F64,

  // With a tilt, the pitch and the roll are the ones to aim for, once any open slope is moved.
  has_tilt: Bool,
}

// Solves the normal equations, taken about the centroid.
fn Squares.new(sums: Sums, allowed: Envelope, tilt: Tilt?) -> Squares {
  (likely_pitch, likely_roll) = match tilt {
    some(given) => (F64(given.pitch), F64(given.roll))
    none => (middle(allowed.pitch), middle(allowed.roll))
  }

  count = F64(sums.count)
  (x, y, z) = (sums.x / count, sums.y / count, sums.z / count)
  xx = sums.xx - sums.x * x + pull_mm2
  xy = sums.xy - sums.x * y
  yy = sums.yy - sums.y * y + pull_mm2
  xz = sums.xz - sums.x * z + pull_mm2 * likely_pitch
  yz = sums.yz - sums.y * z + pull_mm2 * likely_roll

  determinant = xx * yy - xy * xy
  (pitch, roll) = ((xz * yy - yz * xy) / determinant, (yz * xx - xz * xy) / determinant)
  squares = Squares { count, x, y, z, pitch, roll, xx, xy, yy, has_tilt: tilt is not none }
  if tilt is some(given) { squares.toward(given, sums.noise) } else { squares }
}

// Moves any open slope toward the tilt's. Probes can be nearly in a line in any direction, so this
// takes the slopes along and across the line that they're nearest to. Neither affects the other.
fn Squares.toward(self, tilt: Tilt, noise: F64) -> Squares {
  angle = (2.0 * @xy).atan2(@xx - @yy) / 2.0
  (cos, sin) = (angle.cos(), angle.sin())
  var pitch = @pitch, roll = @roll
  for (dx, dy) in [(cos, sin), (-sin, cos)] {
    // The most that the timer's error can move the slope in this direction.
    error = (noise / (@xx * dx * dx + 2.0 * @xy * dx * dy + @yy * dy * dy)).sqrt()
    if error <= max_settled_error { continue }

    // The depths still rule out a slope that's further from theirs than that. But if the error is
    // wider than the margin, they add nothing to the tilt.
    gap = (F64(tilt.pitch) - @pitch) * dx + (F64(tilt.roll) - @roll) * dy
    step = if error < F64(tilt.margin) { min(max(gap, -error), error) } else { gap }
    (pitch, roll) = (pitch + step * dx, roll + step * dy)
  }

  Squares { ..self, pitch, roll }
}

fn Squares.aim(self) -> Aim {
  // With a tilt, the limits keep the surface near the depths, so the nearest slopes are the best.
  // Squared errors would take an open one far from the tilt, to gain less than a probe can tell.
  spread = Spread { count: @count, xx: @xx, xy: @xy, yy: @yy }
  measure: Measure = if @has_tilt { :slopes } else { :heights(spread) }
  Aim { through: Point { x: @x, y: @y, z: @z }, pitch: @pitch, roll: @roll, measure }
}

fn middle(span: Span) -> F64 { F64(span.low + span.high) / 2.0 }
