// Fits a flat surface through the probes that have a depth, by least squares.

part fit_proofs

import ./envelope { Envelope, max_probes }
import ./geometry { Slope, Span, Surface, Tilt, all_levels }
import ./probe { Fuel, Probe, Status, differ_only_in_faults, timer_error_um }

// The slopes are drawn toward the tilt, or else the envelope's middle, about as hard as by two
// probes 5 mm apart. That decides a slope which the depths say nothing of, as when they're in a
// line, and barely moves others.
const pull_mm2 = 10.0

// With a tilt, a slope is open if the timer's error could move it by more than this many
// millimeters in a meter, which is nearly half a degree.
const max_settled_error = 8.0

// Sums over the wet probes, of positions in millimeters and heights (z) in micrometers.
data Sums {
  count: Int = 0,
  x: F64 = 0.0,
  y: F64 = 0.0,
  z: F64 = 0.0,
  xx: F64 = 0.0,
  xy: F64 = 0.0,
  yy: F64 = 0.0,
  xz: F64 = 0.0,
  yz: F64 = 0.0,

  // The squares of how far the timer's error can put each height off.
  noise: F64 = 0.0,
}

inline fn Sums.add(edit self, x: F64, y: F64, z: F64, noise: F64) {
  @count += 1
  @noise += noise * noise
  (@x, @y, @z) = (@x + x, @y + y, @z + z)
  (@xx, @xy, @yy) = (@xx + x * x, @xy + x * y, @yy + y * y)
  (@xz, @yz) = (@xz + x * z, @yz + y * z)
}

// The surface that's nearest the depths, of those in the envelope that the dry and covered probes
// allow. With a tilt, the wet ones have to allow it too. If none with whole slopes suits them all,
// it's the one that comes closest. Returns none if no probe has a depth.
pub fn fit(
  probes: [Probe],
  fuel: Fuel,
  statuses: [Status],
  allowed: Envelope,
  tilt: Tilt?,
) -> Surface? {
  require statuses.size == probes.size, probes.size <= max_probes, not allowed.is_empty()
  claim (result is not none) == statuses.any(status => status is :wet(_, _))
  claim if result is some(surface) { allowed.has(surface) }
  claim every other: Surface {
    if tilt is not none and allowed.has(other) and agrees(other, probes, statuses) {
      if result is some(surface) { agrees(surface, probes, statuses) }
    }
  }

  sums = wet_sums(probes, fuel, statuses)
  if sums.count == 0 { return none }
  squares = Squares(sums, allowed, tilt)

  // The wet probes' own fit comes first, so that the others only move it if they rule it out.
  var own = squares.least_in(allowed)
  if tilt is not none and not keeps(own, probes, limits_of(statuses, :wet)) {
    own = squares.search(probes, limits_of(statuses, :wet), allowed)
  }

  if keeps(own, probes, limits_of(statuses, :dry_or_covered)) { return own }
  limiting: Limiting = if tilt is none { :dry_or_covered } else { :all }
  squares.search(probes, limits_of(statuses, limiting), allowed)
}

// Dry and covered probes don't pull. If the surface that the depths give alone is within their
// limits, it's the one that's fitted, whatever they read.
pub proof fn only_depths_pull(
  probes: [Probe],
  fuel: Fuel,
  alone: [Status],
  all: [Status],
  allowed: Envelope,
  tilt: Tilt?,
) {
  require alone.size == probes.size, all.size == probes.size, probes.size <= max_probes
  require not allowed.is_empty()
  require every i in 0..probes.size {
    if all[i] is :wet(_, _) { alone[i] == all[i] } else { alone[i] is :excluded(_) }
  }

  claim if fit(probes, fuel, alone, allowed, tilt) is some(free)
      and keeps(free, probes, limits_of(all, :dry_or_covered)) {
    fit(probes, fuel, all, allowed, tilt) == free
  }

  only_depths_are_summed(probes, fuel, alone, all)
  prove limits_of(alone, :wet) == limits_of(all, :wet)
  prove limits_of(alone, :dry_or_covered) == no_limits
}

pub proof fn fit_ignores_faults(
  probes: [Probe],
  fuel: Fuel,
  a: [Status],
  b: [Status],
  allowed: Envelope,
  tilt: Tilt?,
) {
  require a.size == probes.size, probes.size <= max_probes, differ_only_in_faults(a, b)
  require not allowed.is_empty()
  claim fit(probes, fuel, a, allowed, tilt) == fit(probes, fuel, b, allowed, tilt)

  only_depths_are_summed(probes, fuel, a, b)
}

proof fn only_depths_are_summed(probes: [Probe], fuel: Fuel, a: [Status], b: [Status]) {
  require a.size == probes.size, b.size == probes.size
  require every i in 0..probes.size { depth_of(a[i]) == depth_of(b[i]) }
  claim identical(wet_sums(probes, fuel, a), wet_sums(probes, fuel, b))

  prove every n in 0..probes.size + 1 {
    identical(
      wet_sums.given(probes, fuel, a).after(n).sums,
      wet_sums.given(probes, fuel, b).after(n).sums,
    )
  }
}

spec fn depth_of(status: Status) -> Status? {
  if status is :wet(_, _) { status } else { none }
}

fn wet_sums(probes: [Probe], fuel: Fuel, statuses: [Status]) -> Sums {
  require statuses.size == probes.size
  claim result.count == statuses.count(status => status is :wet(_, _))

  var sums = Sums {}
  for i, status in statuses {
    if status is :wet(height, span) {
      noise = timer_error_um(probes[i], fuel, span)
      sums.add(F64(probes[i].x_mm), F64(probes[i].y_mm), F64(height), noise)
    }
  }

  sums
}

// The probes that limit a fit.
type Limiting = wet | dry_or_covered | all

fn Limiting.has(self, status: Status) -> Bool {
  match self {
    :wet => status is :wet(_, _)
    :dry_or_covered => status is :dry(_) | :covered(_)
    :all => true
  }
}

// The heights that each of those probes allows. Any other probe allows them all.
type Limits = [Span; max_probes]

const no_limits: Limits = [Span.unknown(); max_probes]

fn limits_of(statuses: [Status], limiting: Limiting) -> Limits {
  require statuses.size <= max_probes
  claim every i in 0..max_probes {
    result[i]
      == if i < statuses.size and limiting.has(statuses[i]) {
        statuses[i].span()
      } else {
        Span.unknown()
      }
  }

  var limits = no_limits
  for i, status in statuses {
    if limiting.has(status) { limits[i] = status.span() }
  }

  limits
}

fn keeps(surface: Surface, probes: [Probe], limits: Limits) -> Bool {
  require probes.size <= max_probes
  claim result == is_within(surface, probes, limits)

  for i, tube in probes {
    if not limits[i].has(surface.height_um(tube.x_mm, tube.y_mm)) { return false }
  }

  true
}

// The sum of a surface's squared errors. It's least for the one with this pitch and roll through
// the depths' centroid (x, y, z), and the rest say how it grows from there.
data Squares {
  count: F64,
  x: F64,
  y: F64,
  z: F64,
  pitch: F64,
  roll: F64,
  xx: F64,
  xy: F64,
  yy: F64,

  // With a tilt, the pitch and the roll are the ones to aim for, once any open slope is moved.
  has_tilt: Bool,
}

// Solves the normal equations, taken about the centroid.
fn Squares.new(sums: Sums, allowed: Envelope, tilt: Tilt?) -> Squares {
  (likely_pitch, likely_roll) = match tilt {
    some(given) => (F64(given.pitch), F64(given.roll))
    none => (middle(allowed.pitch), middle(allowed.roll))
  }

  count = F64(sums.count)
  (x, y, z) = (sums.x / count, sums.y / count, sums.z / count)
  xx = sums.xx - sums.x * x + pull_mm2
  xy = sums.xy - sums.x * y
  yy = sums.yy - sums.y * y + pull_mm2
  xz = sums.xz - sums.x * z + pull_mm2 * likely_pitch
  yz = sums.yz - sums.y * z + pull_mm2 * likely_roll

  determinant = xx * yy - xy * xy
  (pitch, roll) = ((xz * yy - yz * xy) / determinant, (yz * xx - xz * xy) / determinant)
  squares = Squares { count, x, y, z, pitch, roll, xx, xy, yy, has_tilt: tilt is not none }
  if tilt is some(given) { squares.toward(given, sums.noise) } else { squares }
}

// Moves any open slope toward the tilt's. Probes can be nearly in a line in any direction, so this
// takes the slopes along and across the line that they're nearest to. Neither affects the other.
fn Squares.toward(self, tilt: Tilt, noise: F64) -> Squares {
  angle = (2.0 * @xy).atan2(@xx - @yy) / 2.0
  (cos, sin) = (angle.cos(), angle.sin())
  var pitch = @pitch, roll = @roll
  for (dx, dy) in [(cos, sin), (-sin, cos)] {
    // The most that the timer's error can move the slope in this direction.
    error = (noise / (@xx * dx * dx + 2.0 * @xy * dx * dy + @yy * dy * dy)).sqrt()
    if error <= max_settled_error { continue }

    // The depths still rule out a slope that's further from theirs than that. But if the error is
    // wider than the margin, they add nothing to the tilt.
    gap = (F64(tilt.pitch) - @pitch) * dx + (F64(tilt.roll) - @roll) * dy
    step = if error < F64(tilt.margin) { min(max(gap, -error), error) } else { gap }
    (pitch, roll) = (pitch + step * dx, roll + step * dy)
  }

  Squares { ..self, pitch, roll }
}

fn Squares.best_level(self, pitch: Slope, roll: Slope) -> F64 {
  @z - F64(pitch) * @x - F64(roll) * @y
}

fn Squares.least_in(self, allowed: Envelope) -> Surface {
  require not allowed.is_empty()
  claim allowed.has(result)

  (pitch, roll) = (nearest(allowed.pitch, @pitch), nearest(allowed.roll, @roll))
  level = @best_level(pitch, roll)
  level_um = nearest(allowed.level_um, level)

  // If the envelope stops one of the three, the best values of the others change too.
  if (F64(pitch), F64(roll), F64(level_um)) != (@pitch.round(), @roll.round(), level.round()) {
    return @search([], no_limits, allowed)
  }

  Surface { level_um, pitch, roll }
}

// Tries every pitch.
fn Squares.search(self, probes: [Probe], limits: Limits, allowed: Envelope) -> Surface {
  require probes.size <= max_probes, not allowed.is_empty()
  claim allowed.has(result)
  claim every other: Surface {
    if allowed.has(other) and is_within(other, probes, limits) { is_within(result, probes, limits) }
  }

  var best = @best_roll(allowed.pitch.low, probes, limits, allowed)
  for pitch in allowed.pitch.low + 1..allowed.pitch.high + 1 {
    invariant best.gap_um > 0 or is_within(best.surface, probes, limits)
    invariant every other: Surface {
      if other.pitch < pitch and allowed.has(other) and is_within(other, probes, limits) {
        best.gap_um == 0
      }
    }

    found = @best_roll(pitch, probes, limits, allowed)
    if found.beats(best) { best = found }
  }

  best.surface
}

// At one pitch, the gap and the cost are convex in the roll, so this bisects it.
fn Squares.best_roll(
  self,
  pitch: Slope,
  probes: [Probe],
  limits: Limits,
  allowed: Envelope,
) -> Candidate {
  require probes.size <= max_probes, not allowed.is_empty(), allowed.pitch.has(pitch)
  claim allowed.has(result.surface)
  claim result.gap_um > 0 or is_within(result.surface, probes, limits)
  claim every other: Surface {
    if other.pitch == pitch and allowed.has(other) and is_within(other, probes, limits) {
      result.gap_um == 0
    }
  }

  spec room = Room { pitch, probes, limits, levels: allowed.level_um }
  var low: Slope = allowed.roll.low, high: Slope = allowed.roll.high
  while low < high {
    invariant allowed.roll.low <= low <= high <= allowed.roll.high
    invariant every other: Surface {
      if other.pitch == pitch and allowed.has(other) and is_within(other, probes, limits) {
        room.has_gap(0, min(max(other.roll, low), high))
      }
    }

    decreases high - low

    roll = low + (high - low) / 2
    here = @best_at(pitch, roll, probes, limits, allowed.level_um)
    next = @best_at(pitch, roll + 1, probes, limits, allowed.level_um)
    proof gap_grows(room, roll, here.gap_um, next.gap_um)
    if next.beats(here) { low = roll + 1 } else { high = roll }
  }

  @best_at(pitch, low, probes, limits, allowed.level_um)
}

// The gap is how far the limits are from leaving any level at these slopes, and is usually 0.
data Candidate { surface: Surface, gap_um: Size, cost: F64 }

fn Candidate.beats(self, other: Candidate) -> Bool {
  if @gap_um == other.gap_um { @cost < other.cost } else { @gap_um < other.gap_um }
}

fn Squares.best_at(
  self,
  pitch: Slope,
  roll: Slope,
  probes: [Probe],
  limits: Limits,
  levels: Span,
) -> Candidate {
  require probes.size <= max_probes, not levels.is_empty(), levels.is_within(all_levels)

  spec room = Room { pitch, probes, limits, levels }
  claim result.surface.pitch == pitch and result.surface.roll == roll
  claim levels.has(result.surface.level_um)
  claim room.has_gap(result.gap_um, roll)
  claim result.gap_um > 0 or is_within(result.surface, probes, limits)

  var low = Int(levels.low), high = Int(levels.high)
  for i, tube in probes {
    invariant every k in -1..i { room.lowest(k, roll) <= low }
    invariant every k in -1..i { room.highest(k, roll) >= high }
    invariant any k in -1..i { room.lowest(k, roll) == low }
    invariant any k in -1..i { room.highest(k, roll) == high }

    rise = pitch * tube.x_mm + roll * tube.y_mm
    (low, high) = (max(low, limits[i].low - rise), min(high, limits[i].high - rise))
  }

  ideal = @best_level(pitch, roll)
  level = if low <= high { min(max(ideal, F64(low)), F64(high)) } else { F64(low + high) / 2.0 }
  (up, along, across) = (level - ideal, F64(pitch) - @pitch, F64(roll) - @roll)

  // With a tilt, the limits keep the surface near the depths, so the nearest slopes are the best.
  // Squared errors would take an open one far from the tilt, to gain less than a probe can tell.
  cost = if @has_tilt {
    along * along + across * across
  } else {
    @count * up * up + @xx * along * along + (2.0 * @xy * along + @yy * across) * across
  }

  choices = if low <= high { Span { low, high } } else { levels }
  Candidate {
    surface: Surface { level_um: nearest(choices, level), pitch, roll },
    gap_um: max(low - high, 0),
    cost,
  }
}

fn middle(span: Span) -> F64 { F64(span.low + span.high) / 2.0 }

fn nearest(span: Span, value: F64) -> Int {
  require not span.is_empty()
  claim span.has(result)

  value.round().to_int_clamped(span.low, span.high)
}
