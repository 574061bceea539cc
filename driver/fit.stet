// Fits a flat surface through the probes that have a depth, by least squares.
import ./envelope { Envelope }
import ./geometry { Span, Surface }
import ./probe { Probe, Status }

// The slopes are drawn toward the envelope's middle about as hard as by two probes 5 mm apart. That
// settles a slope which the depths leave open, as when they're in a line, and barely moves others.
const pull_mm2 = 10.0

// Sums over the wet probes, of positions in millimeters and heights (z) in micrometers.
data Sums {
  count: Int = 0,
  x: F64 = 0.0,
  y: F64 = 0.0,
  z: F64 = 0.0,
  xx: F64 = 0.0,
  xy: F64 = 0.0,
  yy: F64 = 0.0,
  xz: F64 = 0.0,
  yz: F64 = 0.0,
}

inline fn Sums.add(edit self, x: F64, y: F64, z: F64) {
  @count += 1
  (@x, @y, @z) = (@x + x, @y + y, @z + z)
  (@xx, @xy, @yy) = (@xx + x * x, @xy + x * y, @yy + y * y)
  (@xz, @yz) = (@xz + x * z, @yz + y * z)
}

// Returns none if no probe has a depth. Dry and covered probes count only through the envelope,
// which the surface is kept inside.
pub fn fit(probes: [Probe], statuses: [Status], allowed: Envelope) -> Surface? {
  require statuses.size == probes.size, not allowed.is_empty()
  claim (result is not none) == statuses.any(status => status is :wet(_, _))

  sums = wet_sums(probes, statuses)
  if sums.count == 0 { return none }

  // These are the normal equations, taken about the probes' centroid.
  count = F64(sums.count)
  (x, y, z) = (sums.x / count, sums.y / count, sums.z / count)
  xx = sums.xx - sums.x * x + pull_mm2
  xy = sums.xy - sums.x * y
  yy = sums.yy - sums.y * y + pull_mm2
  xz = sums.xz - sums.x * z + pull_mm2 * middle(allowed.pitch)
  yz = sums.yz - sums.y * z + pull_mm2 * middle(allowed.roll)

  determinant = xx * yy - xy * xy
  pitch = nearest(allowed.pitch, (xz * yy - yz * xy) / determinant)
  roll = nearest(allowed.roll, (yz * xx - xz * xy) / determinant)
  Surface { level_um: nearest(allowed.level_um, z - F64(pitch) * x - F64(roll) * y), pitch, roll }
}

// In a given envelope, only the depths decide the surface. It's the same whether another probe is
// dry, covered or excluded, and whatever that read.
pub proof fn only_depths_pull(probes: [Probe], a: [Status], b: [Status], allowed: Envelope) {
  require a.size == probes.size, b.size == probes.size, not allowed.is_empty()
  require every i in 0..probes.size { depth_of(a[i]) == depth_of(b[i]) }
  claim fit(probes, a, allowed) == fit(probes, b, allowed)

  prove every n in 0..probes.size + 1 {
    identical(wet_sums.given(probes, a).after(n).sums, wet_sums.given(probes, b).after(n).sums)
  }
}

spec fn depth_of(status: Status) -> Int? {
  if status is :wet(height, _) { height } else { none }
}

fn wet_sums(probes: [Probe], statuses: [Status]) -> Sums {
  require statuses.size == probes.size
  claim result.count == statuses.count(status => status is :wet(_, _))

  var sums = Sums {}
  for i, status in statuses {
    if status is :wet(height, _) {
      sums.add(F64(probes[i].x_mm), F64(probes[i].y_mm), F64(height))
    }
  }

  sums
}

fn middle(span: Span) -> F64 { F64(span.low + span.high) / 2.0 }

fn nearest(span: Span, value: F64) -> Int {
  require not span.is_empty()
  claim span.has(result)

  value.round().to_int_clamped(span.low, span.high)
}
