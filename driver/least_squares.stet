// Finds the flat surface that's nearest the wet probes' depths, by least squares.

import ./probe { Fuel, Probe, Status, timer_error_um }
import ./search { Points }

// Sums over the wet probes, of positions in millimeters and heights (z) in micrometers.
pub data Sums {
  count: Int = 0,
  x: F64 = 0.0,
  y: F64 = 0.0,
  z: F64 = 0.0,
  xx: F64 = 0.0,
  xy: F64 = 0.0,
  yy: F64 = 0.0,
  xz: F64 = 0.0,
  yz: F64 = 0.0,

  // The squares of how far the timer's error can put each height off.
  noise: F64 = 0.0,
}

inline fn Sums.add(edit self, x: F64, y: F64, z: F64, noise: F64) {
  @count += 1
  @noise += noise * noise
  (@x, @y, @z) = (@x + x, @y + y, @z + z)
  (@xx, @xy, @yy) = (@xx + x * x, @xy + x * y, @yy + y * y)
  (@xz, @yz) = (@xz + x * z, @yz + y * z)
}

pub fn wet_sums(probes: [Probe], fuel: Fuel, statuses: [Status]) -> Sums {
  require statuses.size == probes.size
  claim result.count == statuses.count(status => status is :wet(_, _))

  var sums = Sums {}
  for i, status in statuses {
    if status is :wet(height, span) {
      noise = timer_error_um(probes[i], fuel, span)
      sums.add(F64(probes[i].x_mm), F64(probes[i].y_mm), F64(height), noise)
    }
  }

  sums
}

pub proof fn only_depths_are_summed(probes: [Probe], fuel: Fuel, a: [Status], b: [Status]) {
  require a.size == probes.size, b.size == probes.size
  require every i in 0..probes.size { depth_of(a[i]) == depth_of(b[i]) }
  claim identical(wet_sums(probes, fuel, a), wet_sums(probes, fuel, b))

  prove every n in 0..probes.size + 1 {
    identical(
      wet_sums.given(probes, fuel, a).after(n).sums,
      wet_sums.given(probes, fuel, b).after(n).sums,
    )
  }
}

spec fn depth_of(status: Status) -> Status? {
  if status is :wet(_, _) { status } else { none }
}

// The surface with this pitch and roll through the depths' centroid has the least sum of squared
// errors. Their offsets say how that sum grows from there.
pub data LeastSquares { depths: Points, pitch: F64, roll: F64 }

// Depths in a line, or a single one, fit many slopes equally well. So that there's always one
// answer, the slopes are pulled toward likely ones, about as hard as by two probes 5 mm apart.
pub const pull_mm2 = 10.0

// Solves the normal equations, taken about the centroid.
pub fn LeastSquares.new(sums: Sums, likely_pitch: F64, likely_roll: F64) -> LeastSquares {
  count = F64(sums.count)
  (x, y, z) = (sums.x / count, sums.y / count, sums.z / count)
  xx = sums.xx - sums.x * x + pull_mm2
  xy = sums.xy - sums.x * y
  yy = sums.yy - sums.y * y + pull_mm2
  xz = sums.xz - sums.x * z + pull_mm2 * likely_pitch
  yz = sums.yz - sums.y * z + pull_mm2 * likely_roll

  determinant = xx * yy - xy * xy
  LeastSquares {
    depths: Points { count, x, y, z, xx, xy, yy },
    pitch: (xz * yy - yz * xy) / determinant,
    roll: (yz * xx - xz * xy) / determinant,
  }
}
