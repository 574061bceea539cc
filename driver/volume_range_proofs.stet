// Proves how far a span of slopes can rise over a distance.

part of volume_range

spec fn rises_hold(slopes: Span, distance_mm: Position, slope: Int, unit: Int) -> Bool {
  (least, most) = rises(slopes, distance_mm)
  least * unit <= slope * distance_mm <= most * unit
}

proof fn rise_is_bounded(slopes: Span, distance_mm: Position, slope: Int, unit: Int) {
  require unit > 0, slopes.holds(slope, unit)
  claim rises_hold(slopes, distance_mm, slope, unit)
}
