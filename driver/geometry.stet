// The tank's coordinates. x and y run along its floor from an origin that the caller chooses, and
// heights are measured at right angles to them, so all three tilt with the aircraft. The origin
// should be near the middle of the floor, or a table interpolates badly between its slopes.
//
// The ranges are far beyond any aircraft's tank, and keep the driver's arithmetic within 64 bits.

pub const max_level_um = 40_000_000

// No surface is further than this from the origin's height, at any position.
pub const max_height_um = 60_000_000

pub type Position = Int where -10_000 <= it <= 10_000
pub type Length = Int where 1 <= it <= 10_000
pub type Level = Int where -max_level_um <= it <= max_level_um
pub type Height = Int where -max_height_um <= it <= max_height_um

// A rise in millimeters per meter, which is also micrometers per millimeter.
pub type Slope = Int where -1000 <= it <= 1000

// A flat fuel surface: its height at the origin, and how it rises along x (pitch) and y (roll).
pub data Surface { level_um: Level, pitch: Slope, roll: Slope }

pub fn Surface.height_um(self, x_mm: Position, y_mm: Position) -> Height {
  @level_um + @pitch * x_mm + @roll * y_mm
}

// The values that a height or a slope may have, including both ends.
pub data Span { low: Height, high: Height }

pub fn Span.unknown() -> Span { Span { low: -max_height_um, high: max_height_um } }

pub fn Span.has(self, value: Int) -> Bool { @low <= value <= @high }

internal fn Span.is_empty(self) -> Bool { @low > @high }

internal fn Span.is_within(self, outer: Span) -> Bool { outer.low <= @low and @high <= outer.high }

pub const all_levels: Span = Span { low: -max_level_um, high: max_level_um }
pub const all_slopes: Span = Span { low: -1000, high: 1000 }

// A real surface doesn't stop at whole numbers, so the claims are about fractions: each of these
// three is divided by `unit`.
pub spec data ExactSurface { level_um: Int, pitch: Int, roll: Int, unit: Int } where unit > 0

pub spec fn ExactSurface.height_um(self, x_mm: Int, y_mm: Int) -> Int {
  @level_um + @pitch * x_mm + @roll * y_mm
}

pub spec fn as_exact(surface: Surface) -> ExactSurface {
  ExactSurface { level_um: surface.level_um, pitch: surface.pitch, roll: surface.roll, unit: 1 }
}

// Whether the span has the fraction value / unit.
internal spec fn Span.holds(self, value: Int, unit: Int) -> Bool {
  @low * unit <= value <= @high * unit
}

pub spec fn ExactSurface.is_in(self, levels: Span, pitches: Span, rolls: Span) -> Bool {
  levels.holds(@level_um, @unit) and pitches.holds(@pitch, @unit) and rolls.holds(@roll, @unit)
}

pub type Margin = Int where 0 <= it <= 1000

// The slopes that the aircraft's attitude gives the surface. Each may be off by the margin either
// way. They aren't Slopes, since a caller can pass on whatever its attitude is.
pub data Tilt { pitch: Int, roll: Int, margin: Margin }

// The pitches and the rolls that a surface may have.
pub data Slopes { pitches: Span, rolls: Span }
  where pitches.is_within(all_slopes) and rolls.is_within(all_slopes)

// Any level will do that a tank could have.
pub spec fn Slopes.holds(self, surface: ExactSurface) -> Bool {
  surface.is_in(all_levels, @pitches, @rolls)
}

// The slopes that are within the tilt, or none if part of it is outside these.
pub fn Slopes.narrowed_to(self, tilt: Tilt) -> Slopes? {
  Slopes {
    pitches: try narrowed(@pitches, tilt.pitch, tilt.margin),
    rolls: try narrowed(@rolls, tilt.roll, tilt.margin),
  }
}

fn narrowed(outer: Span, slope: Int, margin: Margin) -> Span? {
  // The margin is on the span's side, where it can't overflow.
  if not (outer.low + margin <= slope <= outer.high - margin) { return none }
  Span { low: slope - margin, high: slope + margin }
}

// Whether the tilt has this surface's slopes. Any level will do that a tank could have.
pub spec fn is_true(tilt: Tilt, surface: ExactSurface) -> Bool {
  all_levels.holds(surface.level_um, surface.unit)
    and (tilt.pitch - tilt.margin) * surface.unit
      <= surface.pitch
      <= (tilt.pitch + tilt.margin) * surface.unit
    and (tilt.roll - tilt.margin) * surface.unit
      <= surface.roll
      <= (tilt.roll + tilt.margin) * surface.unit
}
