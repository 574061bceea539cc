// Probes and statuses for the tests of the driver's parts.
import ./geometry { Height, Position, Span }
import ./probe { Probe, Status }

// Once there's a status, only a probe's place matters.
pub fn probes_at(places: [(Position, Position)]) -> List<Probe> {
  places.map(((x_mm, y_mm)) => {
    Probe { name: "", x_mm, y_mm, bottom_mm: 0, length_mm: 200, dry_ff: 100_000 }
  })
}

pub fn near(height: Height, error: Int = 10) -> Status {
  :wet(height, Span { low: height - error, high: height + error })
}
