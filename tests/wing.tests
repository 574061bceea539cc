// The 144 L tank, with README.md's probes, the demo's, and three along a wall.
import ../fuelgauge { ChargeTimer, Circuit, Gauge, Position, Probe, Reading, avgas }
import ../simulator { BoxTank, Plane, Rig }

pub const tank = BoxTank { length_mm: 1200, width_mm: 600, height_mm: 200 }
pub const chart = tank.survey(160)
pub const circuit = Circuit { reference_ff: 200_000, jitter_ticks: 4 }

pub fn tube(name: Str, x_mm: Position, y_mm: Position) -> Probe {
  Probe { name, x_mm, y_mm, bottom_mm: 5, length_mm: 190, dry_ff: 100_000 }
}

pub const readme_probes = [
  tube("aft", -500, 0),
  tube("left", -50, -240),
  tube("right", 80, 240),
  tube("front", 500, 40),
]

pub const demo_probes = [
  tube("aft left", -500, -220),
  tube("aft right", -420, 240),
  tube("middle left", -90, -160),
  tube("middle right", 130, 110),
  tube("front left", 440, -240),
  tube("front right", 510, 200),
].map(bare => Probe { ..bare, stray_ff: 20_000 })

// They're exactly in line if the middle one is at -200.
pub fn wall_probes(middle_y_mm: Position = -197) -> List<Probe> {
  [tube("aft", -500, -200), tube("middle", 0, middle_y_mm), tube("front", 500, -200)]
}
