// The 144 L wing tank that README.md, the demo, the benchmarks and the tests all use.
import ../fuelgauge { Circuit, Position, Probe }
import ../simulator { BoxTank }

pub const tank = BoxTank { length_mm: 1200, width_mm: 600, height_mm: 200 }

// The table covers slopes of up to 160 mm in a meter, which is about 9 degrees.
pub const chart = tank.survey(160)
pub const circuit = Circuit { reference_ff: 200_000, jitter_ticks: 4 }

pub fn tube(name: Str, x_mm: Position, y_mm: Position) -> Probe {
  Probe { name, x_mm, y_mm, bottom_mm: 5, length_mm: 190, dry_ff: 100_000 }
}

// The four in README.md's example.
pub const readme_probes: List<Probe> = [
  tube("aft", -500, 0),
  tube("left", -50, -240),
  tube("right", 80, 240),
  tube("front", 500, 40),
]

// No three are in a line, which helps the others to single out a fouled one.
pub const demo_probes = [
  tube("aft left", -500, -220),
  tube("aft right", -420, 240),
  tube("middle left", -90, -160),
  tube("middle right", 130, 110),
  tube("front left", 440, -240),
  tube("front right", 510, 200),
].map(bare => Probe { ..bare, stray_ff: 20_000 })
