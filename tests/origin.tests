// What it costs to measure from an origin that's far from the tank. README.md quotes the farthest.
import ../demo/wing { chart, circuit, demo_probes, tank }
import ../fuelgauge { Axis, Gauge, Grid, Probe, TankTable, Tilt, avgas }
import ../simulator { Plane }
import ./helpers { read_from }
import ./scene { Scene }

// The usual slopes, and levels 20 mm apart, with the middle of the tank at this x.
fn survey_at(x_mm: Int) -> TankTable {
  reach_um = (160 * (x_mm + 600 + 300)).round_up(20_000)
  levels_um = Axis { first: -reach_um, step: 20_000, count: (2 * reach_um + 200_000) / 20_000 + 1 }
  TankTable.survey(Grid { ..chart.grid, levels_um }, 144_000, surface => {
    plane = Plane {
      level_mm: F64(surface.height_um(x_mm, 0)) / 1000.0,
      pitch: F64(surface.pitch),
      roll: F64(surface.roll),
    }

    tank.volume_ml(plane).round().to_int_clamped(0, 144_000)
  })
}

// The table's tolerance, and what 10 L reads at a pitch of -60.
fn read_at(x_mm: Int, tilt: Tilt?) -> (Int, Text) {
  surveyed = survey_at(x_mm)
  probes = demo_probes.map(tube => Probe { ..tube, x_mm: tube.x_mm + x_mm })
  rig = Scene { volume_ml: 10_000, pitch: -60.0 }.rig()
  reading = read_from(Gauge(surveyed, probes, circuit, avgas), rig, tilt)
  (surveyed.tolerance_ml, "{reading}")
}

test read_at {
  0, none                                       => (1871, "10.6 L (7.2 to 14.0)")
  600, none                                     => (4368, "11.5 L (4.9 to 18.5)")
  3000, none                                    => (31_348, "24.8 L (0.0 to 71.2)")
  3000, Tilt { pitch: -60, roll: 0, margin: 9 } => (31_348, "24.8 L (0.0 to 60.3)")
}
