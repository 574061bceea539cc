// A day's flying for one wing tank, as its gauge sees it.
import ../fuelgauge { ChargeTimer, Gauge, Milliliters, Tilt, avgas, jet_a1 }
import ../simulator { Rig, slope_of }
import ./wing { chart, circuit, demo_probes, tank }

fn show(event: Str, gauge: Gauge, edit rig: Rig, tilt: Tilt? = none) {
  reading = with ChargeTimer = edit rig { gauge.read(tilt) }
  shown = match reading.outcome {
    :quantity(fuel) => "{fuel}"
    :no_reading(reason) => "no reading: {reason.description}"
  }

  Console.print("{event.pad_end(34)}{shown}")
  for probe in reading.excluded { Console.print("  {probe.name}: {probe.fault.description}") }
}

// Shows the same few readings with and without damping. The needle starts at start_ml.
fn show_needle(gauge: Gauge, edit rig: Rig, start_ml: Milliliters) {
  var needle_ml = start_ml
  for _ in 0..10 {
    reading = with ChargeTimer = edit rig { gauge.read() }
    damped = reading.damped(needle_ml, 10)
    if damped.outcome is :quantity(fuel) { needle_ml = fuel.best_ml }
    Console.print("  {reading.text().pad_end(32)}{damped}")
  }
}

fn main() {
  var gauge = Gauge(chart, demo_probes, circuit, avgas)
  var rig = Rig(demo_probes, circuit, avgas, tank.settle(144_000))
  show("Full, with 144 L of avgas", gauge, edit rig)

  rig.surface = tank.settle(60_000)
  show("60 L in level flight", gauge, edit rig)

  (pitch, roll) = (slope_of(-8.0), slope_of(3.0))
  rig.surface = tank.settle(60_000, pitch, roll)
  show("60 L on a sloping strip", gauge, edit rig)

  rig.conditions[1] = :water(0.4)
  show("A drop of water in one probe", gauge, edit rig)

  rig.conditions[0] = :water(12.0)
  rig.conditions[1] = :water(4.0)
  rig.conditions[2] = :shorted
  rig.conditions[3] = :broken_lead
  show("More water, and chewed wires", gauge, edit rig)

  for i in 0..demo_probes.size { rig.conditions[i] = :sound }
  rig.surface = tank.settle(0, pitch, roll)
  show("Drained and mended", gauge, edit rig)

  rig.surface = tank.settle(40_000, pitch, roll)
  rig.permittivity = 2.12
  show("40 L of Jet A-1, read as avgas", gauge, edit rig)

  gauge.fuel = jet_a1
  show("40 L of Jet A-1, read as Jet A-1", gauge, edit rig)

  // From here on, each reading is taken again with the aircraft's tilt, to about half a degree.
  gauge.fuel = avgas
  for (event, volume_ml, tilt, water_mm) in [
    ("10 L on a sloping strip", 10_000, Tilt { pitch: -140, roll: 52, margin: 9 }, 0.0),
    ("Empty, with a trace of water", 0, Tilt { pitch: 12, roll: -19, margin: 9 }, 0.8),
    ("30.7 L on a very steep strip", 30_700, Tilt { pitch: -259, roll: 231, margin: 9 }, 0.0),
  ] {
    rig = Rig(demo_probes, circuit, avgas, tank.settle(volume_ml, F64(tilt.pitch), F64(tilt.roll)))
    rig.conditions[1] = :water(water_mm)
    show(event, gauge, edit rig)
    show("The same, with the tilt", gauge, edit rig, tilt)
  }

  Console.print("134.5 L standing still, undamped  The same, with a damping of 10")
  rig = Rig(demo_probes, circuit, avgas, tank.settle(134_500))
  show_needle(gauge, edit rig, 134_500)
}
