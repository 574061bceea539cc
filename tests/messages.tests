// The words of a refusal, and of a reading with no quantity.
import runtime
import sim
import tasks
import ../demo/wing { chart, circuit, demo_probes, readme_probes, tube }
import ../fuelgauge { Axis, ChargeTimer, Gauge, Grid, Milliliters, Probe, TankTable, avgas }
import ./helpers { read_from }
import ./scene { Scene }

fn gauge_refusal(probes: [Probe]) -> Text {
  _ = Gauge(chart, probes, circuit, avgas) catch refusal { return "{refusal}" }
  panic("the gauge wasn't refused")
}

test "a gauge that's refused says why" {
  many = List.filled_by(17, i => tube("{i}", i, i * i))
  expect gauge_refusal(many[..2]) == "a gauge needs at least 3 probes"
  expect gauge_refusal(many) == "a gauge can have at most 16 probes"
  expect gauge_refusal([readme_probes[0], readme_probes[1], readme_probes[0]])
    == "two probes are named aft"
}

const good_volumes: List<Milliliters> = [0, 500, 1000, 0, 500, 1000, 0, 500, 1000, 0, 500, 1000]

fn table_refusal(volumes: List<Milliliters>) -> Text {
  slopes = Axis { first: 0, step: 100, count: 2 }
  levels_um = Axis { first: 0, step: 100_000, count: 3 }
  _ = TankTable(
    Grid { levels_um, pitches: slopes, rolls: slopes },
    1000,
    0,
    volumes,
  ) catch refusal {
    return "{refusal}"
  }

  panic("the table wasn't refused")
}

fn with_entry(at: Size, volume_ml: Milliliters) -> List<Milliliters> {
  var volumes = good_volumes
  volumes[at] = volume_ml
  volumes
}

test "a table that's refused says why" {
  expect table_refusal(good_volumes[..11]) == "the tank table needs 12 entries"
  expect table_refusal(with_entry(3, 1))
    == "entry 3 of the tank table is at the lowest level, and isn't empty"
  expect table_refusal(with_entry(5, 999))
    == "entry 5 of the tank table is at the highest level, and isn't full"
  expect table_refusal(with_entry(4, 1001))
    == "entry 5 of the tank table has less fuel than the level below it"
}

const four = Scene { probes: readme_probes, volume_ml: 60_000 }

with ChargeTimer = four.rig()

fn naming_all_four(fault: Str) -> Text {
  "aft: {fault}; left: {fault}; right: {fault}; front: {fault}"
}

test "a reference that never charges is the reason, and every probe is named" {
  ChargeTimer.time.answer_next(none)
  reading = four.gauge().read()
  expected = "no reading: the reference capacitor couldn't be timed; "
    + naming_all_four("has no reference timing to compare with")
  expect "{reading}" == expected
  expect "{reading.damped(60_000, 4)}" == expected
}

test "probes that are timed too coarsely are named, and leave too few" {
  for ticks in [u32(20), 14, 14, 14, 14] { ChargeTimer.time.answer_next(ticks) }
  expect "{four.gauge().read()}"
    == "no reading: too few good probes; "
      + naming_all_four("timed too coarsely to tell dry from covered")
}

test "a rig that's read by a gauge with more probes says so" {
  sim.allow_panics(1)
  six = Scene { ..four, probes: demo_probes }
  _ = tasks.isolated(() => read_from(six.gauge(), four.rig())) catch _ {
    expect runtime.last_stop()?.message == "the gauge has more probes than the rig"
    return
  }

  panic("the rig didn't refuse")
}
