// Sets up what's really in the 144 L tank, and reads it.
import ../demo/wing { chart, circuit, demo_probes, tank }
import ../fuelgauge { ChargeTimer, Fuel, Gauge, Milliliters, Probe, Reading, Tilt, avgas }
import ../simulator { Condition, Rig }
import ./helpers { nearest_int, read_from }

// The first probes are in these conditions, and the rest are sound. The seed is for the jitter.
pub data Scene {
  probes: List<Probe> = demo_probes,
  fuel: Fuel = avgas,
  volume_ml: Milliliters,
  pitch: F64 = 0.0,
  roll: F64 = 0.0,
  conditions: List<Condition> = [],
  seed: Int = 0,
}

pub fn water(depths_mm: [F64]) -> List<Condition> { depths_mm.map(depth => Condition.water(depth)) }

pub fn Scene.gauge(self) -> Gauge { Gauge(chart, @probes, circuit, @fuel) }

pub fn Scene.rig(self) -> Rig {
  var rig = Rig(@probes, circuit, @fuel, tank.settle(@volume_ml, @pitch, @roll), @seed)
  for i, condition in @conditions { rig.conditions[i] = condition }
  rig
}

pub fn Scene.read(self, tilt: Tilt? = none) -> Reading { read_from(@gauge(), @rig(), tilt) }

// The tilt has the real slopes, and a margin of 9.
pub fn Scene.read_with_true_tilt(self) -> Reading {
  @read(Tilt { pitch: nearest_int(@pitch), roll: nearest_int(@roll), margin: 9 })
}

// Only the timer's jitter changes from one reading to the next.
pub fn Scene.read_still(self, tilt: Tilt? = none, count: Size = 200) -> List<Reading> {
  gauge = @gauge()
  with ChargeTimer = @rig() { List.filled_by(count, _ => gauge.read(tilt)) }
}
