// Takes a reading from a rig, and gets at its parts.
import ../fuelgauge { ChargeTimer, Gauge, Quantity, Reading, Surface, Tilt }
import ../simulator { Rig }

// The rig is copied, so the same one gives the same timings again.
pub fn read_from(gauge: Gauge, take rig: Rig, tilt: Tilt? = none) -> Reading {
  with ChargeTimer = take rig { gauge.read(tilt) }
}

pub fn amount(reading: Reading) -> Quantity {
  :quantity(found) = reading.outcome else panic("{reading}")
  found
}

pub fn fitted(reading: Reading) -> Surface { amount(reading).surface else panic("no probe is wet") }

// Whether the bounds have the real volume, and the quantity is this near to it.
pub fn shows(reading: Reading, volume_ml: Int, within_ml: Int = 1000) -> Bool {
  found = amount(reading)
  found.low_ml <= volume_ml <= found.high_ml and (found.best_ml - volume_ml).abs() <= within_ml
}

pub fn nearest_int(number: F64) -> Int {
  number.round().to_int() else panic("{number} isn't an Int")
}
