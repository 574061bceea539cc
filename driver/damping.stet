// Damps the needle, so that it moves only part of the way to each new quantity.

part of quantity

// The needle closes one part in this many of the gap, at each reading.
pub type Damping = Int where 1 <= it <= 100

// Whether `shown` is `found`, with its needle one step on from last_ml and nothing else changed.
pub spec fn is_damped(shown: Quantity, found: Quantity, last_ml: Int, damping: Damping) -> Bool {
  step_ml = ((found.best_ml - last_ml).abs() + damping - 1) / damping
  expected_ml = if last_ml <= found.best_ml {
    max(last_ml + step_ml, found.low_ml)
  } else {
    min(last_ml - step_ml, found.high_ml)
  }

  shown.best_ml == expected_ml
    and shown.low_ml == found.low_ml
    and shown.high_ml == found.high_ml
    and shown.capacity_ml == found.capacity_ml
    and shown.surface == found.surface
}

// Moves the needle one step from last_ml toward the quantity that was found.
pub fn damp(found: Quantity, last_ml: Milliliters, damping: Damping) -> Quantity {
  // The step is rounded up, or the needle would stall short of its mark.
  gap_ml = found.best_ml - last_ml
  moved_ml = last_ml + gap_ml.sign() * gap_ml.abs().ceil_div(damping)

  // The needle mustn't lag so far that it shows an amount that the probes have ruled out.
  Quantity { ..found, best_ml: moved_ml.clamp(found.low_ml, found.high_ml) }
}
