// Prints a quantity and its bounds, in liters.

part of quantity

pub Quantity is Shown {
  fn text(self) -> Text {
    spec near = @rounded()
    claim result == "{liters(near.best_ml)} L ({liters(near.low_ml)} to {liters(near.high_ml)})"

    shown = @rounded()
    "{liters(shown.best_ml)} L ({liters(shown.low_ml)} to {liters(shown.high_ml)})"
  }
}

// Rounds to tenths of a liter, but never past the capacity, which may not be a whole tenth.
fn Quantity.rounded(self) -> Quantity {
  // The bounds are rounded outward, so that they still hold.
  claim @low_ml - 100 < result.low_ml <= @low_ml
  claim @high_ml <= result.high_ml < @high_ml + 100
  claim (result.best_ml - @best_ml).abs() <= 50
  claim 0 <= result.low_ml <= result.best_ml <= result.high_ml <= @capacity_ml

  Quantity {
    ..self,
    low_ml: @low_ml / 100 * 100,
    best_ml: min((@best_ml + 50) / 100 * 100, @capacity_ml),
    high_ml: min(@high_ml.round_up(100), @capacity_ml),
  }
}

// An exact amount, with one decimal place if that's enough, and otherwise three.
fn liters(ml: Milliliters) -> Text {
  if ml % 100 == 0 { return "{ml / 1000}.{ml / 100 % 10}" }
  "{ml / 1000}.{(ml % 1000).zero_pad(3)}"
}
