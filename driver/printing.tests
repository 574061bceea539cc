fn printed(
  low_ml: Milliliters,
  best_ml: Milliliters,
  high_ml: Milliliters,
  capacity_ml: Milliliters,
) -> Text {
  require low_ml <= best_ml <= high_ml <= capacity_ml

  "{Quantity { low_ml, best_ml, high_ml, capacity_ml, surface: none }}"
}

test printed {
  0, 0, 0, 0                         => "0.0 L (0.0 to 0.0)"
  0, 7, 7, 7                         => "0.0 L (0.0 to 0.007)"
  130_000, 144_060, 144_060, 144_060 => "144.060 L (130.0 to 144.060)"
  130_000, 144_049, 144_050, 144_060 => "144.0 L (130.0 to 144.060)"
  130_099, 143_950, 143_999, 144_060 => "144.0 L (130.0 to 144.0)"
}

test "the printed figures read back in order, and within the tank" (
  least: Milliliters,
  gaps: [u8; 3],
) {
  low_ml = min(least, 999_999_000)
  (best_ml, high_ml) = (low_ml + gaps[0], low_ml + gaps[0] + gaps[1])
  capacity_ml = high_ml + gaps[2]
  figures = printed(low_ml, best_ml, high_ml, capacity_ml).words().filter_map(word => {
    ((try word.trim_chars(ascii_set("()")).to_float()) * 1000.0).round().to_int()
  })

  [best, low, high] = figures else panic("there should be three figures")
  expect 0 <= low <= best <= high <= capacity_ml
  expect low <= low_ml and high_ml <= high and (best - best_ml).abs() <= 50
}
