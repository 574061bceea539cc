// With this circuit and a reference count of 200,000, a tick is a femtofarad. The tube has 120,000
// when it's dry, and gains 500 for each millimeter of `exact`.
const circuit = Circuit { reference_ff: 200_000 }
const exact = Fuel { lowest: 2000, highest: 2000 }
const vague = Fuel { lowest: 1800, highest: 2200 }

const tube = Probe {
  name: "tube",
  x_mm: 0,
  y_mm: 0,
  bottom_mm: 10,
  length_mm: 200,
  dry_ff: 100_000,
  stray_ff: 20_000,
}

fn status_at(fuel: Fuel, ticks: u32?) -> Status { sense(tube, fuel, circuit, ticks, 200_000) }

test status_at {
  exact, none        => :excluded(:shorted)
  exact, 0           => :excluded(:open_circuit)
  exact, 119_997     => :excluded(:open_circuit)
  exact, 119_998     => :dry(10_001)
  exact, 120_002     => :dry(10_009)
  exact, 120_003     => :wet(10_006, Span { low: 10_002, high: 10_011 })
  exact, 170_000     => :wet(110_000, Span { low: 109_996, high: 110_005 })
  exact, 220_000     => :covered(209_994)
  exact, 220_003     => :covered(210_000)
  exact, 220_004     => :excluded(:water)
  exact, 0xffff_ffff => :excluded(:water)
  vague, 170_000     => :wet(110_000, Span { low: 93_330, high: 135_006 })
  vague, 200_000     => :covered(143_330)
}

test "a faster clock or a larger resistor doesn't move the depth" {
  factor = each(u32(1), 7, 20_000)
  expect sense(tube, exact, circuit, 170_000 * factor, 200_000 * factor) is :wet(110_000, _)
}

test "the same timing is less fuel if the fuel's permittivity is higher" {
  expect status_at(Fuel { lowest: 2250, highest: 2250 }, 170_000) is :wet(90_000, _)
}

test "jitter widens the span" {
  noisy = Circuit { ..circuit, jitter_ticks: 99 }
  expect sense(tube, exact, noisy, 170_000, 200_000)
    == :wet(110_000, Span { low: 109_630, high: 110_373 })
}

test "a clock that's too slow to tell dry from covered gives no height" {
  expect sense(tube, exact, circuit, 3, 4) == :excluded(:too_coarse)
}

test "the timer's error is the same, whatever the fuel's range adds to a span" {
  fuel = each(exact, vague)
  :wet(_, span) = status_at(fuel, each(125_000, 170_000)) else panic("the tube is wet")

  // The two counts can each be off by a tick, which comes to two femtofarads.
  expect timer_error_um(tube, fuel, span).is_near(4.0, 1.0)
}
