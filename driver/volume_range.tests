import ./helpers { probes_at }
import ./limits { limits_of }

test "gentle slopes narrow the levels from both ends" {
  probes = probes_at([(0, 0), (200, 0), (0, 200)])
  limits = limits_of([:excluded(:water), :covered(30_000), :dry(40_000)], :all)
  (pitches, rolls) = (Span { low: 10, high: 20 }, Span { low: -30, high: 5 })
  expect levels_at(probes, limits, Span.unknown(), pitches, rolls)
    == Span { low: 26_000, high: 46_000 }
}

test "the pieces of a span meet, and reach both its ends" {
  slopes = Span { low: -7, high: each(-7, -6, -4, 11, 1000) }
  expect piece_of(slopes, 0).low == slopes.low and piece_of(slopes, pieces - 1).high == slopes.high
  for i in 1..pieces {
    expect piece_of(slopes, i).low == piece_of(slopes, i - 1).high
  }
}
