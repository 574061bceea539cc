import ./geometry { Height }

const wide = Envelope {
  level_um: Span { low: -500_000, high: 500_000 },
  pitch: Span { low: -100, high: 100 },
  roll: Span { low: -60, high: 100 },
}

fn wet(height: Height) -> Status { :wet(height, Span.unknown()) }

// The square is off to one side of the origin.
fn fit_square(statuses: [Status], allowed: Envelope = wide) -> Surface? {
  probes = [(0, 100), (400, 100), (400, 500), (0, 500)].map(((x_mm, y_mm)) => {
    Probe { name: "", x_mm, y_mm, bottom_mm: 0, length_mm: 200, dry_ff: 100_000 }
  })

  fit(probes, statuses, allowed)
}

const sloping = Surface { level_um: 50_000, pitch: 50, roll: -20 }

test "errors that no flat surface could follow are averaged out" {
  error = each(0, 3000)
  heights = [48_000 + error, 68_000 - error, 60_000 + error, 40_000 - error]
  expect fit_square(heights.map(height => wet(height))) == sloping
}

test "only a wet probe pulls on the surface" (height: Height) {
  fourth = each(Status.dry(height), :covered(height), :excluded(:water))
  expect fit_square([wet(48_000), wet(68_000), wet(60_000), fourth]) == sloping
}

test "a slope that the depths leave open is the envelope's middle" {
  expect fit_square([wet(48_000), wet(68_000), :dry(0), :dry(0)])
    == Surface { level_um: 46_000, pitch: 50, roll: 20 }
}

test "the surface stays in the envelope" {
  gentle = Envelope { ..wide, pitch: Span { low: 0, high: 40 } }
  expect fit_square([wet(48_000), wet(68_000), wet(60_000), wet(40_000)], gentle)
    == Surface { level_um: 52_000, pitch: 40, roll: -20 }
}

test "there's no surface without a depth" {
  expect fit_square([:dry(0), :covered(9000), :covered(9000), :dry(0)]) is none
}
