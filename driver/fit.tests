import random
import ./geometry { Height }
import ./helpers { near, probes_at }
import ./least_squares { pull_mm2 }

// With this fuel, all of a span is the timer's error.
const exact = Fuel { lowest: 2000, highest: 2000 }

const wide = Envelope {
  level_um: Span { low: -500_000, high: 500_000 },
  pitch: Span { low: -100, high: 100 },
  roll: Span { low: -60, high: 100 },
}

fn wet(height: Height) -> Status { :wet(height, Span.unknown()) }

// The square is off to one side of the origin.
fn fit_square(statuses: [Status], allowed: Envelope = wide, tilt: Tilt? = none) -> Surface? {
  probes = probes_at([(0, 100), (400, 100), (400, 500), (0, 500)])

  fit(probes, exact, statuses, allowed, tilt)
}

const sloping = Surface { level_um: 50_000, pitch: 50, roll: -20 }

test "errors that no flat surface could follow are averaged out" {
  error = each(0, 3000)
  heights = [48_000 + error, 68_000 - error, 60_000 + error, 40_000 - error]
  expect fit_square(heights.map(height => wet(height))) == sloping
}

test "a probe with no depth moves the surface only if that's past its limit" (height: Height) {
  fourth = each(Status.dry(height), :covered(height), :excluded(:water))
  fitted = fit_square([wet(48_000), wet(68_000), wet(60_000), fourth])
  expect (fitted == sloping) == fourth.span().has(40_000)
}

test "a slope that the depths leave open is the envelope's middle" {
  expect fit_square([wet(48_000), wet(68_000), :dry(90_000), :dry(90_000)])
    == Surface { level_um: 46_000, pitch: 50, roll: 20 }
}

test "with a tilt, a slope that the depths leave open is the given one" {
  tilt = Tilt { pitch: 30, roll: -45, margin: 15 }
  expect fit_square([near(48_000), :dry(90_000), :dry(90_000), :dry(90_000)], wide, tilt)
    == Surface { level_um: 52_500, pitch: 30, roll: -45 }
  expect fit_square([near(48_000), near(64_000), :dry(90_000), :dry(90_000)], wide, tilt)
    == Surface { level_um: 52_500, pitch: 40, roll: -45 }
}

test "a dry probe moves an open slope from the tilt, but only as far as it must" {
  tilt = Tilt { pitch: 0, roll: 0, margin: 50 }
  for (error, roll) in [(10, -10), (2000, -5), (4000, 0)] {
    statuses = [near(48_000, error), :dry(90_000), :dry(90_000), :dry(44_000)]
    expect fit_square(statuses, wide, tilt)
      == Surface { level_um: 44_000 - 500 * roll, pitch: 0, roll }
  }
}

test "an open slope doesn't leave the tilt for one that rounds better" {
  probes = probes_at([(0, 0), (1000, 100), (0, 500)])

  // The depths would be met exactly by a pitch of 1 and a roll of -10. Those are only taken if the
  // spans are too narrow for anything nearer.
  tilt = Tilt { pitch: 0, roll: 0, margin: 50 }
  (error, slopes) = each((300, (0, -4)), (10, (1, -10)))
  statuses = [near(9000, error), near(9000, error), :dry(7200)]
  expect fit(probes, exact, statuses, wide, tilt) is some(fitted)
    and (fitted.pitch, fitted.roll) == slopes
}

test "if no whole slopes suit every probe, the fit comes as close as it can" {
  // These depths need a pitch of 0.25, so each is missed by 40 µm.
  tilt = Tilt { pitch: 9, roll: 0, margin: 50 }
  expect fit_square([near(48_000), near(48_100), :dry(90_000), :dry(90_000)], wide, tilt)
    == Surface { level_um: 48_050, pitch: 0, roll: 0 }
}

test "the surface stays in the envelope" {
  gentle = Envelope { ..wide, pitch: Span { low: 0, high: 40 } }
  expect fit_square([wet(48_000), wet(68_000), wet(60_000), wet(40_000)], gentle)
    == Surface { level_um: 52_000, pitch: 40, roll: -20 }
}

test "there's no surface without a depth" {
  expect fit_square([:dry(0), :covered(9000), :covered(9000), :dry(0)]) is none
}

// How far a surface is from the depths, with the slopes' pull, or none if it breaks a limit.
fn plain_cost(surface: Surface, probes: [Probe], statuses: [Status], allowed: Envelope) -> F64? {
  if not allowed.level_um.has(surface.level_um) { return none }
  var cost = pull_mm2 * (F64(surface.pitch) - middle(allowed.pitch)).powi(2)
  cost += pull_mm2 * (F64(surface.roll) - middle(allowed.roll)).powi(2)
  for i, tube in probes {
    height = surface.height_um(tube.x_mm, tube.y_mm)
    if not statuses[i].span().has(height) { return none }
    if statuses[i] is :wet(depth, _) { cost += F64(height - depth).powi(2) }
  }

  cost
}

test "the fit is as good as any surface that the envelope and the probes allow" (seed: u32) {
  var rng = random.new(seed)
  slopes = Span { low: -6, high: 6 }
  allowed = Envelope { level_um: Span { low: -100, high: 100 }, pitch: slopes, roll: slopes }
  probes =
    probes_at(List.filled_by(3 + rng.below(4), _ => (rng.below(21) - 10, rng.below(21) - 10)))

  statuses = List.filled_by(probes.size, i => {
    height = rng.below(241) - 120
    [wet(height), :dry(height + 60), :covered(height - 60)][if i == 0 { 0 } else { rng.below(3) }]
  })

  var costs = List<F64>()
  for level_um in -100..=100 {
    for pitch in -6..=6 {
      for roll in -6..=6 {
        cost =
          plain_cost(Surface { level_um, pitch, roll }, probes, statuses, allowed) else continue
        costs.push(cost)
      }
    }
  }

  least = costs.min_by(cost => cost) else return
  fitted = fit(probes, exact, statuses, allowed, none) else panic("the first probe is wet")

  // Rounding the best fit to whole numbers can cost this much, with probes so near the origin.
  rounding = 5.0 + 100.25 * F64(statuses.count(status => status is :wet(_, _)))
  expect plain_cost(fitted, probes, statuses, allowed) is some(cost) and cost <= least + rounding
}

test "with a tilt and one depth, the slopes are the nearest that the probes allow" (seed: u32) {
  var rng = random.new(seed)
  slopes = Span { low: -9, high: 9 }
  allowed = Envelope { ..wide, pitch: slopes, roll: slopes }
  probes =
    probes_at(List.filled_by(3 + rng.below(4), _ => (rng.below(1001) - 500, rng.below(1001) - 500)))

  statuses = List.filled_by(probes.size, i => {
    height = rng.below(6001) - 2000
    if i == 0 { near(0, 200) } else { [Status.dry(height), :covered(-height)][rng.below(2)] }
  })

  var distances = List<Int>()
  for pitch in -9..=9 {
    for roll in -9..=9 {
      var low = -500_000, high = 500_000
      for i, tube in probes {
        (span, rise) = (statuses[i].span(), pitch * tube.x_mm + roll * tube.y_mm)
        (low, high) = (max(low, span.low - rise), min(high, span.high - rise))
      }

      if low <= high { distances.push(pitch * pitch + roll * roll) }
    }
  }

  least = distances.min() else return
  expect fit(probes, exact, statuses, allowed, Tilt { pitch: 0, roll: 0, margin: 9 })
      is some(fitted)
    and fitted.pitch * fitted.pitch + fitted.roll * fitted.roll == least
}
