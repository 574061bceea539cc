import ./envelope { Layout }
import ./geometry { Height, Span }
import ./helpers { probes_at }
import ./tank_table { Axis, Grid }

const fuel = Fuel { lowest: 1900, highest: 1980 }

// This tank holds a liter for each of its 100 mm, at any slope, so a micrometer is a milliliter.
// Its first probe is at the origin.
fn even_tank() -> (TankTable, List<Probe>) {
  slopes = Axis { first: -100, step: 100, count: 3 }
  levels_um = Axis { first: 0, step: 100_000, count: 2 }
  volumes = List.filled_by(18, i => Milliliters(i % 2 * 100_000))
  tank = TankTable(Grid { levels_um, pitches: slopes, rolls: slopes }, 100_000, 500, volumes)
  probes = probes_at([(0, 0), (200, 0), (0, 200)])

  (tank, probes)
}

fn estimate_from(statuses: [Status]) -> Quantity {
  (tank, probes) = even_tank()
  limit = Span { low: -100, high: 100 }
  :agree(allowed) = Layout(probes).solve(statuses, limit, limit) else panic("they disagree")
  estimate(tank, probes, fuel, statuses, allowed, none) else panic("no surface fits")
}

fn wet(height: Height) -> Status {
  :wet(height, Span { low: height - 1000, high: height + 2000 })
}

fn amounts(statuses: [Status]) -> (Int, Int, Int) {
  found = estimate_from(statuses)
  (found.low_ml, found.best_ml, found.high_ml)
}

test amounts {
  [wet(50_000), wet(60_000), wet(40_000)]                => (48_500, 50_000, 52_500)
  [wet(1200), wet(1200), wet(1200)]                      => (0, 1200, 3700)
  [wet(99_000), wet(99_000), wet(99_000)]                => (97_500, 99_000, 100_000)
  [wet(9000), :dry(5000), :dry(5000)]                    => (7500, 9000, 11_500)
  [:dry(5000), :dry(5000), :dry(5000)]                   => (0, 0, 5500)
  [:covered(90_000), :covered(90_000), :covered(90_000)] => (89_500, 94_750, 100_000)
}

test "there's no quantity if the envelope has no surface that the probes allow" {
  (tank, probes) = even_tank()
  level = Span { low: 0, high: 0 }
  allowed = Envelope { level_um: level, pitch: each(level, Span { low: 1, high: 0 }), roll: level }
  tilt: Tilt? = each(none, Tilt { pitch: 0, roll: 0, margin: 1 })
  expect estimate(tank, probes, fuel, [wet(50_000); 3], allowed, tilt) is none
}

test "printed bounds are rounded outward" {
  expect "{estimate_from([wet(50_060), wet(50_060), wet(50_060)])}" == "50.1 L (48.5 to 52.6)"
  expect "{estimate_from([wet(50_010), wet(50_010), wet(50_010)])}" == "50.0 L (48.5 to 52.6)"
}
