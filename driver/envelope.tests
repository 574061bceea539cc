import random
import ./geometry { Height, max_level_um }
import ./helpers { near, probes_at }

const slopes = Span { low: -100, high: 100 }

fn about(height: Height) -> Status { near(height, 100) }

fn solve_square(statuses: [Status]) -> Verdict {
  square = probes_at([(-100, -100), (100, -100), (100, 100), (-100, 100)])
  Layout(square).solve(statuses, slopes, slopes)
}

test "four depths give the level and both slopes" {
  expect solve_square([about(47_000), about(57_000), about(53_000), about(43_000)])
    == :agree(Envelope {
      level_um: Span { low: 49_900, high: 50_100 },
      pitch: Span { low: 49, high: 51 },
      roll: Span { low: -21, high: -19 },
    })
}

test "dry probes put a ceiling on the level, and say nothing else" {
  expect solve_square([Status.dry(5000); 4]) == :agree(Envelope {
    level_um: Span { low: -max_level_um, high: 5000 },
    pitch: slopes,
    roll: slopes,
  })
}

test "in a square, a high corner can't be told from the one opposite" {
  expect solve_square([about(1000), about(0), about(0), about(0)]) is :disagree(suspects)
    and suspects.count() == 2
    and suspects.has(0)
    and suspects.has(2)
}

// The plain version is Fourier-Motzkin elimination. A limit says that the first three numbers, as
// weights of the level, the pitch and the roll, add up to at most the fourth.
type Limit = [i128; 4]

fn limits_of(probes: [Probe], spans: [Span]) -> List<Limit> {
  var limits: List<Limit> = [[1, 0, 0, max_level_um], [-1, 0, 0, max_level_um]]
  limits.extend([[0, 1, 0, 100], [0, -1, 0, 100], [0, 0, 1, 100], [0, 0, -1, 100]])
  for i, tube in probes {
    limits.push([1, tube.x_mm, tube.y_mm, spans[i].high])
    limits.push([-1, -tube.x_mm, -tube.y_mm, -spans[i].low])
  }

  limits
}

fn eliminate(limits: [Limit], k: Size) -> List<Limit> {
  var left = limits.filter(limit => limit[k] == 0)
  for above in limits.filter(limit => limit[k] > 0) {
    for below in limits {
      if below[k] >= 0 { continue }
      var both: Limit = [0; 4]
      for j in 0..4 { both[j] = below[j] * above[k] - above[j] * below[k] }
      left.push(both)
    }
  }

  left
}

// The span of one unknown, rounded outward, or none if the limits can't all hold.
fn plain_span(limits: [Limit], k: Size) -> Span? {
  var low: Limit = [-1, -1, -1, 1 << 30], high: Limit = [1, 1, 1, 1 << 30]
  for limit in eliminate(eliminate(limits, (k + 1) % 3), (k + 2) % 3) {
    if limit[k] == 0 and limit[3] < 0 { return none }
    if limit[k] > 0 and limit[3] * high[k] < high[3] * limit[k] { high = limit }
    if limit[k] < 0 and limit[3] * low[k] > low[3] * limit[k] { low = limit }
  }

  if eliminate([low, high], k)[0][3] < 0 { return none }
  Span { low: Int(low[3].floor_div(low[k])), high: -Int((-high[3]).floor_div(high[k])) }
}

fn draw_probes(edit rng: random.Rng) -> (List<Probe>, List<Status>) {
  // There are few places, so probes are often in a line, or even in the same place.
  count = 3 + rng.below(4)
  probes = probes_at(List.filled_by(count, _ => (rng.below(7) - 3, rng.below(5) - 1)))
  truth = Surface { level_um: 0, pitch: rng.below(241) - 120, roll: rng.below(241) - 120 }
  statuses = probes.map(tube => {
    height = truth.height_um(tube.x_mm, tube.y_mm) + rng.below(601) - 300
    match rng.below(10) {
      0 => Status.dry(height)
      1 => :covered(height)
      2 => :excluded(:water)
      else => about(height)
    }
  })

  (probes, statuses)
}

test "the envelope and the suspects are exactly those that elimination finds" {
  var rng = random.new(7), agreed = 0, blamed_one = 0, blamed_none = 0
  for _ in 0..600 {
    (probes, statuses) = draw_probes(edit rng)
    spans = statuses.map(status => status.span())
    limits = limits_of(probes, spans)
    match Layout(probes).solve(statuses, slopes, slopes) {
      :agree(found) => {
        expect plain_span(limits, 0) == found.level_um
        expect plain_span(limits, 1) == found.pitch
        expect plain_span(limits, 2) == found.roll
        agreed += 1
      }
      :disagree(suspects) => {
        expect plain_span(limits, 0) is none
        for i in 0..probes.size {
          var lowered = copy spans
          lowered[i].low = Span.unknown().low
          expect suspects.has(i) == (plain_span(limits_of(probes, lowered), 0) is not none)
        }

        blamed_one += Int(suspects.count() == 1)
        blamed_none += Int(suspects.count() == 0)
      }
    }
  }

  expect agreed > 100 and blamed_one > 20 and blamed_none > 20
}

test "a probe can be surely high because of two others, though neither shows it alone" {
  line = Layout(probes_at([(-100, 0), (0, 0), (100, 0)]))
  found = line.surely_high([about(0), about(1000), about(0)], slopes, slopes)
  expect found.count() == 1 and found.has(1)
  expect line.surely_high([about(0), about(1000), :excluded(:shorted)], slopes, slopes).count() == 0
}

test "a probe isn't surely high if a surface just reaches it" {
  pair = Layout(probes_at([(0, 0), (10, -20)]))
  expect pair.surely_high([:dry(0), :covered(3000)], slopes, slopes).count() == 0
  expect pair.surely_high([:dry(0), :covered(3001)], slopes, slopes).has(1)
}

test "the probes that are surely high are exactly those that elimination finds" {
  var rng = random.new(11), found_one = 0, found_more = 0
  for _ in 0..600 {
    (probes, statuses) = draw_probes(edit rng)
    found = Layout(probes).surely_high(statuses, slopes, slopes)
    for i in 0..probes.size {
      var spans = statuses.map(status => Span { ..Span.unknown(), high: status.span().high })
      spans[i] = Span { ..Span.unknown(), low: statuses[i].span().low }
      expect found.has(i) == (plain_span(limits_of(probes, spans), 0) is none)
    }

    found_one += Int(found.count() == 1)
    found_more += Int(found.count() > 1)
  }

  expect found_one > 20 and found_more > 20
}
