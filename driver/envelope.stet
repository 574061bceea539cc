// Works out which flat surfaces the probes allow, or which probe is to blame if they allow none.
//
// A flat surface has three degrees of freedom, so any four facts about it (its level, its pitch,
// its roll or its height at a probe) are tied by a linear equation. These *parity equations* depend
// only on where the probes stand, so they're listed once. Putting spans into one tests its four
// facts against each other, and bounds each by the other three. By the duality of linear programs,
// the best of those bounds is exact, so a reading takes one pass and no search.

part envelope_proofs

import ./geometry { ExactSurface, Slopes, Span, Surface, all_levels, all_slopes }
import ./probe { Probe, Status, all_allow, allows, differ_only_in_faults, no_probe, none_reads_low }

// The equations grow as the fourth power of this. There are 3,876 for 16 probes.
pub const max_probes = 16

// Facts are numbered: the level, the pitch and the roll, and then each probe's height.
const first_probe = 3
const max_facts = first_probe + max_probes

type Fact = Int where 0 <= it < max_facts
type Spans = [Span; max_facts]

// The smallest box around the surfaces that the probes allow.
pub data Envelope { level_um: Span, pitch: Span, roll: Span }
  where level_um.is_within(all_levels)
    and pitch.is_within(all_slopes)
    and roll.is_within(all_slopes)

pub fn Envelope.is_empty(self) -> Bool {
  @level_um.is_empty() or @pitch.is_empty() or @roll.is_empty()
}

pub spec fn Envelope.holds(self, surface: ExactSurface) -> Bool {
  surface.is_in(@level_um, @pitch, @roll)
}

pub spec fn Envelope.has(self, surface: Surface) -> Bool {
  @level_um.has(surface.level_um) and @pitch.has(surface.pitch) and @roll.has(surface.roll)
}

pub spec fn Envelope.is_within(self, slopes: Slopes) -> Bool {
  @pitch.is_within(slopes.pitches) and @roll.is_within(slopes.rolls)
}

// Some of a layout's probes, by their numbers.
pub type ProbeSet { facts: u32 }

pub fn ProbeSet.has(self, probe: Size) -> Bool {
  require probe < max_probes

  (@facts >> (first_probe + probe)) & 1 == 1
}

pub fn ProbeSet.count(self) -> Int {
  claim every b in 0..max_probes {
    every a in 0..max_probes {
      if a != b and @has(a) and @has(b) { result > 1 }
    }
  }

  (@facts >> first_probe).count_ones()
}

// A disagreement has the suspects: the probes that could each explain it alone, by reading too
// high.
pub type Verdict = agree(Envelope) | disagree(ProbeSet)

// A weight is at most twice the area of a triangle of probes, in square millimeters.
type Weight = Int where -600_000_000 <= it <= 600_000_000
data Term { fact: Fact, weight: Weight }

// For every flat surface, these weighted facts add up to zero.
type Equation = [Term; 4]

pub type Layout { equations: List<Equation>, pub readonly probes: ProofOnly<List<Probe>> }
  claim every equation in @equations {
    every surface: ExactSurface { is_balanced(equation, @probes, surface) }
  }

// How much a fact changes with the level, the pitch and the roll.
data Row { level: Int, pitch: Int, roll: Int }
  where 0 <= level <= 1 and -10_000 <= pitch <= 10_000 and -10_000 <= roll <= 10_000

fn row_of(fact: Fact, probes: [Probe]) -> Row {
  require fact < first_probe + probes.size

  if fact < first_probe {
    return Row { level: Int(fact == 0), pitch: Int(fact == 1), roll: Int(fact == 2) }
  }

  Row { level: 1, pitch: probes[fact - first_probe].x_mm, roll: probes[fact - first_probe].y_mm }
}

fn determinant(a: Row, b: Row, c: Row) -> Weight {
  a.level * (b.pitch * c.roll - c.pitch * b.roll)
    - b.level * (a.pitch * c.roll - c.pitch * a.roll)
    + c.level * (a.pitch * b.roll - b.pitch * a.roll)
}

// The weights come from Cramer's rule.
fn equation_of(facts: [Fact; 4], probes: [Probe]) -> Equation {
  require every fact in facts { fact < first_probe + probes.size }
  require probes.size <= max_probes
  claim every surface: ExactSurface { is_balanced(result, probes, surface) }

  (a, b) = (row_of(facts[0], probes), row_of(facts[1], probes))
  (c, d) = (row_of(facts[2], probes), row_of(facts[3], probes))
  equation = [
    Term { fact: facts[0], weight: determinant(b, c, d) },
    Term { fact: facts[1], weight: -determinant(a, c, d) },
    Term { fact: facts[2], weight: determinant(a, b, d) },
    Term { fact: facts[3], weight: -determinant(a, b, c) },
  ]

  prove every surface: ExactSurface { is_balanced(equation, probes, surface) } by {
    cramers_rule(a, b, c, d, surface)
    row_gives_value(facts[0], probes, surface)
    row_gives_value(facts[1], probes, surface)
    row_gives_value(facts[2], probes, surface)
    row_gives_value(facts[3], probes, surface)
  }

  equation
}

pub fn Layout.new(probes: [Probe]) -> Layout {
  require probes.size <= max_probes
  claim result.probes == probes

  var equations = List<Equation>()
  for d in 0..first_probe + probes.size {
    for c in 0..d {
      for b in 0..c {
        for a in 0..b { equations.push(equation_of([a, b, c, d], probes)) }
      }
    }
  }

  Layout { equations, probes: proof_only(probes) }
}

// Tests the probes' statuses against each other, and against the slopes that the tank can have.
pub fn Layout.solve(self, statuses: [Status], pitches: Span, rolls: Span) -> Verdict {
  require statuses.size <= max_probes, pitches.is_within(all_slopes), rolls.is_within(all_slopes)
  claim if result is :agree(found) {
    found.pitch.is_within(pitches) and found.roll.is_within(rolls)
  }

  // No surface that the probes allow is lost.
  claim every surface: ExactSurface {
    if surface.is_in(all_levels, pitches, rolls)
        and all_allow(@probes, statuses, surface, no_probe) {
      result is :agree(found) and found.holds(surface)
    }
  }

  // If the only trouble is one probe that reads too high, it's one of the suspects.
  claim every surface: ExactSurface {
    every fouled in 0..statuses.size {
      if surface.is_in(all_levels, pitches, rolls)
          and all_allow(@probes, statuses, surface, fouled) {
        if result is :disagree(suspects) { suspects.has(fouled) }
      }
    }
  }

  spans = spans_of(statuses, pitches, rolls)

  @verdict_on(spans)
}

fn Layout.verdict_on(self, spans: Spans) -> Verdict {
  require spans[0] == all_levels, spans[1].is_within(all_slopes), spans[2].is_within(all_slopes)
  claim if result is :agree(found) {
    found.pitch.is_within(spans[1]) and found.roll.is_within(spans[2])
  }

  claim if result is :disagree(suspects) { has_raised(suspects.facts, spans, @probes) }
  claim every surface: ExactSurface {
    if fits(spans, @probes, surface, no_probe) { result is :agree(found) and found.holds(surface) }
  }

  var bounds = [spans[0], spans[1], spans[2]]
  for equation in @equations {
    invariant keeps_surfaces(bounds, spans, @probes)

    sum = sum_of(equation, spans)
    prove every surface: ExactSurface {
      if fits(spans, @probes, surface, no_probe) { sum.low <= 0 <= sum.high }
    } by {
      failure_points_at_raised(equation, spans, @probes, surface, no_probe)
    }

    if sum.low > 0 or sum.high < 0 { return :disagree(@suspects(spans)) }
    for at, term in equation {
      if term.fact < first_probe {
        proof narrowing_keeps_surfaces(bounds, equation, at, spans, @probes)
        bounds[term.fact] = narrowed(bounds[term.fact], term, sum, spans)
      }
    }
  }

  :agree(Envelope { level_um: bounds[0], pitch: bounds[1], roll: bounds[2] })
}

fn spans_of(statuses: [Status], pitches: Span, rolls: Span) -> Spans {
  require statuses.size <= max_probes
  claim result[0] == all_levels and result[1] == pitches and result[2] == rolls
  claim every fact in first_probe..max_facts {
    result[fact]
      == if fact < first_probe + statuses.size {
        statuses[fact - first_probe].span()
      } else {
        Span.unknown()
      }
  }

  var spans: Spans = [Span.unknown(); max_facts]
  spans[0] = all_levels
  spans[1] = pitches
  spans[2] = rolls
  for i, status in statuses { spans[first_probe + i] = status.span() }
  spans
}

// Water only ever raises a reading. So a fouled probe is one whose lowering would help every
// equation that fails.
fn Layout.suspects(self, spans: Spans) -> ProbeSet {
  claim has_raised(result.facts, spans, @probes)

  var facts = ~u32(0)
  for equation in @equations {
    invariant has_raised(facts, spans, @probes)

    sum = sum_of(equation, spans)
    if sum.low <= 0 <= sum.high { continue }

    would_help = facts_with_sign(equation, sum.low.sign())
    prove every surface: ExactSurface {
      every raised: Fact {
        if fits(spans, @probes, surface, raised) { has_bit(facts & would_help, raised) }
      }
    } by {
      failure_points_at_raised(equation, spans, @probes, surface, raised)
    }

    facts &= would_help
  }

  ProbeSet { facts }
}

// The probes that surely read too high, even if all the others do too. No surface with these slopes
// reaches the least height of one without passing above the greatest height of another.
pub fn Layout.surely_high(self, statuses: [Status], pitches: Span, rolls: Span) -> ProbeSet {
  require statuses.size <= max_probes, pitches.is_within(all_slopes), rolls.is_within(all_slopes)
  claim every surface: ExactSurface {
    if surface.is_in(all_levels, pitches, rolls) and none_reads_low(@probes, statuses, surface) {
      every i in 0..statuses.size {
        if result.has(i) { not allows(statuses[i], @probes[i], surface, false) }
      }
    }
  }

  spans = spans_of(statuses, pitches, rolls)
  var facts = u32(0)
  for equation in @equations {
    invariant has_only_high(facts, spans, @probes)

    sum = sum_of(equation, spans)
    if sum.low <= 0 <= sum.high { continue }

    // Any other probe in the equation then counts by its greatest height, which water can't lower.
    would_help = ProbeSet { facts: facts_with_sign(equation, sum.low.sign()) }
    if would_help.count() == 1 {
      proof lone_probe_is_high(equation, spans, @probes, would_help)
      facts |= would_help.facts
    }
  }

  prove every surface: ExactSurface {
    if surface.is_in(all_levels, pitches, rolls) and none_reads_low(@probes, statuses, surface) {
      is_under(spans, @probes, surface)
    }
  }

  ProbeSet { facts }
}

fn facts_with_sign(equation: Equation, sign: Int) -> u32 {
  claim every term in equation {
    if term.weight.sign() == sign { has_bit(result, term.fact) }
  }

  var facts = u32(0)
  for term in equation {
    if term.weight.sign() == sign { facts |= u32(1) << term.fact }
  }

  facts
}

// The values that a term, or a sum of terms, may have.
type Weighted = Int where -(1 << 58) <= it <= 1 << 58
data Range { low: Weighted, high: Weighted }

fn Term.range(self, spans: Spans) -> Range {
  (a, b) = (@weight * spans[@fact].low, @weight * spans[@fact].high)
  Range { low: min(a, b), high: max(a, b) }
}

fn sum_of(equation: Equation, spans: Spans) -> Range {
  (a, b) = (equation[0].range(spans), equation[1].range(spans))
  (c, d) = (equation[2].range(spans), equation[3].range(spans))
  Range { low: a.low + b.low + c.low + d.low, high: a.high + b.high + c.high + d.high }
}

// Narrows a fact's bounds to the values that the rest of its equation could cancel. It rounds
// outward, and divides only if that helps, which it seldom does.
fn narrowed(bounds: Span, term: Term, sum: Range, spans: Spans) -> Span {
  require sum.low <= 0 <= sum.high
  claim result.is_within(bounds)

  if term.weight == 0 { return bounds }
  own = term.range(spans)
  (rest_low, rest_high) = (sum.low - own.low, sum.high - own.high)
  (low, high) = if term.weight > 0 { (-rest_high, -rest_low) } else { (rest_low, rest_high) }
  weight = term.weight.abs()
  Span {
    low: if low > bounds.low * weight { low.floor_div(weight) } else { bounds.low },
    high: if high < bounds.high * weight { high.ceil_div(weight) } else { bounds.high },
  }
}
