// Proves that the parity equations never rule out a surface that the probes allow.

part of envelope

// A fact's value for a surface, multiplied by the surface's unit.
spec fn value_of(fact: Int, probes: [Probe], surface: ExactSurface) -> Int {
  if fact == 0 { return surface.level_um }
  if fact == 1 { return surface.pitch }
  if fact == 2 { return surface.roll }
  tube = probes.get(fact - first_probe) else return 0
  surface.height_um(tube.x_mm, tube.y_mm)
}

spec fn Term.value(self, probes: [Probe], surface: ExactSurface) -> Int {
  @weight * value_of(@fact, probes, surface)
}

spec fn is_balanced(equation: Equation, probes: [Probe], surface: ExactSurface) -> Bool {
  opaque

  equation[0].value(probes, surface)
      + equation[1].value(probes, surface)
      + equation[2].value(probes, surface)
      + equation[3].value(probes, surface)
    == 0
}

// Every fact is within its span, except that the span of `raised` may be too high.
spec fn fits(spans: Spans, probes: [Probe], surface: ExactSurface, raised: Int) -> Bool {
  opaque

  every fact in 0..max_facts {
    value_of(fact, probes, surface) <= spans[fact].high * surface.unit
      and (fact == raised or spans[fact].low * surface.unit <= value_of(fact, probes, surface))
  }
}

spec fn Row.value(self, surface: ExactSurface) -> Int {
  @level * surface.level_um + @pitch * surface.pitch + @roll * surface.roll
}

proof fn row_gives_value(fact: Fact, probes: [Probe], surface: ExactSurface) {
  require fact < first_probe + probes.size, probes.size <= max_probes
  claim row_of(fact, probes).value(surface) == value_of(fact, probes, surface)
}

proof fn cramers_rule(a: Row, b: Row, c: Row, d: Row, surface: ExactSurface) {
  claim determinant(b, c, d) * a.value(surface) + determinant(a, b, d) * c.value(surface)
    == determinant(a, c, d) * b.value(surface) + determinant(a, b, c) * d.value(surface)
}

proof fn term_is_in_range(
  term: Term,
  spans: Spans,
  probes: [Probe],
  surface: ExactSurface,
  raised: Int,
) {
  require fits(spans, probes, surface, raised)
  claim (term.fact == raised and term.weight > 0)
    or term.range(spans).low * surface.unit <= term.value(probes, surface)
  claim (term.fact == raised and term.weight < 0)
    or term.value(probes, surface) <= term.range(spans).high * surface.unit

  (span, value) = (spans[term.fact], value_of(term.fact, probes, surface))
  prove term.fact == raised or span.low * surface.unit <= value
}

// An equation can only fail because of the raised fact, and in the direction that it pushes.
proof fn failure_points_at_raised(
  equation: Equation,
  spans: Spans,
  probes: [Probe],
  surface: ExactSurface,
  raised: Int,
) {
  require is_balanced(equation, probes, surface), fits(spans, probes, surface, raised)

  spec sum = sum_of(equation, spans)
  claim sum.low <= 0 <= sum.high
    or any term in equation { term.fact == raised and term.weight.sign() == sum.low.sign() }

  term_is_in_range(equation[0], spans, probes, surface, raised)
  term_is_in_range(equation[1], spans, probes, surface, raised)
  term_is_in_range(equation[2], spans, probes, surface, raised)
  term_is_in_range(equation[3], spans, probes, surface, raised)
  prove sum.high * surface.unit >= 0
    or any term in equation { term.fact == raised and term.weight < 0 }
}

// The other three terms of an equation cancel the one at `at`.
proof fn rest_cancels_term(
  equation: Equation,
  at: Int,
  spans: Spans,
  probes: [Probe],
  surface: ExactSurface,
) {
  require 0 <= at < 4,
    is_balanced(equation, probes, surface),
    fits(spans, probes, surface, no_probe)
  claim can_cancel(
    equation[at],
    sum_of(equation, spans),
    spans,
    value_of(equation[at].fact, probes, surface),
    surface.unit,
  )

  term_is_in_range(equation[0], spans, probes, surface, no_probe)
  term_is_in_range(equation[1], spans, probes, surface, no_probe)
  term_is_in_range(equation[2], spans, probes, surface, no_probe)
  term_is_in_range(equation[3], spans, probes, surface, no_probe)
}

spec fn can_cancel(term: Term, sum: Range, spans: Spans, value: Int, unit: Int) -> Bool {
  own = term.range(spans)
  (sum.low - own.low) * unit <= -term.weight * value <= (sum.high - own.high) * unit
}

proof fn narrowing_keeps(
  bounds: Span,
  term: Term,
  sum: Range,
  spans: Spans,
  value: Int,
  unit: Int,
) {
  require unit > 0, sum.low <= 0 <= sum.high
  require bounds.holds(value, unit), can_cancel(term, sum, spans, value, unit)
  claim narrowed(bounds, term, sum, spans).holds(value, unit)

  (low, high) = (sum.low - term.range(spans).low, sum.high - term.range(spans).high)
  if term.weight > 0 { rounding_out_keeps(-high, -low, term.weight, value, unit) }
  if term.weight < 0 { rounding_out_keeps(low, high, -term.weight, value, unit) }
}

proof fn rounding_out_keeps(low: Int, high: Int, weight: Int, value: Int, unit: Int) {
  require weight > 0, unit > 0, low * unit <= weight * value <= high * unit
  claim low.floor_div(weight) * unit <= value <= high.ceil_div(weight) * unit

  mul_monotonic(low.floor_div(weight) * weight, low, unit)
  mul_monotonic(high, high.ceil_div(weight) * weight, unit)
}

// The bounds on the level, the pitch and the roll have every surface that fits the spans.
spec fn keeps_surfaces(bounds: [Span; 3], spans: Spans, probes: [Probe]) -> Bool {
  every surface: ExactSurface {
    if fits(spans, probes, surface, no_probe) {
      bounds[0].holds(surface.level_um, surface.unit)
        and bounds[1].holds(surface.pitch, surface.unit)
        and bounds[2].holds(surface.roll, surface.unit)
    }
  }
}

proof fn narrowing_keeps_surfaces(
  bounds: [Span; 3],
  equation: Equation,
  at: Int,
  spans: Spans,
  probes: [Probe],
) {
  require 0 <= at < 4, equation[at].fact < first_probe, keeps_surfaces(bounds, spans, probes)
  require every surface: ExactSurface { is_balanced(equation, probes, surface) }
  require sum_of(equation, spans).low <= 0 <= sum_of(equation, spans).high

  spec term = equation[at]
  spec sum = sum_of(equation, spans)
  claim every surface: ExactSurface {
    if fits(spans, probes, surface, no_probe) {
      narrowed(bounds[term.fact], term, sum, spans)
        .holds(value_of(term.fact, probes, surface), surface.unit)
    }
  } by {
    rest_cancels_term(equation, at, spans, probes, surface)
    narrowing_keeps(
      bounds[term.fact],
      term,
      sum,
      spans,
      value_of(term.fact, probes, surface),
      surface.unit,
    )
  }
}

spec fn has_bit(facts: u32, fact: Fact) -> Bool { (facts >> fact) & 1 == 1 }

// The set has every fact whose being too high would explain the spans.
spec fn has_raised(facts: u32, spans: Spans, probes: [Probe]) -> Bool {
  every surface: ExactSurface {
    every raised: Fact {
      if fits(spans, probes, surface, raised) { has_bit(facts, raised) }
    }
  }
}

// The surface is within the spans of the level and the slopes, and above no probe's span.
spec fn is_under(spans: Spans, probes: [Probe], surface: ExactSurface) -> Bool {
  opaque

  every fact in 0..max_facts {
    value_of(fact, probes, surface) <= spans[fact].high * surface.unit
      and (fact >= first_probe or reaches(spans, fact, probes, surface))
  }
}

spec fn reaches(spans: Spans, fact: Fact, probes: [Probe], surface: ExactSurface) -> Bool {
  spans[fact].low * surface.unit <= value_of(fact, probes, surface)
}

// No surface that's under the spans reaches any probe in the set.
spec fn has_only_high(facts: u32, spans: Spans, probes: [Probe]) -> Bool {
  every surface: ExactSurface {
    every fact in first_probe..max_facts {
      if is_under(spans, probes, surface) and has_bit(facts, fact) {
        not reaches(spans, fact, probes, surface)
      }
    }
  }
}

proof fn reached_term_is_in_range(
  term: Term,
  spans: Spans,
  probes: [Probe],
  surface: ExactSurface,
) {
  require is_under(spans, probes, surface)

  spec is_high = term.fact >= first_probe and not reaches(spans, term.fact, probes, surface)
  claim (is_high and term.weight > 0)
    or term.range(spans).low * surface.unit <= term.value(probes, surface)
  claim (is_high and term.weight < 0)
    or term.value(probes, surface) <= term.range(spans).high * surface.unit

  prove is_high or reaches(spans, term.fact, probes, surface)
}

// An equation can only fail because of a probe that the surface doesn't reach, and in the direction
// that it pushes.
proof fn failure_points_at_high(
  equation: Equation,
  spans: Spans,
  probes: [Probe],
  surface: ExactSurface,
) {
  require is_balanced(equation, probes, surface), is_under(spans, probes, surface)

  spec sum = sum_of(equation, spans)
  claim sum.low <= 0 <= sum.high or any term in equation {
    term.fact >= first_probe
      and not reaches(spans, term.fact, probes, surface)
      and term.weight.sign() == sum.low.sign()
  }

  reached_term_is_in_range(equation[0], spans, probes, surface)
  reached_term_is_in_range(equation[1], spans, probes, surface)
  reached_term_is_in_range(equation[2], spans, probes, surface)
  reached_term_is_in_range(equation[3], spans, probes, surface)
  prove sum.high * surface.unit >= 0 or any term in equation {
    term.fact >= first_probe and not reaches(spans, term.fact, probes, surface) and term.weight < 0
  }
}

proof fn lone_probe_is_high(equation: Equation, spans: Spans, probes: [Probe], lone: ProbeSet) {
  spec sum = sum_of(equation, spans)

  require every surface: ExactSurface { is_balanced(equation, probes, surface) }
  require sum.low > 0 or sum.high < 0
  require lone.facts == facts_with_sign(equation, sum.low.sign()), lone.count() == 1

  claim has_only_high(lone.facts, spans, probes)

  prove every surface: ExactSurface {
    every fact in first_probe..max_facts {
      if is_under(spans, probes, surface) and has_bit(lone.facts, fact) {
        not reaches(spans, fact, probes, surface)
      }
    }
  } by {
    failure_points_at_high(equation, spans, probes, surface)
  }
}

pub proof fn solve_ignores_faults(
  layout: Layout,
  a: [Status],
  b: [Status],
  pitches: Span,
  rolls: Span,
) {
  require a.size <= max_probes, pitches.is_within(all_slopes), rolls.is_within(all_slopes)
  require differ_only_in_faults(a, b)
  claim layout.solve(a, pitches, rolls) == layout.solve(b, pitches, rolls)
}
