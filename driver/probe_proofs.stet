// Proves that `sense` agrees with the physics of a probe.

part of probe

// One probe's count, with all that it takes to interpret it.
pub data Sample { probe: Probe, fuel: Fuel, circuit: Circuit, ticks: u32, reference: u32 }
  where reference > Int(circuit.jitter_ticks) + 1

pub spec fn Sample.status(self) -> Status { sense(@probe, @fuel, @circuit, @ticks, @reference) }

// A sound probe's count is neither too low nor too high for some batch of the fuel, give or take
// the errors in both counts. Water can make it too high, but never too low.
pub spec fn Sample.is_too_low(self, surface: ExactSurface) -> Bool {
  @circuit.reference_ff * scale(@probe, surface) * (@ticks + @error())
    < scaled_ff(@probe, surface, @fuel.lowest) * (@reference - @error())
}

pub spec fn Sample.is_too_high(self, surface: ExactSurface) -> Bool {
  @circuit.reference_ff * scale(@probe, surface) * (@ticks - @error())
    > scaled_ff(@probe, surface, @fuel.highest) * (@reference + @error())
}

// Whether the count would do for both a dry tube and a covered one, to about a femtofarad.
pub spec fn Sample.is_too_coarse(self) -> Bool {
  dry_ff = @probe.stray_ff + @probe.dry_ff
  covered_ff = dry_ff + @probe.dry_ff * (@fuel.lowest - 1000) / 1000
  @circuit.reference_ff * (@ticks - @error()) < (dry_ff + 1) * (@reference + @error())
    and @circuit.reference_ff * (@ticks + @error()) > (covered_ff - 1) * (@reference - @error())
}

spec fn Sample.error(self) -> Int { @circuit.jitter_ticks + 1 }

// The physics that the claims go by. Capacitances are multiplied by scale, to keep them whole.
spec fn scale(probe: Probe, surface: ExactSurface) -> Int {
  probe.length_mm * 1_000_000 * surface.unit
}

// A tube's wet part, its dry part and its lead are capacitors in parallel.
spec fn scaled_ff(probe: Probe, surface: ExactSurface, permittivity: Int) -> Int {
  wet = wet_um(probe, surface)
  dry = probe.length_mm * 1000 * surface.unit - wet
  probe.dry_ff * (wet * permittivity + dry * 1000) + probe.stray_ff * scale(probe, surface)
}

spec fn wet_um(probe: Probe, surface: ExactSurface) -> Int {
  depth = surface.height_um(probe.x_mm, probe.y_mm) - probe.bottom_mm * 1000 * surface.unit
  min(max(depth, 0), probe.length_mm * 1000 * surface.unit)
}

pub spec fn crosses(surface: ExactSurface, probe: Probe) -> Bool {
  0 < wet_um(probe, surface) < probe.length_mm * 1000 * surface.unit
}

// Wherever the surface is, and whichever batch of the fuel it is, a sound probe isn't misread. One
// that reads too high still puts a true ceiling on the surface.
pub proof fn sound_probe_is_read_truly(sample: Sample, surface: ExactSurface) {
  require not sample.is_too_low(surface)

  spec status = sample.status()
  spec height = surface.height_um(sample.probe.x_mm, sample.probe.y_mm)
  claim if status is :dry(_) | :wet(_, _) { height <= status.span().high * surface.unit }
  claim if not sample.is_too_high(surface) {
    match status {
      :dry(_) => true
      :covered(low) => low * surface.unit <= height
      :wet(_, span) => span.low * surface.unit <= height and crosses(surface, sample.probe)
      :excluded(fault) => fault is :too_coarse and sample.is_too_coarse()
    }
  }

  (probe, fuel) = (sample.probe, sample.fuel)
  measured = capacitance(sample.circuit, sample.ticks, sample.reference)
  capacitance_is_bracketed(sample, scaled_ff(probe, surface, fuel.lowest), scale(probe, surface))
  gain_is_at_least(probe, measured.high, surface, fuel.lowest)
  if not sample.is_too_high(surface) {
    capacitance_is_bracketed(sample, scaled_ff(probe, surface, fuel.highest), scale(probe, surface))
    gain_is_at_most(probe, measured.low, surface, fuel.highest)
    only_coarse_is_called_coarse(sample)
  }
}

proof fn only_coarse_is_called_coarse(sample: Sample) {
  claim if sample.status() is :excluded(:too_coarse) { sample.is_too_coarse() }
}

proof fn capacitance_is_bracketed(sample: Sample, scaled: Int, unit: Int) {
  require scaled >= 0, unit > 0

  spec measured = capacitance(sample.circuit, sample.ticks, sample.reference)
  spec error = sample.error()
  spec reference_ff = sample.circuit.reference_ff
  claim if reference_ff * unit * (sample.ticks - error) <= scaled * (sample.reference + error) {
    measured.low * unit <= scaled
  }

  claim if reference_ff * unit * (sample.ticks + error) >= scaled * (sample.reference - error) {
    measured.high * unit >= scaled
  }

  (ticks, reference) = (sample.ticks, sample.reference)
  mul_monotonic(measured.low * (reference + error), reference_ff * max(ticks - error, 0), unit)
  mul_monotonic(reference_ff * (ticks + error), measured.high * (reference - error), unit)
}

// In these two, full is a thousand times the gain of a covered tube.
proof fn gain_is_at_most(probe: Probe, ff: Int, surface: ExactSurface, permittivity: Permittivity) {
  require ff * scale(probe, surface) <= scaled_ff(probe, surface, permittivity)

  spec gain = ff - probe.stray_ff - probe.dry_ff
  spec full = probe.dry_ff * (permittivity - 1000)
  spec depth = gain * probe.length_mm * 1_000_000 / full
  spec wet = wet_um(probe, surface)
  claim gain <= full / 1000
  claim if gain > 0 { wet > 0 and depth * surface.unit <= wet }

  cancel(gain * 1000, full, probe.length_mm * 1000 * surface.unit)
  if gain > 0 {
    mul_monotonic(depth * full, gain * probe.length_mm * 1_000_000, surface.unit)
  }
}

proof fn gain_is_at_least(
  probe: Probe,
  ff: Int,
  surface: ExactSurface,
  permittivity: Permittivity,
) {
  require ff * scale(probe, surface) >= scaled_ff(probe, surface, permittivity)

  spec gain = ff - probe.stray_ff - probe.dry_ff
  spec full = probe.dry_ff * (permittivity - 1000)
  spec depth = gain * probe.length_mm * 1_000_000 / full
  spec wet = wet_um(probe, surface)
  claim gain >= 0 and (depth + 1) * surface.unit >= wet
  claim if wet == probe.length_mm * 1000 * surface.unit { gain >= full / 1000 }

  prove gain * scale(probe, surface) >= full * wet
  cancel(0, gain, scale(probe, surface))
  if wet == probe.length_mm * 1000 * surface.unit { cancel(full, gain * 1000, wet) }
}

proof fn cancel(a: Int, b: Int, factor: Int) {
  require factor > 0, a * factor <= b * factor
  claim a <= b
}
