// Proves that `sense` agrees with the physics of a probe.

part of probe

// Wherever the surface is, and whichever batch of the fuel it is, a sound probe isn't misread.
pub proof fn sound_probe_is_read_truly(
  probe: Probe,
  fuel: Fuel,
  circuit: Circuit,
  ticks: u32,
  reference: u32,
  height: Int,
  permittivity: Int,
) {
  require reference > circuit.jitter_ticks + 1, fuel.lowest <= permittivity <= fuel.highest
  require is_timing_of(
    circuit,
    ticks,
    reference,
    scaled_ff(probe, height, permittivity),
    scale(probe),
  )
  claim is_true_of(sense(probe, fuel, circuit, ticks, reference), probe, height)

  capacitance_is_bracketed(
    circuit,
    ticks,
    reference,
    scaled_ff(probe, height, permittivity),
    scale(probe),
  )
  classify_is_true(probe, fuel, capacitance(circuit, ticks, reference), height, permittivity)
}

// The physics that the claims go by. Capacitances are multiplied by scale, to keep them whole.
spec fn scale(probe: Probe) -> Int { probe.length_mm * 1_000_000 }

// A tube's wet part, its dry part and its lead are capacitors in parallel.
spec fn scaled_ff(probe: Probe, height: Int, permittivity: Int) -> Int {
  wet_um = min(max(height - probe.bottom_mm * 1000, 0), probe.length_mm * 1000)
  dry_um = probe.length_mm * 1000 - wet_um
  probe.dry_ff * (wet_um * permittivity + dry_um * 1000) + probe.stray_ff * scale(probe)
}

// Whether two counts, give or take their errors, are in the ratio of scaled / unit to the
// reference.
spec fn is_timing_of(circuit: Circuit, ticks: Int, reference: Int, scaled: Int, unit: Int) -> Bool {
  error = circuit.jitter_ticks + 1
  circuit.reference_ff * unit * (ticks - error) <= scaled * (reference + error)
    and scaled * (reference - error) <= circuit.reference_ff * unit * (ticks + error)
}

// Whether a status is fair to a sound probe where the surface is at this height.
spec fn is_true_of(status: Status, probe: Probe, height: Int) -> Bool {
  match status {
    :dry(high) => height <= high
    :covered(low) => low <= height
    :wet(_, span) => span.low <= height <= span.high
      and probe.bottom_mm * 1000 < height < (probe.bottom_mm + probe.length_mm) * 1000
    :excluded(fault) => fault is :too_coarse
  }
}

proof fn capacitance_is_bracketed(
  circuit: Circuit,
  ticks: u32,
  reference: u32,
  scaled: Int,
  unit: Int,
) {
  require reference > circuit.jitter_ticks + 1, scaled >= 0, unit > 0
  require is_timing_of(circuit, ticks, reference, scaled, unit)

  spec measured = capacitance(circuit, ticks, reference)
  claim measured.low * unit <= scaled <= measured.high * unit

  error = circuit.jitter_ticks + 1
  mul_monotonic(
    measured.low * (reference + error),
    circuit.reference_ff * max(ticks - error, 0),
    unit,
  )
  mul_monotonic(circuit.reference_ff * (ticks + error), measured.high * (reference - error), unit)
}

proof fn classify_is_true(
  probe: Probe,
  fuel: Fuel,
  measured: Capacitance,
  height: Int,
  permittivity: Int,
) {
  require fuel.lowest <= permittivity <= fuel.highest
  require measured.low * scale(probe) <= scaled_ff(probe, height, permittivity)
  require measured.high * scale(probe) >= scaled_ff(probe, height, permittivity)
  claim is_true_of(classify(probe, fuel, measured), probe, height)

  wet_um = min(max(height - probe.bottom_mm * 1000, 0), probe.length_mm * 1000)
  cancel(measured.low, measured.high, scale(probe))
  gain_is_at_most(
    probe,
    measured.low - probe.stray_ff - probe.dry_ff,
    probe.dry_ff * (fuel.highest - 1000),
    wet_um,
  )
  gain_is_at_least(
    probe,
    measured.high - probe.stray_ff - probe.dry_ff,
    probe.dry_ff * (fuel.lowest - 1000),
    wet_um,
  )
}

// In these two, full is a thousand times the gain of a covered tube.
proof fn gain_is_at_most(probe: Probe, gain: Int, full: Int, wet_um: Int) {
  require full > 0, 0 <= wet_um <= probe.length_mm * 1000, gain * scale(probe) <= full * wet_um
  claim gain <= full / 1000
  claim if gain > 0 {
    wet_um > 0 and gain * probe.length_mm * 1_000_000 / full <= wet_um
  }
}

proof fn gain_is_at_least(probe: Probe, gain: Int, full: Int, wet_um: Int) {
  require full > 0, 0 <= wet_um <= probe.length_mm * 1000, gain * scale(probe) >= full * wet_um
  claim gain >= 0 and gain * probe.length_mm * 1_000_000 / full >= wet_um
  claim if wet_um == probe.length_mm * 1000 { gain >= full / 1000 }
}

proof fn cancel(a: Int, b: Int, factor: Int) {
  require factor > 0, a * factor <= b * factor
  claim a <= b
}
