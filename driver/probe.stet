// Turns one probe's charge time into what it says about the fuel surface.
//
// A probe and the reference capacitor charge through the same resistor to the same threshold, so
// their times are in the ratio of their capacitances, whatever the resistor and the clock are.

part probe_proofs

import ./geometry { ExactSurface, Height, Length, Level, Position, Span, max_height_um }

pub type Femtofarads = Int where 0 <= it <= 10_000_000

// Relative permittivity in thousandths, so air is 1000.
pub type Permittivity = Int where 1000 < it <= 10_000

// A type of fuel, as the range that its permittivity has over batches and temperatures.
pub data Fuel { lowest: Permittivity, highest: Permittivity } where lowest <= highest

pub fn Fuel.typical(self) -> Permittivity { (@lowest + @highest) / 2 }

// An upright tube. In air it has dry_ff, and its lead adds stray_ff, which fuel doesn't change.
pub data Probe {
  name: Text,
  x_mm: Position,
  y_mm: Position,
  bottom_mm: Position,
  length_mm: Length,
  dry_ff: Femtofarads,
  stray_ff: Femtofarads = 0,
} where dry_ff > 0

// The timing circuit. A count may be off by jitter_ticks, besides being rounded to a whole tick.
pub data Circuit { reference_ff: Femtofarads, jitter_ticks: u16 = 0 } where reference_ff > 0

// Why a probe is left out.
pub table Fault | description: Str {
  water         | "fouled by water"
  suspect       | "may be fouled by water"
  shorted       | "never charged"
  open_circuit  | "reads less than a dry tube"
  too_coarse    | "timed too coarsely to tell dry from covered"
  no_reference  | "has no reference timing to compare with"
}

// What a probe says about the height of the surface where it stands, in micrometers.
pub type Status =
  | dry(Height)        // The surface is no higher than this.
  | wet(Height, Span)  // It crosses the tube, probably at this height and surely within the span.
  | covered(Height)    // It's no lower than this.
  | excluded(Fault)

// The heights that the surface may have at a probe with this status.
pub fn Status.span(self) -> Span {
  match self {
    :dry(high) => Span { low: -max_height_um, high }
    :wet(_, span) => span
    :covered(low) => Span { low, high: max_height_um }
    :excluded(_) => Span.unknown()
  }
}

pub fn touches_fuel(status: Status) -> Bool { status is :wet(_, _) | :covered(_) }

// In a claim, this is the number of the fouled probe if there isn't one.
pub const no_probe = -1

// Whether every probe allows this surface, except that the one numbered `fouled` may read too high.
pub spec fn all_allow(
  probes: [Probe],
  statuses: [Status],
  surface: ExactSurface,
  fouled: Int,
) -> Bool {
  statuses.size == probes.size
    and every i in 0..probes.size { allows(statuses[i], probes[i], surface, i == fouled) }
}

// The same, if any number of them may read too high.
pub spec fn none_reads_low(probes: [Probe], statuses: [Status], surface: ExactSurface) -> Bool {
  statuses.size == probes.size
    and every i in 0..probes.size { allows(statuses[i], probes[i], surface, true) }
}

pub spec fn allows(
  status: Status,
  probe: Probe,
  surface: ExactSurface,
  may_read_high: Bool,
) -> Bool {
  (span, height) = (status.span(), surface.height_um(probe.x_mm, probe.y_mm))
  height <= span.high * surface.unit and (may_read_high or span.low * surface.unit <= height)
}

// Whether two lists differ only in why their probes were excluded.
pub spec fn differ_only_in_faults(a: [Status], b: [Status]) -> Bool {
  a.size == b.size and every i in 0..a.size {
    a[i] == b[i] or (a[i] is :excluded(_) and b[i] is :excluded(_))
  }
}

// A capacitance in femtofarads, as closely as it could be measured.
type Measured = Int where -(1 << 56) <= it <= 1 << 56
data Capacitance { low: Measured, high: Measured }

pub fn Circuit.error_ticks(self) -> Int { Int(@jitter_ticks) + 1 }

// ticks is none if the probe never reached the threshold.
pub fn sense(probe: Probe, fuel: Fuel, circuit: Circuit, ticks: u32?, reference: u32) -> Status {
  require reference > circuit.error_ticks()

  count = ticks else return :excluded(:shorted)
  classify(probe, fuel, capacitance(circuit, count, reference))
}

fn capacitance(circuit: Circuit, ticks: u32, reference: u32) -> Capacitance {
  require reference > circuit.error_ticks()
  claim result.low <= result.high

  error = circuit.error_ticks()
  Capacitance {
    low: circuit.reference_ff * max(ticks - error, 0) / (reference + error),
    high: (circuit.reference_ff * (ticks + error)).ceil_div(reference - error),
  }
}

fn classify(probe: Probe, fuel: Fuel, measured: Capacitance) -> Status {
  require measured.low <= measured.high
  claim never panics

  least_gain = measured.low - probe.stray_ff - probe.dry_ff
  most_gain = measured.high - probe.stray_ff - probe.dry_ff
  if most_gain < 0 { return :excluded(:open_circuit) }

  // Water's permittivity is about 80, so a few millimeters of it outweigh a tube full of fuel.
  if least_gain > probe.dry_ff * (fuel.highest - 1000) / 1000 { return :excluded(:water) }

  // A tube that only might be dry or covered isn't a depth either, since the surface could be any
  // distance past its end.
  may_be_dry = least_gain <= 0
  may_be_covered = most_gain >= probe.dry_ff * (fuel.lowest - 1000) / 1000
  if may_be_dry and may_be_covered { return :excluded(:too_coarse) }
  if may_be_dry { return :dry(height_at(probe, most_gain, fuel.lowest) + 1) }
  if may_be_covered { return :covered(height_at(probe, least_gain, fuel.highest)) }

  low = height_at(probe, least_gain, fuel.highest)
  high = height_at(probe, most_gain, fuel.lowest) + 1
  :wet(height_at(probe, (least_gain + most_gain) / 2, fuel.typical()), Span { low, high })
}

// How far the timer's error alone can put a wet probe's height off, either way. The rest of its
// span is for the fuel's range, so this takes that back out.
pub fn timer_error_um(probe: Probe, fuel: Fuel, span: Span) -> F64 {
  least = (span.low - probe.bottom_mm * 1000) * (fuel.highest - 1000)
  most = (span.high - probe.bottom_mm * 1000) * (fuel.lowest - 1000)
  F64(most - least) / F64(2 * (fuel.typical() - 1000))
}

// The height, rounded down, at which fuel adds gain_ff to a tube's capacitance.
fn height_at(probe: Probe, gain_ff: Int, permittivity: Permittivity) -> Level {
  require 0 <= gain_ff <= probe.dry_ff * (permittivity - 1000) / 1000

  depth_um = gain_ff * probe.length_mm * 1_000_000 / (probe.dry_ff * (permittivity - 1000))
  probe.bottom_mm * 1000 + depth_um
}
