// A simulated tank for the driver to measure. It works in floating point, from the physics, and
// shares none of the driver's arithmetic, so the tests use it as their reference.

pub module

import random
import ./fuelgauge {
  Axis, BadTable, Channel, ChargeTimer, Circuit, Fuel, Grid, Length, Milliliters, Probe, Surface,
  TankTable,
}

// A real fuel surface, with slopes in millimeters per meter.
pub data Plane { level_mm: F64, pitch: F64 = 0.0, roll: F64 = 0.0 }

pub fn Plane.height_mm(self, x_mm: F64, y_mm: F64) -> F64 {
  @level_mm + (@pitch * x_mm + @roll * y_mm) / 1000.0
}

fn plane_of(surface: Surface) -> Plane {
  Plane {
    level_mm: F64(surface.level_um) / 1000.0,
    pitch: F64(surface.pitch),
    roll: F64(surface.roll),
  }
}

// The slope of the surface in a tank that's tilted by this angle.
pub fn slope_of(degrees: F64) -> F64 { 1000.0 * degrees.to_radians().tan() }

// A rectangular tank, with its length along x and the origin in the middle of its floor.
pub data BoxTank { length_mm: Length, width_mm: Length, height_mm: Length }

pub fn BoxTank.capacity_ml(self) -> Milliliters { @length_mm * @width_mm * @height_mm / 1000 }

pub fn BoxTank.volume_ml(self, surface: Plane) -> F64 {
  above_roof = Plane { ..surface, level_mm: surface.level_mm - F64(@height_mm) }
  (@mean_depth_mm(surface) - @mean_depth_mm(above_roof)) * F64(@length_mm * @width_mm) / 1000.0
}

// The mean depth over the floor if the tank had no roof, from the floor's two triangles.
fn BoxTank.mean_depth_mm(self, surface: Plane) -> F64 {
  along = surface.pitch.abs() * F64(@length_mm) / 2000.0
  across = surface.roll.abs() * F64(@width_mm) / 2000.0
  low = surface.level_mm - along - across
  high = surface.level_mm + along + across
  first = mean_above_zero(low, surface.level_mm + along - across, high)
  second = mean_above_zero(low, surface.level_mm - along + across, high)
  (first + second) / 2.0
}

// The mean over a triangle of a plane's height, counting it as zero where it's negative. The
// arguments are its heights at the corners.
fn mean_above_zero(low: F64, middle: F64, high: F64) -> F64 {
  mean = (low + middle + high) / 3.0
  if high <= 0.0 { return 0.0 }
  if low >= 0.0 { return mean }
  if middle <= 0.0 { return high.powi(3) / (3.0 * (high - middle) * (high - low)) }
  mean - low.powi(3) / (3.0 * (middle - low) * (high - low))
}

// Much past this, rounding loses the tank's height beside the surface's rise, and the fuel with it.
const max_settling_slope = 1e9

// Where this much fuel settles at these slopes.
pub fn BoxTank.settle(self, volume_ml: Milliliters, pitch: F64 = 0.0, roll: F64 = 0.0) -> Plane {
  require volume_ml <= @capacity_ml()
  require pitch.abs() <= max_settling_slope, roll.abs() <= max_settling_slope

  reach = (pitch.abs() * F64(@length_mm) + roll.abs() * F64(@width_mm)) / 2000.0
  var low = -reach, high = F64(@height_mm) + reach
  for _ in 0..50 {
    middle = Plane { level_mm: (low + high) / 2.0, pitch, roll }
    if @volume_ml(middle) < F64(volume_ml) { low = middle.level_mm } else { high = middle.level_mm }
  }

  Plane { level_mm: high, pitch, roll }
}

pub type SlopeLimit = Int where 1 <= it <= 1000

// A table for slopes of up to max_slope either way, with nine pitches and five rolls.
pub fn BoxTank.survey(self, max_slope: SlopeLimit) -> TankTable fails BadTable {
  pitches = around_zero(max_slope, 4)
  rolls = around_zero(max_slope, 2)

  // At the steepest slopes, a corner's depth is up to this far from the depth at the origin.
  reach = (pitches.last() * @length_mm + rolls.last() * @width_mm).ceil_div(2)
  height = @height_mm * 1000

  // A level tank's volume bends sharply at the floor and the roof, so both should be in the grid.
  rough_step = (height + 2 * reach).ceil_div(24)
  step = if height < rough_step { rough_step } else { height.ceil_div(height.ceil_div(rough_step)) }
  below_floor = reach.ceil_div(step)
  count = below_floor + (height + reach).ceil_div(step) + 1
  grid = Grid { levels_um: Axis { first: -below_floor * step, step, count }, pitches, rolls }

  // The capacity is rounded down, so a volume that's rounded to the nearest could pass it.
  TankTable.survey(grid, @capacity_ml(), surface => {
    @volume_ml(plane_of(surface)).round().to_int_clamped(0, @capacity_ml())
  })
}

fn around_zero(max_slope: SlopeLimit, steps_each_way: Int) -> Axis {
  step = max_slope.ceil_div(steps_each_way)
  Axis { first: -step * steps_each_way, step, count: 2 * steps_each_way + 1 }
}

const water_permittivity = 80.0

// What can be wrong with a probe. Water is measured in millimeters, from the bottom of the tube.
pub type Condition = sound | water(F64) | broken_lead | shorted

// Probes in a tank, and the circuit that times them. Change the public fields between readings.
pub type Rig {
  pub surface: Plane,
  pub permittivity: F64,
  pub conditions: List<Condition>,

  // This stands for the resistor, the threshold and the clock. 1 MΩ and 100 MHz give about 100.
  pub ticks_per_pf: F64,
  probes: List<Probe>,
  circuit: Circuit,
  noise: random.Rng,
} where conditions.size == probes.size

// The probes start sound, in a typical batch of the fuel. The same seed repeats the same jitter.
pub fn Rig.new(
  probes: [Probe],
  circuit: Circuit,
  fuel: Fuel,
  surface: Plane,
  seed: Int = 0,
) -> Rig {
  Rig {
    surface,
    permittivity: F64(fuel.typical()) / 1000.0,
    conditions: List.filled(probes.size, Condition.sound),
    ticks_per_pf: 100.0,
    probes,
    circuit,
    noise: random.new(seed),
  }
}

pub Rig is ChargeTimer {
  fn time(edit self, channel: Channel) -> u32? {
    femtofarads = match channel {
      :reference => F64(@circuit.reference_ff)
      :probe(index) => try @capacitance_ff(index)
    }

    ticks = try (femtofarads * @ticks_per_pf / 1000.0).floor().to_int(0, 1 << 32)
    jitter = Int(@circuit.jitter_ticks)
    u32.of(max(ticks + @noise.below(2 * jitter + 1) - jitter, 0))
  }
}

// The water, the fuel and the air in a tube are capacitors in parallel. A short has no capacitance.
fn Rig.capacitance_ff(self, index: Size) -> F64? {
  tube = @probes.get(index) else panic("the gauge has more probes than the rig")
  length = F64(tube.length_mm)
  water = match @conditions[index] {
    :sound => 0.0
    :water(depth) => depth.clamp(0.0, length)
    :broken_lead => return F64(tube.stray_ff)
    :shorted => return none
  }

  depth = @surface.height_mm(F64(tube.x_mm), F64(tube.y_mm)) - F64(tube.bottom_mm)
  fuel = depth.clamp(water, length) - water
  air = length - water - fuel
  mean_permittivity = (water * water_permittivity + fuel * @permittivity + air) / length
  F64(tube.stray_ff) + F64(tube.dry_ff) * mean_permittivity
}
