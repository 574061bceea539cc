// A fuel gauge driver for a tank with several capacitive probes.

pub module

import ./driver/geometry
import ./driver/probe
import ./driver/tank_table

pub type Height = geometry.Height
pub type Length = geometry.Length
pub type Level = geometry.Level
pub type Position = geometry.Position
pub type Slope = geometry.Slope
pub type Span = geometry.Span
pub type Surface = geometry.Surface
pub type Circuit = probe.Circuit
pub type Fault = probe.Fault
pub type Femtofarads = probe.Femtofarads
pub type Fuel = probe.Fuel
pub type Permittivity = probe.Permittivity
pub type Probe = probe.Probe
pub type Status = probe.Status
pub type Axis = tank_table.Axis
pub type AxisCount = tank_table.AxisCount
pub type AxisStep = tank_table.AxisStep
pub type BadTable = tank_table.BadTable
pub type Grid = tank_table.Grid
pub type Milliliters = tank_table.Milliliters
pub type TankTable = tank_table.TankTable

// Typical permittivities from about 0 to 45 °C.
pub const avgas: Fuel = Fuel { lowest: 1900, highest: 1980 }
pub const jet_a1: Fuel = Fuel { lowest: 2080, highest: 2160 }

// Car gasoline with no ethanol in it.
pub const mogas: Fuel = Fuel { lowest: 1980, highest: 2100 }
