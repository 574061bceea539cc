# fuelgauge
This package is the fuel gauge of a bush plane, for a safari charter's training simulator. It behaves like a real gauge on a sloping dirt strip, and it comes with a simulated tank to read.

The tank has 3 to 16 probes. Each is a tube whose capacitance rises as fuel covers it. The gauge times each probe against a reference capacitor, fits a flat surface through the depths, and looks up the volume in a tank table. You get a quantity with lower and upper bounds, and the name of any probe that was left out, such as one that water has fouled.

## Taking a reading
Add the package to a Stet program with `stet add PATH/TO/THIS/FOLDER safari/fuelgauge`. This program reads a 144 L tank that has four probes:

```stet
import safari/fuelgauge { ChargeTimer, Circuit, Gauge, Probe, avgas }
import safari/fuelgauge/simulator { BoxTank, Rig, slope_of }

fn main() {
  tank = BoxTank { length_mm: 1200, width_mm: 600, height_mm: 200 }
  circuit = Circuit { reference_ff: 200_000, jitter_ticks: 4 }
  places = [("aft", -500, 0), ("left", -50, -240), ("right", 80, 240), ("front", 500, 40)]
  probes = places.map(((name, x_mm, y_mm)) => {
    Probe { name, x_mm, y_mm, bottom_mm: 5, length_mm: 190, dry_ff: 100_000 }
  })

  // The table covers slopes of up to 160 mm in a meter, which is about 9 degrees.
  gauge = Gauge(tank.survey(160), probes, circuit, avgas)

  // There are 60 liters on a slope of 5 degrees, and 4 mm of water in the first probe.
  var rig = Rig(probes, circuit, avgas, tank.settle(60_000, slope_of(-5.0)))
  rig.conditions[0] = :water(4.0)

  reading = with ChargeTimer = edit rig { gauge.read() }
  match reading.outcome {
    :quantity(fuel) => Console.print("{fuel.best_ml} ml, from {fuel.low_ml} to {fuel.high_ml}")
    :no_reading(reason) => Console.print(reason.description)
  }

  for probe in reading.excluded { Console.print("{probe.name}: {probe.fault.description}") }
}
```
```text
59906 ml, from 55579 to 64528
aft: fouled by water
```

A reading takes three good probes. A dry or fully covered probe counts as good, though it only bounds the surface. The bounds allow for the timer's error, the fuel's range, the table's tolerance and any slope that the probes can't fix. The gauge remembers nothing between readings.

To see a day's flying, run `stet run demo/main.stet`. The demo has the same tank, with six probes.

### Giving the aircraft's tilt
Pitch and roll are how far the fuel's surface rises along the tank's x and y, in millimeters per meter. The probes measure them, so a tilt is optional. But if you know how the aircraft sits, a tilt narrows a low tank's bounds and helps to find water. This goes at the end of `main`:

```stet
// 5 degrees is 87 mm in a meter, and a margin of 9 is about half a degree.
tilt = fuelgauge.Tilt { pitch: -87, roll: 0, margin: 9 }
Console.print("{with ChargeTimer = edit rig { gauge.read(tilt) }}")
```
```text
59.9 L (55.6 to 64.6); aft: fouled by water
```

Each slope may be off by the margin either way. The margin is from 0 to 1000, and has to cover your rounding too. A tilt is *true* if the real slopes are within it.

Only surfaces within the tilt count. If any part of it is outside the table's slopes, there's no reading, for the reason `:too_steep`. If no surface within it fits the probes, the reason is `:tilt_disagrees`, where without a tilt it would be `:probes_disagree`.

### Damping the needle
`reading.damped(last_ml, damping)` gives the reading as a damped needle would show it. The quantity moves from `last_ml` toward the undamped one, by the gap divided by the damping, rounded up to a whole milliliter. If that would leave it outside the bounds, it goes to the nearest one. The damping is from 1 to 100. It applies to each reading, so the more often you read, the sooner the needle settles.

Pass each quantity on to the next reading. This goes after the lines above, though it works without a tilt too. Its last reading follows a refueling, so the needle goes straight to the lower bound:

```stet
// There's nothing to damp from until the first quantity. If there's no reading, the last is kept.
var needle_ml: fuelgauge.Milliliters? = none
for volume_ml in [60_000, 58_000, 58_000, 100_000] {
  rig.surface = tank.settle(volume_ml, slope_of(-5.0))
  var shown = with ChargeTimer = edit rig { gauge.read(tilt) }
  if needle_ml is some(last_ml) { shown = shown.damped(last_ml, 4) }
  if shown.outcome is :quantity(fuel) { needle_ml = fuel.best_ml }
  Console.print("{shown}")
}
```
```text
59.9 L (55.6 to 64.6); aft: fouled by water
59.5 L (53.7 to 62.5); aft: fouled by water
59.1 L (53.7 to 62.5); aft: fouled by water
94.0 L (94.0 to 106.3); aft: fouled by water
```

## Fitting it to your aircraft
| Part | What to give it |
|-|-|
| `ChargeTimer` | A provider whose `time(channel)` counts the ticks of one charge. `Rig` is the simulated one. |
| `Probe` | Where the tube stands, in millimeters, and its dry and lead capacitances, in femtofarads. |
| `Circuit` | The reference capacitor, and how many ticks a count may be off by. |
| `Fuel` | `avgas`, `jet_a1`, `mogas` or your own range of permittivity. Assign to `gauge.fuel` to change it. |
| `TankTable` | Volumes by level, pitch and roll. `TankTable.new` takes measured ones, `TankTable.survey` takes a function for any shape, and `BoxTank.survey` does a box. |

## Limits
Each of these could mislead a trainee. The figures are examples, and not the worst that can happen. They're for the 144 L tank with the demo's six probes, unless they say otherwise.

### The table
- **The bounds are only as good as the table's tolerance,** which has to cover its interpolation and up to 2 ml of rounding. `TankTable.new` believes the one that you give. A survey estimates it from samples, and can miss a feature between them, so check an unusual shape against your own volumes.
- **Put the origin in the middle of the tank's floor,** for both the probes and the table, and not at the aircraft's datum. With the origin 3 m away, 10 L reads 24.8 L (0.0 to 71.2). Nothing refuses that, and a tilt doesn't mend it. To tell, look at a surveyed table's `tolerance_ml`, which here is about 1% of the capacity for a good origin and 22% for that one. For a measured table, compare `volume_ml` with real volumes halfway between its slopes.
- **Make the table cover the steepest strip that you'll use.** Without a tilt, a steeper one can give no reading, or pass for water. At about 14 degrees on both axes, 30.7 L reads 8.6 L (5.1 to 12.1), and a sound probe is called fouled.

### The fuel and the probes
- **The gauge trusts the fuel's type.** The wrong one can give a wrong quantity with nothing named, or get sound probes called fouled. The built-in ranges are typical ones, and not those of your aircraft's manual. A full tank of fuel that's just past its range has every probe called fouled, and gives no reading.
- **A reference that counts wrongly moves every probe alike,** as does a fault in switching channels, and nothing is named. If it counts 1% low, an empty tank reads 5.4 L (3.3 to 7.6).
- **Nothing allows for a tube that's slightly off its `dry_ff`.** An error of 0.1% can put 3.8 L in an empty tank, or give no reading.
- **Nothing allows for slosh, or for a tube that's slightly off its height.** In a low tank, a fraction of a millimeter can get a sound probe called fouled, and a dip of 2 mm can give no reading.
- **A probe that reads too low stays in use,** unless its own count gets it dropped, as with a broken lead. The sound probes can then be called fouled in its place.
- **With fewer than three wet probes, the slopes are partly a guess,** and the quantity can jump within its bounds. A nearly full tank can show 136.2 L for 138 L, and then 142.7 L for 136 L. After three probes fail, 10 L can read 24 L without a tilt, and 32 L can read empty even with one.
- **A full tank reads a little low,** as 137.0 L (130.0 to 144.0), since covered probes only bound the surface.

### Water
A millimeter of water reads like 80 mm of fuel. Enough of it puts a probe past full, and that probe is dropped whatever the others read. For the example's tubes in avgas, 2.5 mm is enough. A smaller trace is found only if no flat surface fits that probe and the others.

- **While a fouled probe is in use, the bounds promise nothing, and the reading doesn't show it.** That's worst in a nearly empty tank. With the example's four probes, 1 mm in one makes an empty tank read 20.4 L (17.3 to 22.4). With only three probes left, a trace can make it read 45 L.
- **Without a tilt, the gauge takes it that just one probe has a trace.** Six probes, with no three in a line, can usually single it out. If several could be the cause, each is dropped as a *suspect*, which "may be fouled by water". With traces in two, the gauge may name only one, blame a sound probe, or give no reading.
- **With a tilt it can find several traces, but not water that looks like fuel at that tilt.** A trace in an empty tank's lowest probe passes for a puddle, and 1 mm in every probe makes an empty tank read 64.1 L. A suspect can also be sound, even if it's the only one. bench/water.stet measures how much water passes, with a tilt and without.

### The tilt and the needle
- **The gauge trusts the tilt.** A wrong one can get sound probes called fouled, give no reading, or give bounds that miss the fuel with nothing named. If you're unsure of the attitude, as in a turn or while braking, widen the margin or give no tilt.
- **A slope that the depths can't fix is taken from the tilt,** as far as the probes allow. Such a slope is called *open*, and the usual one is across probes that stand nearly in a line. That steadies a still tank, but the tilt's error then shows in the quantity: with a roll that's 8 off, three probes along a wall read about 9 L for 10 L. If they're just far enough out of line to fix the roll, jitter still moves the quantity by up to 0.6 L.
- **The fitted surface has whole slopes, so it can miss a probe's limit.** The miss is at most a millimeter for each meter from the origin to the farthest probe, along x and y together. Without a tilt, only the dry and covered probes limit it.
- **One bad reading can move a damped needle at once,** since the needle never lags outside the bounds. The gauge trusts `last_ml`, so the error then fades as slowly as any other gap.

### Time and panics
- A reading usually takes a few microseconds with six probes, and under 100 µs with sixteen, as bench/main.stet shows. A tilt can about double that, and a fit that runs into a probe's limit can take over ten times as long.
- A number outside its type's range, or a slope outside the table that you pass to `volume_ml`, panics where your code gives it.
- `BoxTank.settle` panics if it's given more fuel than the tank holds, or a slope of more than 1,000,000,000 either way, such as that of 90 degrees. A `Rig` panics if its gauge has more probes than it does.

## What's proved
The main claims are on `Gauge.read` and `Reading.damped` in fuelgauge.stet, and in gauge_rules.stet.

These hold for any timings at all, with any tilt or none:
- If your `ChargeTimer` returns, a reading ends, and doesn't panic.
- The quantity is between its bounds, and the bounds are between empty and the tank's capacity. That still holds once they're rounded for printing, which never narrows the bounds.
- Each probe is first judged by its own count and the reference's. Comparing the probes can then only drop a wet or covered one, as fouled or as a suspect. It drops none if some flat surface fits them all, within the tilt or else the table's slopes.
- `reading.excluded` names every probe that's left out, with its fault, and no other. No two probes have the same name.
- What an excluded probe read doesn't move the bounds or the undamped quantity, except by deciding which others are left out.
- There's a quantity only if at least three probes are left, and any reason that's given for no reading is true.
- If the reference could be timed, a tilt is called too steep exactly when part of it is outside the table. The probes then aren't compared.
- A quantity comes with a fitted surface exactly when some probe in use is wet, and that surface is within any tilt. The undamped quantity is then the table's volume under it, or the nearest bound.
- Dry and covered probes narrow the levels and slopes that the fit may take. If the wet probes' own fit then agrees with them, it's used unchanged.
- With a tilt, if some surface with whole slopes within it agrees with every probe in use, so does the fitted one.

These hold for any reading, last quantity and damping:
- Damping ends, doesn't panic, and changes nothing but the quantity.
- The quantity moves exactly as described above, and is between the last one and the undamped one. A damping of 1 changes nothing.
- If the reading stays the same and each quantity is passed on, the needle gains at least a milliliter each time, until it shows the undamped quantity exactly. It then stays there.

The rest is about the real fuel. It takes it that the surface is flat, that the reference could be timed, and that the tilt is true or, without one, that the table covers the real slopes. A probe is *sound* if its count is fine enough to tell dry from covered, and is what an ideal tube with exactly the position and capacitances that you gave would count, within the fuel's range and the circuit's error. The gauge can't always tell whether a probe is sound.
- **If the probes in use are sound, and the table is within its tolerance, the real volume is between the bounds.** The only other answers are that too few probes are left, or that the tilt is too steep.
- A sound probe is taken for a depth only if the surface really crosses it.
- If every probe is sound, none is left out, and there's a quantity unless the tilt is too steep.
- If one probe reads too high, as with a trace of water, and each other is sound or is dropped by its own count, a sound probe is never called fouled. It can be dropped as a suspect, but only along with the fouled one.
- With a tilt, a sound probe is never called fouled, however many others hold water, so long as any that reads too low is dropped by its own count. The sound one can be dropped as a suspect.

## What's only tested
- A surveyed table is within its tolerance, for boxes, tapered tanks, tanks with a sump and tanks of two bays.
- The simulator isn't proved. `BoxTank.settle` gives a surface that holds what was asked for, to within a milliliter.
- The proofs' ideal tube agrees with the simulator's, where water only raises a count. Neither has been compared with a real probe.
- The bounds aren't needlessly wide, and the fit and the quantity are accurate. The proofs would allow bounds from empty to full, and any quantity between them.
- With sound probes and a true tilt within the table, the bounds lie within those that the same timings give without one.
- An open slope follows the tilt, and the depths set any other.
- Without a tilt, the fitted surface is within every dry or covered probe's limit, if whole slopes allow that. With a tilt or without, any miss is within the figure given above.
- Enough water, a short or a broken lead drops a probe. The allowed surfaces, the suspects and the probes that a tilt shows to be fouled are exactly those that a slow, exact method finds. With a tilt, the probes' order doesn't change which are named.
- Damping steadies the needle of a still tank.
- A printed reading has the right digits and words, and names the excluded probes.
