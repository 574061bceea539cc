# fuelgauge
A fuel gauge driver for a tank with 3 to 16 capacitive probes, and a simulated tank to run it on. It times each probe against a reference capacitor, fits a flat surface through the depths, and looks up the volume in a tank table. You get a quantity with lower and upper bounds, and the name of any probe that was left out, such as one that water has fouled.

Add it to a Stet program with `stet add PATH/TO/THIS/FOLDER safari/fuelgauge`.

```stet
import safari/fuelgauge { ChargeTimer, Circuit, Gauge, Milliliters, Probe, Tilt, avgas }
import safari/fuelgauge/simulator { BoxTank, Rig, slope_of }

fn main() {
  tank = BoxTank { length_mm: 1200, width_mm: 600, height_mm: 200 }
  circuit = Circuit { reference_ff: 200_000, jitter_ticks: 4 }
  places = [("aft", -500, 0), ("left", -50, -240), ("right", 80, 240), ("front", 500, 40)]
  probes = places.map(((name, x_mm, y_mm)) => {
    Probe { name, x_mm, y_mm, bottom_mm: 5, length_mm: 190, dry_ff: 100_000 }
  })

  // The table covers slopes of up to 160 mm in a meter.
  gauge = Gauge(tank.survey(160), probes, circuit, avgas)

  // There are 60 liters on a slope of 5 degrees, and 4 mm of water in the first probe.
  var rig = Rig(probes, circuit, avgas, tank.settle(60_000, slope_of(-5.0)))
  rig.conditions[0] = :water(4.0)

  reading = with ChargeTimer = edit rig { gauge.read() }
  match reading.outcome {
    :quantity(fuel) => Console.print("{fuel.best_ml} ml, from {fuel.low_ml} to {fuel.high_ml}")
    :no_reading(reason) => Console.print(reason.description)
  }

  for probe in reading.excluded { Console.print("{probe.name}: {probe.fault.description}") }

  // If you know how the aircraft sits, say so. 5 degrees is 87 mm in a meter, give or take 9.
  tilt = Tilt { pitch: -87, roll: 0, margin: 9 }
  Console.print("{with ChargeTimer = edit rig { gauge.read(tilt) }}")
}
```
```text
59906 ml, from 55579 to 64528
aft: fouled by water
59.9 L (55.6 to 64.6); aft: fouled by water
```

There's a longer demo: `stet build demo/main.stet -o tmp/demo && tmp/demo`.

## Fitting it to your aircraft
| Part | What to give it |
|-|-|
| `ChargeTimer` | A provider whose `time(channel)` counts the ticks of one charge. `Rig` is the simulated one. |
| `Probe` | Where the tube stands, in millimeters, and its dry and lead capacitances, in femtofarads. |
| `Circuit` | The reference capacitor, and how many ticks a count may be off by. |
| `Fuel` | `avgas`, `jet_a1`, `mogas` or your own range of permittivity. The built-in ranges are typical ones, and not those of your aircraft's manual. Assign to `gauge.fuel` to change it. |
| `TankTable` | Volumes by level, pitch and roll. `TankTable.new` takes measured ones, `TankTable.survey` takes a function for any shape, and `BoxTank.survey` does a box. |

Pitch and roll are how far the fuel surface rises along the tank's x and y, in millimeters per meter. The probes measure them, so a tilt is optional. The bounds allow for the timer's error, the fuel's range, the table's tolerance and any slope that the probes leave open. It takes three good probes, and a dry or covered one counts as good.

**The bounds are only as good as the table's tolerance,** which has to cover its interpolation and up to 2 ml of rounding. `TankTable.new` believes the one that you give. A survey estimates it from samples, so it can miss a feature that lies between them. It's tested on boxes, tapered tanks, tanks with a sump and tanks of two bays. For another shape, check the table against your own volumes.

**Put the origin in the middle of the tank's floor, and not at the aircraft's datum.** The probes and the table have to share it, so subtract the tank's own position from your drawings' figures. A table's levels are heights at the origin. If that's far away, one step of slope moves the surface a long way up or down the tank, and the table can't interpolate across it. This is the demo's gauge with 10 L at a pitch of -60, no tilt, and the table's levels 20 mm apart:

| The origin, along x | The table's `tolerance_ml` | The gauge shows |
|-|-|-|
| In the middle of the tank | 1,871 | 10.6 L (7.2 to 14.0) |
| At one end, 0.6 m from there | 4,368 | 11.5 L (4.9 to 18.5) |
| 3 m from the middle | 31,348 | 24.8 L (0.0 to 71.2) |

Nothing refuses a far origin, and a tilt doesn't mend it. To tell, compare a surveyed table's `tolerance_ml` with its `capacity_ml`. Here a good one is about 1% of it, and the last is 22%. `TankTable.new` only has the tolerance that you gave it, so for a measured table, compare `volume_ml` with real volumes halfway between its slopes.

**Make the table cover the steepest slope that you'll use.** Without a tilt, the gauge trusts the table's slopes, so a steeper one can pass for water. With the demo's table for 9 degrees, 30.7 L at about 14 degrees on both axes reads 8.6 L (5.1 to 12.1), and a sound probe is called fouled.

With fewer than three wet probes, the slopes are partly a guess. Without a tilt, the gauge takes the middle of what the probes allow, and the quantity can jump within its bounds. On nearly level ground, the demo's gauge shows 136.2 L for 138 L, and then 142.7 L for 136 L.

A reading usually takes a few microseconds with six probes, and under 100 µs with sixteen (bench/main.stet). One whose fit runs into a probe's limit can take over ten times as long. A tilt can about double the usual time with six probes or more.

## Reading with a tilt
`gauge.read(Tilt { pitch, roll, margin })` takes the surface's slopes, with the table's signs, and a margin from 0 to 1000 by which each may be off either way. A margin of 9 is about half a degree, and it has to cover your rounding too. A tilt is *true* if the real slopes are within it. It serves one reading.

Only surfaces within the tilt count. If any part of the tilt is outside the table's slopes, there's no reading, for the reason `:too_steep`. If no surface within it fits the probes, the reason is `:tilt_disagrees`, where without a tilt it would be `:probes_disagree`. These are the demo's probes, with a true tilt and a margin of 9:

| Real fuel | Without a tilt | With one |
|-|-|-|
| 10 L on a sloping strip | 10.8 L (3.5 to 18.9) | 10.3 L (7.0 to 13.8) |
| None, and 0.8 mm of water in a probe | 11.4 L (3.8 to 16.4) | 0.0 L (0.0 to 4.3), and names it |
| 30.7 L on a strip steeper than the table | 8.6 L (5.1 to 12.1), and names a sound probe | No reading |

The depths set a slope if the timer's error could move it by no more than 8 mm in a meter. Otherwise it's *open*, as it is across a line of probes that runs in any direction, even if they're 20 mm off it. An open slope is as near to the given one as the probes allow. That steadies a still tank, but any error in the tilt then shows in the quantity. If the depths put it further from the given one than the timer's error explains, and that error is less than the margin, it stays within that error of theirs.

The fitted surface agrees with every probe in use, if any with whole slopes within the tilt does. It's then within each wet probe's span, no higher than a dry one allows, and no lower than a covered one does. If none does, there's still a quantity, and the surface misses a probe by no more than a millimeter for each meter from the origin to the farthest probe, along x and y together. That's 0.72 mm for the demo's probes.

**The gauge trusts the tilt.** A wrong one can get sound probes called fouled, give no reading, or give bounds that miss the fuel, even with nothing named. With 60 L on the level and a pitch of 100, three of the four probes above are called fouled. With 10 L at a pitch of -60, given as -150 with a roll of 16, the demo's gauge shows 6.8 L (3.9 to 9.7) and names a sound probe. If you're unsure of the attitude, as in a turn or while braking, widen the margin or give no tilt.

## Damping the needle
`reading.damped(last_ml, damping)` gives the same reading as a damped needle would show it, with a tilt or without. `last_ml` is what the needle last showed, and the damping is from 1 to 100. The quantity moves from there toward the undamped one, by the gap divided by the damping, rounded up to a whole milliliter. So a damping of 1 changes nothing. The bounds, the fitted surface and the named probes aren't damped, and no reading stays no reading.

The gauge remembers nothing, so pass each quantity on to the next reading. This goes at the end of `main` above:

```stet
// There's nothing to damp from until the first quantity. If there's no reading, the last is kept.
var needle_ml: Milliliters? = none
for volume_ml in [60_000, 58_000, 58_000, 58_000, 100_000] {
  rig.surface = tank.settle(volume_ml, slope_of(-5.0))
  var shown = with ChargeTimer = edit rig { gauge.read(tilt) }
  if needle_ml is some(last_ml) { shown = shown.damped(last_ml, 4) }
  if shown.outcome is :quantity(fuel) { needle_ml = fuel.best_ml }
  Console.print("{shown}")
}
```
```text
59.9 L (55.6 to 64.6); aft: fouled by water
59.5 L (53.7 to 62.5); aft: fouled by water
59.1 L (53.7 to 62.5); aft: fouled by water
58.9 L (53.7 to 62.6); aft: fouled by water
94.0 L (93.9 to 106.2); aft: fouled by water
```

**The needle never lags outside the bounds.** If a step would end outside them, as after the refueling in the last line, it goes straight to the nearest one, whatever the damping.

With 134.5 L standing still on the level, and no tilt, the demo's gauge jumps by over 7 L between readings. With a damping of 10, it moves by no more than 0.9 L at a time, in 200 readings. The damping is per reading, so the more often you read, the sooner the needle settles.

## Water
A millimeter of water reads like 80 mm of fuel. Enough of it puts a probe past full, and it's dropped whatever the others read. For the 190 mm probes above, in avgas, 2.5 mm is enough, in any number of them.

Without a tilt, a smaller trace is found only if no flat surface fits that probe and the others, and the search takes it that **just one probe has a trace**. Six probes, with no three in a line, can usually single it out. If several could be the cause, all of them are dropped as suspects.

**While a fouled probe is in use, the bounds promise nothing, and the reading doesn't show it.** They don't allow for water, with a tilt or without. A trace that leaves the probes consistent can't be told from fuel. That's worst in a nearly empty tank, where the other probes are dry. With traces in two probes and no tilt, the gauge may also name only one of them, blame a sound probe, or give no reading. These cases, from tests/water.tests, are on the 144 L tank, without a tilt. They're examples, and not limits.

| Probes | Water | Real fuel | The gauge shows |
|-|-|-|-|
| The demo's six | 1.35 mm in one | 4 L | 22.1 L (19.8 to 24.1) |
| The four above | 1 mm in one | None | 20.4 L (17.3 to 22.4) |
| The demo's six | 1.5 mm in two | 11.4 L | 36.1 L (33.1 to 38.0), and names only one |
| The demo's six | 0.3 mm in two | 34 L | 37.6 L (35.2 to 40.3), and names a sound probe |

### With a tilt
The gauge can then find traces in several probes at once. A probe is "fouled by water" if no surface within the tilt reaches its least height without passing above another's greatest. If the rest still disagree, each that could alone be the cause is dropped as "may be fouled by water". That one can be sound, even if it's the only one.

Some water still passes for fuel. bench/water.stet measures it on the 144 L tank, with a true tilt and a margin of 9. It tries slopes of up to 140 in steps of 20, in the middle of the tilt and at its ends, with water in steps of 0.05 mm. Each figure is the worst that it finds, and not a limit.

| Water is in | Real fuel | Most water that passes | The quantity is too high by | The lower bound is too high by |
|-|-|-|-|-|
| One of the demo's six | None | 0.90 mm | 11.0 L | 8.9 L |
| | 10 L | 0.15 mm | 3.6 L | 1.2 L |
| | 60 L | 0.20 mm | 2.8 L | 1.0 L |
| | 120 L | 0.30 mm | 5.1 L | 3.1 L |
| One of the four above | None | 1.00 mm | 20.0 L | 17.9 L |
| | 10 L | 0.40 mm | 9.5 L | 7.2 L |
| | 60 L | 0.15 mm | 3.0 L | 1.1 L |
| | 120 L | 0.35 mm | 8.5 L | 6.3 L |
| All six alike | None | 2.35 mm | 142.8 L | 141.6 L |
| | 60 L | 1.80 mm | 82.5 L | 79.2 L |

A tilt can't help where the water looks like real fuel at that tilt. On a steep strip, a trace in an empty tank's lowest probe looks like a puddle: 0.8 mm in "aft" at a pitch of -140 reads 14.9 L. And the probes are only judged against each other, so 1 mm in each of the six makes an empty tank on the level read 64.1 L.

## What's proved
The main claims are on `Gauge.read` and `Reading.damped` in fuelgauge.stet, and in gauge_rules.stet.

For any timings at all, with any tilt or none:
- If your `ChargeTimer` returns, a reading ends, and doesn't panic.
- The quantity is between its bounds, and the bounds are between empty and the tank's capacity. That still holds once they're rounded for printing, which never narrows the bounds.
- Each probe is first judged by its own count and the reference's. Comparing the probes can then only drop a wet or covered one, as fouled or as a suspect. It drops none if some flat surface fits them all, within the tilt or else the table's slopes.
- `reading.excluded` names every probe that's left out, with its fault, and no other. No two probes have the same name.
- What an excluded probe read doesn't move the bounds or the undamped quantity, except by deciding which others are left out.
- There's a quantity only if at least three probes are left, and three are never called too few.
- If the reference could be timed, a tilt is called too steep exactly when part of it is outside the table. The probes then aren't compared.
- If the reason for no reading is that no flat surface fits the probes, none does fit those in use. It names the tilt if there is one, and otherwise the table's slopes. Its wording is only tested.
- A quantity comes with a fitted surface exactly when some probe in use is wet, and that surface is within any tilt. The undamped quantity is then the table's volume under it, or the nearest bound.
- Dry and covered probes narrow the levels and slopes that the fit may take. If the wet probes' own fit then agrees with them, it's used unchanged.
- With a tilt, if some surface with whole slopes within it agrees with every probe in use, so does the fitted one. Which of those it takes is only tested.

For any reading, last quantity and damping:
- Damping ends, doesn't panic, and changes nothing but the quantity. So what's proved of the bounds and the named probes holds for a damped reading too.
- The quantity takes exactly the step given above, or goes to the nearest bound if that step would end outside them. A damping of 1 changes nothing.
- It's between the last quantity and the undamped one, and between its bounds.
- If the reading stays the same and each quantity is passed on, the needle gains at least a milliliter each time, until it shows the undamped quantity exactly. It then stays there.

The rest is about the real fuel. It takes it that the surface is flat, that the reference could be timed, and that the tilt is true or, without one, that the table covers the real slopes.

A probe is *sound* if its count is what an ideal tube would give, within the fuel's range and the circuit's error, and is fine enough to tell dry from covered. The ideal tube has exactly the position and capacitances that you gave. So water, the wrong fuel or a `dry_ff` that's 0.1% off can each make a probe unsound, and the gauge can't always tell.
- **If the probes in use are sound, and the table is within its tolerance, the real volume is between the bounds.** The only other answers are that too few probes are left, or that the tilt is too steep.
- A sound probe is taken for a depth only if the surface really crosses it.
- If every probe is sound, none is left out, and there's a quantity unless the tilt is too steep.
- If just one probe has a trace of water, a sound probe is never called fouled. It can be dropped as a suspect, but only along with the fouled one.
- With a true tilt, a sound probe is never called fouled, however many others hold water. It can be dropped as a suspect.

The last two don't cover a probe that reads too low, unless its own count gets it dropped, as with a broken lead. One that stays in use can get sound probes called fouled.

## What's only tested
- A surveyed table is within its tolerance, for the shapes above.
- Within its limits, `BoxTank.settle` gives a surface that holds what was asked for, to within a milliliter.
- The proofs' ideal tube agrees with the simulator's, where water only raises a count. Neither has been compared with a real probe.
- The bounds aren't needlessly wide, and the fit and the quantity are accurate. The proofs would allow bounds from empty to full, and any quantity between them.
- With sound probes and a true tilt within the table, the bounds lie within those that the same timings give without one.
- An open slope is as near to the tilt as the probes allow, and the depths set any other.
- Without a tilt, the fitted surface is within every dry or covered probe's limit, if whole slopes allow that.
- If no whole slopes suit, with a tilt or without, it misses a limit by no more than a millimeter for each meter from the origin to the farthest probe, along x and y together.
- Faults are found: enough water, a short or a broken lead drops a probe. The allowed surfaces, the suspects and the probes that a tilt shows to be fouled are exactly those that a slow, exact method finds. With a tilt, the probes' order doesn't change which are named.
- Damping steadies the needle of the still tank above.
- A printed reading has the right digits, and names the excluded probes.

## What's checked at run time
A size, a margin, a last quantity or a damping outside its type's range, or a slope outside the table that you pass to `volume_ml`, panics where your code gives it. The simulator isn't proved, and keeps its range checks. `BoxTank.settle` panics if it's given more fuel than the tank holds, or a pitch or a roll of more than 1,000,000,000 mm in a meter either way. So 89.9999 degrees is allowed, and 90 isn't. A `Rig` panics if its gauge has more probes than it does.
