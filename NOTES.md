# Notes

## Rules that always hold
A tilt is *true* if the real surface's slopes are within it. Rules 1, 3, 4 and 5 hold with any tilt, true or not, and without one. All of them hold with damping too.

1. The gauge never shows less than empty or more than the tank holds, and its quantity is between its own bounds.
2. If the probes in use are sound and the table is within its tolerance, any quantity has the fuel that's really there between its bounds. Without a tilt, that's on any slope that the tank table covers. With a true tilt, it's however steep the strip.
3. A dry or fully covered probe only bounds the surface. It's never taken for a depth.
4. Every probe that's left out is named, and what it read doesn't move the quantity, except by deciding which others are left out when the probes are compared.
5. With fewer than three good probes there's no reading.
6. If every probe is sound, none is left out, on any slope that the tank table covers, without a tilt or with a true one.
7. With a true tilt, a sound probe is never called fouled, however many of the others hold water.
8. If every probe is sound, and the tilt is true and within the table, the bounds lie within those that the same timings give without a tilt.
9. A damped quantity is between the last one and the undamped one, ends included.
10. If the timings and the tilt stay the same, and each damped quantity is passed on to the next reading, the needle reaches the undamped quantity exactly, and stays there.
11. With a tilt, true or not, if some surface with whole slopes within it agrees with every probe in use, so does the fitted one.

## Other rules
- A dry or covered probe counts as a good one.
- A probe that might be dry or covered, within the timer's error and the fuel's range, counts as dry or covered.
- A probe whose count could mean either dry or covered is left out, as too coarsely timed.
- If every good probe is dry, the quantity is the lower bound. If none is wet and some are covered, it's halfway between the bounds, so a full tank reads a little under its capacity.
- Printed figures are in tenths of a liter. One that would round past the capacity is printed as the capacity, to the milliliter, as in `144.060 L`.
- Water only raises a reading, so a probe that's in range is dropped only for reading too high. Without a tilt, there's no reading if no one probe explains a disagreement.
- The gauge trusts its fuel type, its table's tolerance, and the tilt, or without one its table's slopes. The wrong fuel, a wrong tilt or a steeper strip with no tilt can give a wrong quantity, no reading, or a sound probe called fouled.
- If the reference can't be timed, there's no reading, and every probe is named as having no reference.
- Nothing is remembered between readings, not even a tilt or the needle's last quantity. A probe is used again as soon as its fault clears.
- A gauge's probes have to have different names.

With a tilt:
- Its pitch and roll are any whole numbers, and each may be off by its margin either way, ends included. The margin is from 0 to 1000.
- If any part of it is outside the table's slopes, there's no reading. A probe whose own count condemns it is still named, but none is judged against the others. A missing reference comes before this reason, and too few probes after it.
- Only surfaces within it count, for the bounds and for the fit.
- If the probes rule out the slopes that the fit would take, it takes the nearest whole ones that they allow. If there are none, it takes those that come closest to agreeing.
- A slope, in any direction, is open if the timer's error could move it by more than 8 mm in a meter. The depths set any other.
- An open slope is as near to the given one as the probes allow. If the timer's error could move it by less than the margin, it goes no further than that from the depths' own.
- Of the probes that their own counts don't condemn, each is "fouled by water" if no surface within the tilt reaches its least height without passing above another's greatest. It's judged against all the others together, so that may be a different probe at different slopes. Their order doesn't matter.
- If the rest still disagree, each that could alone be the cause is dropped as "may be fouled by water", even if there's just one. If they disagree after that, there's no reading, and the reason names the tilt, even if water is the cause.

With damping:
- The caller gives the last quantity, in whole milliliters, and a damping from 1 to 100. Like any quantity, the last one is from 0 to 1,000,000 L. It may be more than this tank holds.
- The quantity moves from the last one toward the undamped one, by the gap divided by the damping, rounded up to a whole milliliter, rising or falling. If that leaves it outside the bounds, it's the nearest bound (rule 1). So it never lags outside them, even though one bad reading can then move it at once.
- Only the quantity is damped, and it's the one that's printed. The bounds, the fitted surface, the named probes and any reason for no reading are those of the undamped reading.
- The gauge trusts the last quantity. If a fouled probe raised that before it was left out, the error fades like any other gap.
