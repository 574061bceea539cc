# Notes

## Rules that always hold
README.md says what a *sound* probe, a *suspect* and a *true* tilt are. A rule that doesn't mention a tilt holds with any tilt, true or not, and without one.

1. The gauge never shows less than empty or more than the tank holds, and its quantity is between its own bounds, damped or not.
2. If the probes in use are sound and the table is within its tolerance, any quantity has the fuel that's really there between its bounds. Without a tilt, that's on any slope that the tank table covers. With a true tilt, it's however steep the strip.
3. A dry or fully covered probe only bounds the surface. It's never taken for a depth.
4. Every probe that's left out is named, and what it read doesn't move the quantity, except by deciding which others are left out when the probes are compared.
5. With fewer than three good probes there's no reading.
6. If every probe is sound, none is left out, on any slope that the tank table covers, without a tilt or with a true one.
7. With a true tilt, a sound probe is never called fouled, however many of the others hold water.
8. If every probe is sound, and the tilt is true and within the table, the bounds lie within those that the same timings give without a tilt.
9. A damped quantity is between the last one and the undamped one, ends included. If the reading stays the same and each quantity is passed on, the needle reaches the undamped one exactly, and stays there.
10. With a tilt, true or not, if some surface with whole slopes within it agrees with every probe in use, so does the fitted one.

## Other rules
- A probe that might be dry or covered, within the timer's error and the fuel's range, counts as dry or covered. If it might be either, it's left out as too coarsely timed.
- If every good probe is dry, the quantity is the lower bound. If none is wet and some are covered, it's halfway between the bounds.
- Printed figures are in tenths of a liter. One that would round past the capacity is printed as the capacity, to the milliliter, as in `144.060 L`.
- A missing reference is the first reason for no reading, then a tilt that's too steep, then too few probes. With no reference, every probe is named as having none. With a steep tilt, a probe whose own count condemns it is still named.
- If the probes still disagree once the suspects are out, or there's no suspect, there's no reading. With a tilt, the reason names the tilt even if water is the cause.
- A needle's last quantity is from 0 to 1,000,000 L, and may be more than this tank holds.
- Without a tilt, a slope that the depths say nothing of is the middle of what the probes allow.

With a tilt:
- Its pitch and roll are any whole numbers, and the ends of its margin are within it.
- Before any suspect is looked for, a probe is "fouled by water" if no surface within the tilt reaches its least height without passing above another's greatest. It's judged against all the others that their own counts don't condemn, so that may be a different probe at different slopes.
- A slope, in any direction, is open if the timer's error could move it by more than 8 mm in a meter. If that error is less than the margin, an open slope follows the tilt only as far from the depths' own as the error allows.
- If the probes rule out the slopes that the fit would take, it takes the nearest whole ones that they allow. If there are none, it takes those that come closest to agreeing.
