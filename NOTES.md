# Notes

## Open questions
- **Is a dry or covered probe a good one?** Here it is, so a full or an empty tank still gets a reading, with wider bounds. "Too few" is fewer than three, which is what a flat surface takes.
- **Which fuels, and how well are they known?** SPEC.md gives no figures. The built-in permittivities are typical ones, and not those of a particular aircraft's manual. A caller can give its own.
- **Should the bounds allow for water that passes for fuel?** Here they don't, so a millimeter of water in one probe can make an empty tank read 20 L, with nothing named (README.md, Water). Allowing for it would lower the lower bound of readings from sound probes too.
- **Should a strip that's steeper than the table give no reading?** Here the gauge trusts the table's slopes, so it may call a sound probe fouled and show 9 L for 31 L (README.md). It could refuse whenever a steeper flat surface fits every probe. But a trace of water can look just the same, so the demo's gauge would then fail to name about 3 in 100 of the fouled probes that it drops today.
- **What should the gauge assume of a slope that the probes leave open?** Here it's the middle of what they allow, so the quantity can jump up by 6 L as a nearly full tank drains (README.md). Assuming the gentlest slope would suit level flight better, and steep strips worse.

## Rules that always hold
1. The gauge never shows less than empty or more than the tank holds, and its quantity is between its own bounds.
2. If the probes in use are sound and the table is within its tolerance, the fuel that's really there is between the bounds, on any slope that the tank table covers.
3. A dry or fully covered probe only bounds the surface. It's never taken for a depth.
4. Every probe that's left out is named, and what it read doesn't move the quantity, except by deciding which others are left out as suspects.
5. With fewer than three good probes there's no reading.
6. If every probe is sound, none is left out, on any slope that the tank table covers.

## Other rules
- A probe that might be dry or covered, within the timer's error and the fuel's range, counts as dry or covered.
- A probe whose count could mean either dry or covered is left out, as too coarsely timed.
- If every good probe is dry, the quantity is the lower bound. If none is wet and some are covered, it's halfway between the bounds, so a full tank reads a little under its capacity.
- Printed figures are in tenths of a liter. One that would round past the capacity is printed as the capacity, to the milliliter, as in `144.060 L`.
- Water only raises a reading, so a probe that's in range is dropped only for reading too high. If no one probe explains a disagreement, there's no reading.
- The gauge trusts its fuel type, and its table's slopes and tolerance. The wrong fuel or a steeper strip can give a wrong quantity, no reading, or a sound probe called fouled.
- If the reference can't be timed, there's no reading, and every probe is named as having no reference.
- Nothing is remembered between readings. There's no damping, and a probe is used again as soon as its fault clears.
- A gauge's probes have to have different names.
