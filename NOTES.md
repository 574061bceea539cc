# Notes

## Open questions
- **Is a dry or covered probe a good one?** Here it is, so a full or an empty tank still gets a reading, with wider bounds. "Too few" is fewer than three, which is what a flat surface takes.
- **Which fuels, and how well are they known?** SPEC.md gives no figures. The built-in permittivities are typical ones, and not those of a particular aircraft's manual. A caller can give its own.

## Rules that always hold
1. The gauge never shows less than empty or more than the tank holds, and its quantity is between its own bounds.
2. If the probes in use are sound, the fuel that's really there is between the bounds, on any slope that the tank table covers.
3. A dry or fully covered probe only bounds the surface. It's never taken for a depth.
4. Every probe that's left out is named, and what it read doesn't move the quantity.
5. With fewer than three good probes there's no reading.
6. If nothing is wrong, no probe is left out.
