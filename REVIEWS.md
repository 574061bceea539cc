# Reviews

## 2027-01-08, at b6fd765
Two small bugs, both in the fit with a tilt. With sound probes, the bounds always had the real fuel, and nothing panicked.

The cases use README.md's 144 L tank, table, circuit and tubes, avgas, and a `Rig` with its default seed. "Four" is README.md's probes, and "six" is the demo's. Slopes are (pitch, roll).

### What was tried
From a separate program that imports the package:
- README.md's two examples, which print what it shows.
- 450,000 scenes built from a known volume, a third of them with water, each read with and without a true tilt and with the probes in both orders. They had 3 to 16 probes: scattered, in a line, at the same spot, and at different heights. Rules 2, 6 and 8 held, and the order changed no status or quantity.
- 9,000 surveys of boxes, tapers along either axis, sumps and two bays, searched for their worst error. None was over its tolerance, though one taper reached 97% of it.
- Boxes from 1 mm to 10 m, counts of 0 and 2^32 - 1, and 16 probes with a margin of 1000. The slowest of those 16-probe readings took 1.2 ms.
- 160,000 still tanks with a damping of 100. With sound probes, the needle never moved more than 70 ml at a time.

### Bugs
**1. If the probes are nearly in a line, timer jitter sets the open slope, and the tilt doesn't.**
- Input: three probes along one wall, at (-500, -200), (0, -197) and (500, -200). There are 10 L on the level, read 200 times with `Tilt { pitch: 0, roll: 0, margin: 9 }`.
- Right answer: a roll of 0, and about 10.0 L. NOTES.md says that "a slope that the probes leave open is as near to the given one as they allow". In all 200 readings, every roll from -9 to 9 has a level that's within all three probes' spans. With the middle probe 3 mm over, at (0, -200), the roll is always 0 and the quantity is from 9.9 to 10.1 L.
- What it did: the first reading is `8.9 L (6.5 to 13.6)` with a roll of -9, as far from the tilt as it can be. The roll isn't 0 in 185 readings, and is at the margin in 69. The still tank shows 8.8 to 11.4 L, and jumps by up to 2.5 L. With a margin of 40, it shows 8.1 to 12.9 L, and jumps by up to 4.5 L. Offsets from 1 to 20 mm do much the same.

**2. With a tilt, the fit can take slopes that the probes rule out.** This shows in `surface`. The quantity was still right in these cases.
- Input: four, 14 L at (-80, -9), with `Tilt { pitch: -80, roll: 0, margin: 9 }`.
- Right answer: slopes that the probes allow, by the same sentence of NOTES.md. The nearest whole ones are (-81, -6), and the reading's own statuses allow no whole roll above -5.
- What it did: it fitted (-79, -4) at a level of 12,409 µm. That's 17,319 µm at "left", whose status says that the surface is from 18,410 to 19,930. With 130 L at (0, 120) and `Tilt { pitch: -40, roll: 80, margin: 40 }`, it fits (-9, 77), and misses a wet probe's span by 2.6 mm.

### Gaps, for the owner to decide
Each could mislead a trainee. None breaks a rule in NOTES.md.

Not put to the owner before:
- **One bad reading moves a damped needle at once, and it's slow to come back.** Four, 8 L at (-90, 100), 0.68 mm of water in "aft", no tilt, and a damping of 100 from 8,000 ml. Jitter hides the water in the tenth reading only, and the needle goes from 7.7 to 19.3 L. Four readings later it's 18.7 L, with "aft" named again. The ticket's step would have moved it by about 0.1 L. This bears on the open question in NOTES.md.
- **Nothing allows for a tube that's slightly off its `dry_ff`.** Six, empty and level. If the tubes are 0.1% over, the gauge shows `3.8 L (1.7 to 5.9)`. If they're 0.1% under, five "read less than a dry tube", and there's no reading.
- **A probe that reads low is kept, and the sound ones are blamed.** Six, 60 L on the level, a true tilt with a margin of 9, and the lead of "aft left" 10 pF under its `stray_ff`. The other five are named as fouled by water, and "aft left" isn't named.
- **An origin far from the tank makes the gauge nearly useless,** and README.md doesn't say where to put it. Six, 60 L at (-60, 0), surveyed with the usual slopes and levels 20 mm apart, reads `60.0 L (54.5 to 65.7)`. With the origin 3 m along x, as at an aircraft's datum, it's `61.3 L (1.0 to 125.7)`, and 10 L reads 24.7 L.

Already in README.md or NOTES.md, and seen again:
- Water that passes for fuel: 1 mm in each of six makes an empty tank read `64.1 L (59.6 to 68.8)`, with a true tilt and nothing named.
- The wrong fuel: 120 L of Jet A-1 read as avgas is `137.6 L (131.2 to 144.0)`, with nothing named. With a full tank, all six are called fouled by water.
- A wrong tilt: six, 5 L at (-80, 140), given as (-28, 140) with a margin of 9, reads 7.0 L. The bounds just miss the fuel, and nothing is named.
- A strip steeper than the table, with no tilt: 30.7 L reads `8.6 L (5.1 to 12.1)`, and a sound probe is called fouled.
- A full tank reads `137.0 L (130.0 to 144.0)`.
