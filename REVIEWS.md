# Reviews

## 2027-01-08, at c5d6f5e
One small bug, in the reason that's printed for no reading. The two bugs in the review below are still there, since no code has changed. The cases use the same tank, probes and words as that review.

### What was tried
It looked where the review below didn't, mostly from a separate program that imports the package:
- The demo and bench/water.stet, which give README.md's figures. bench/main.stet agrees with its times.
- The tests, built as JavaScript and as Wasm. All 104 pass in each.
- Every way to short one of the four probes or of the six, or three of the six, from empty to full, at slopes all over the table, with a tilt and without. With three shorted, the bounds were checked too, and always had the fuel.
- 600,000 scenes with 3 to 8 probes, half with tubes of mixed lengths, each also turned end for end. No fit broke a dry or covered probe's limit, and turning moved the quantity by 0.9 L at most.
- 900,000 true tilts with margins of 9, 40 and 80, against no tilt. With three or more wet probes, a tilt never made the quantity worse by more than 0.13 L. And 3,000,000 tilts drawn at random, most of them wrong.
- About 200,000 surveys, in a search that changed the tank and the grid to raise the error. The tanks had floors that slope both ways, bays at different heights, a ridge or a sump. None was over its tolerance, though tapers reached 99.8% of it.
- 1,000 boxes up to 10 m, surveyed and settled, and tables of up to 10 million entries. The largest table took 2.5 s to survey, and 42 ms to read when empty.
- The ticket's still tank with 2,000 seeds. With a damping of 10, the largest step was 826 ml.

### Bugs
**1. With a tilt, the reason for no reading can be false, and it blames the table in place of the tilt.**
- Input: six, all sound, 15 L at (-60, -20), with `Tilt { pitch: -10, roll: -30, margin: 40 }`. That's 10 short of the real pitch.
- Right answer: no reading, because no surface within the *tilt* fits the probes. One within the table's slopes does. Without the tilt, the same timings give `15.5 L (12.9 to 18.2)` with nothing named, and a surface at (-60, -20) that's within all six spans.
- What it did: it printed `no reading: no flat surface within the table's slopes fits the probes`. An instructor would look for bad probes or widen the table, when the attitude is at fault. It's rare: 132 of the 1,500,000 random tilts with six, and none with four. A true tilt can do it too, with water in several probes.

### Gaps, for the owner to decide
Each could mislead a trainee. None breaks a rule in NOTES.md, and none is in the review below.
- **With three probes left and no tilt, water in one does twice the harm that README.md's examples for one probe show.** Four, empty and level, with "aft" shorted and 1.2 mm of water in "left", reads `45.0 L (42.0 to 46.9)`, and names only "aft". With 1.1 mm, 10 L reads 43.2 L. A true tilt with a margin of 9 kept both from reading high.
- **After probes fail, a low tank can read more than double, with sound probes.** Six, with "middle right" and both front probes shorted, 10 L at (0, 40), and no tilt, reads `24.0 L (8.2 to 41.1)`. With a true tilt it's 10.7 L. In the other direction, with both aft probes and "middle left" shorted, 32 L at (-140, -120) reads 0.0 L, with a tilt or without.
- **A fault in the reference, or in switching channels, moves every probe alike, and nothing is named.** Six, empty and level, with a true tilt. If the reference counts 1% low, it reads `5.4 L (3.3 to 7.6)`, and at 5% low, 12.8 L. If every channel times the reference, it reads `120.0 L (113.2 to 127.2)`, whatever is in the tank.
- **In a low tank, a fraction of a millimeter gets a sound probe called fouled.** Six, 4 L on the level, no tilt. If "middle left" stands 0.4 mm higher than its `bottom_mm`, "aft left" is called fouled by water. A caller can't avoid that, since `bottom_mm` is a whole number. Slosh does the same: at 10 L, a dip of 2 mm at "middle left" gives no reading.
- **A full tank gives no reading if the fuel is just past its range.** Six, 144 L, with a permittivity of 1.982 where `avgas` stops at 1.980, has all six called fouled by water.

## 2027-01-08, at b6fd765
Two small bugs, both in the fit with a tilt. With sound probes, the bounds always had the real fuel, and nothing panicked.

The cases use README.md's 144 L tank, table, circuit and tubes, avgas, and a `Rig` with its default seed. "Four" is README.md's probes, and "six" is the demo's. Slopes are (pitch, roll).

### What was tried
From a separate program that imports the package:
- README.md's two examples, which print what it shows.
- 450,000 scenes built from a known volume, a third of them with water, each read with and without a true tilt and with the probes in both orders. They had 3 to 16 probes: scattered, in a line, at the same spot, and at different heights. Rules 2, 6 and 8 held, and the order changed no status or quantity.
- 9,000 surveys of boxes, tapers along either axis, sumps and two bays, searched for their worst error. None was over its tolerance, though one taper reached 97% of it.
- Boxes from 1 mm to 10 m, counts of 0 and 2^32 - 1, and 16 probes with a margin of 1000. The slowest of those 16-probe readings took 1.2 ms.
- 160,000 still tanks with a damping of 100. With sound probes, the needle never moved more than 70 ml at a time.

### Bugs
**1. If the probes are nearly in a line, timer jitter sets the open slope, and the tilt doesn't.**
- Input: three probes along one wall, at (-500, -200), (0, -197) and (500, -200). There are 10 L on the level, read 200 times with `Tilt { pitch: 0, roll: 0, margin: 9 }`.
- Right answer: a roll of 0, and about 10.0 L. NOTES.md says that "a slope that the probes leave open is as near to the given one as they allow". In all 200 readings, every roll from -9 to 9 has a level that's within all three probes' spans. With the middle probe 3 mm over, at (0, -200), the roll is always 0 and the quantity is from 9.9 to 10.1 L.
- What it did: the first reading is `8.9 L (6.5 to 13.6)` with a roll of -9, as far from the tilt as it can be. The roll isn't 0 in 185 readings, and is at the margin in 69. The still tank shows 8.8 to 11.4 L, and jumps by up to 2.5 L. With a margin of 40, it shows 8.1 to 12.9 L, and jumps by up to 4.5 L. Offsets from 1 to 20 mm do much the same.

**2. With a tilt, the fit can take slopes that the probes rule out.** This shows in `surface`. The quantity was still right in these cases.
- Input: four, 14 L at (-80, -9), with `Tilt { pitch: -80, roll: 0, margin: 9 }`.
- Right answer: slopes that the probes allow, by the same sentence of NOTES.md. The nearest whole ones are (-81, -6), and the reading's own statuses allow no whole roll above -5.
- What it did: it fitted (-79, -4) at a level of 12,409 µm. That's 17,319 µm at "left", whose status says that the surface is from 18,410 to 19,930. With 130 L at (0, 120) and `Tilt { pitch: -40, roll: 80, margin: 40 }`, it fits (-9, 77), and misses a wet probe's span by 2.6 mm.

### Gaps, for the owner to decide
Each could mislead a trainee. None breaks a rule in NOTES.md.

Not put to the owner before:
- **One bad reading moves a damped needle at once, and it's slow to come back.** Four, 8 L at (-90, 100), 0.68 mm of water in "aft", no tilt, and a damping of 100 from 8,000 ml. Jitter hides the water in the tenth reading only, and the needle goes from 7.7 to 19.3 L. Four readings later it's 18.7 L, with "aft" named again. The ticket's step would have moved it by about 0.1 L. This bears on the open question in NOTES.md.
- **Nothing allows for a tube that's slightly off its `dry_ff`.** Six, empty and level. If the tubes are 0.1% over, the gauge shows `3.8 L (1.7 to 5.9)`. If they're 0.1% under, five "read less than a dry tube", and there's no reading.
- **A probe that reads low is kept, and the sound ones are blamed.** Six, 60 L on the level, a true tilt with a margin of 9, and the lead of "aft left" 10 pF under its `stray_ff`. The other five are named as fouled by water, and "aft left" isn't named.
- **An origin far from the tank makes the gauge nearly useless,** and README.md doesn't say where to put it. Six, 60 L at (-60, 0), surveyed with the usual slopes and levels 20 mm apart, reads `60.0 L (54.5 to 65.7)`. With the origin 3 m along x, as at an aircraft's datum, it's `61.3 L (1.0 to 125.7)`, and 10 L reads 24.7 L.

Already in README.md or NOTES.md, and seen again:
- Water that passes for fuel: 1 mm in each of six makes an empty tank read `64.1 L (59.6 to 68.8)`, with a true tilt and nothing named.
- The wrong fuel: 120 L of Jet A-1 read as avgas is `137.6 L (131.2 to 144.0)`, with nothing named. With a full tank, all six are called fouled by water.
- A wrong tilt: six, 5 L at (-80, 140), given as (-28, 140) with a margin of 9, reads 7.0 L. The bounds just miss the fuel, and nothing is named.
- A strip steeper than the table, with no tilt: 30.7 L reads `8.6 L (5.1 to 12.1)`, and a sound probe is called fouled.
- A full tank reads `137.0 L (130.0 to 144.0)`.
