# Reviews

## 2027-01-07, after the lead was added
Two bugs were found, and both are about time and memory. No wrong advice and no panic was seen.

### Bugs
**1. One stray reading makes a small job take minutes and gigabytes.**

    target 1.5
    cable RG-58 25 m 50 ohm 0.66 vf 4.6 dB/100m at 10 MHz
    reading 14.000 MHz 36 0
    reading 14.210 MHz 36 0
    reading 14.245 MHz 200 0
    reading 14.280 MHz 36 0
    reading 14.350 MHz 36 0

- Right: TARGET NOT MET and the widest stretch, in under 10 s. It's one amateur band and one cable
  with the default limits, and none of the slow jobs that README.md names. The ticket "answer
  promptly" asks for 10 s on such jobs. A typo or a glitch in a sweep gives such a reading.
- Seen: nothing for 349 s, with 3.5 GB in use, and then a sound answer, 14.000 to 14.223 MHz. With
  5 m of the cable it took 356 s. With 36 in place of 200 it takes under 0.1 s.
- It isn't rare. Of 110 drawn sweeps of 101 clean rows and one stray one, 13 took over 10 s and 8
  over 30 s. This one had no answer when it was stopped at 560 s: `target 1.5`, with 29.6 m of
  LMR-400, 24.2 m of RG-59 and 25.2 m of RG-58 as in test/prompt.py, and 101 rows from 24.89 to
  24.99 MHz that run from 36.01 - j1.25 to 36.01 + j0.02, but for 67.36 - j64.72 at 24.955 MHz.

**2. A long noisy sweep that misses the target can take over a minute and gigabytes.**

    cable RG-58 20.3 m 50 ohm 0.66 vf 4.6 dB/100m at 10 MHz
    cable RG-174 22.8 m 50 ohm 0.66 vf 10.8 dB/100m at 10 MHz
    cable RG-62 20.2 m 93 ohm 0.84 vf 2.8 dB/100m at 10 MHz
    sweep long.s1p

This Python prints long.s1p:

    import random
    random.seed(1)
    print("# MHz S RI R 50")
    for i in range(10001):
        f = 144 + 4 * i / 10000
        z = 16 + 16j * 52 * (f / 147.75 - 147.75 / f)
        s = (z - 50) / (z + 50)
        print(f, s.real + random.gauss(0, 0.002), s.imag + random.gauss(0, 0.002))

- Right: an answer in seconds. README.md gives a noisy sweep "several", or 10 to 20 for one job in a
  thousand, and sets no limit on its rows. The same antenna in 401 rows takes 1.4 s.
- Seen: 84 s and 2.6 GB, and then 145.149 to 147.437 MHz.
- Of 110 drawn sweeps of 10,001 rows, 15 took over 10 s, and the longest that was timed took 112 s
  and 3 GB. Of 500 noisy sweeps of 401 to 1,601 rows through a lead, 18 took 10 to 43 s, most of
  them on 70 cm.

### Named gaps that could hurt, for the owner to decide
- **A miscut can lose far more than the 0.6 dB extra that README.md mentions.** Take `target 3`,
  `cable RG-6 10 m 75 ohm 0.83 vf 2.0 dB/100m at 10 MHz`, and 339 - j135 at both 1296 and 1297 MHz.
  It says TARGET MET and "up to 2.97 dB", with no warning. With both cuts 10 mm long, which is
  within the tolerance, the match loses 5.22 dB, against a heat limit of 3. About 1 in 100 drawn
  jobs passed the 0.6 dB. Should the heat limit, or at least the warning, allow for miscuts?
- **A lead's velocity factor is taken as exact, and a small error in it undoes the match.** Take
  `target 1.5`, `tolerance 2 mm`, 3 m of RG-213 (50 ohm, 0.66 vf, 2.0 dB/100m at 10 MHz) and a 20 m
  lead with the same figures. If the lead's factor is really 0.665, an antenna of 20 - j4.4, 20 and
  20 + j4.4 at 144, 146 and 148 MHz reads 30.68 - j15.98, 48.97 + j31.27 and 45.10 - j29.83. She's
  promised 1.27 and gets 3.99. A length that's 5 cm off turns 1.31 into 1.97. README.md says to
  measure the lead with care, but she's likely to copy its factor from a data sheet. Should the
  report warn about a lead that's many wavelengths long?
- **An overstated lead loss can narrow a band that isn't named,** which is the open question in
  NOTES.md. With 4.6 dB given for a 20 m lead that has 2.0, good readings at 144 and 148 MHz were
  rejected, each with its notice, and advice was given for 145 to 147 MHz from the skewed rest.

### What was tried
- 2,100 drawn jobs, with leads, noise, up to eight bands, bands from 10 Hz wide, and lossless or
  450 ohm cable. The printed advice was followed in a separate model. No promised SWR was passed,
  and with exact cuts the heat limit held between the points too, to 0.01 dB.
- 1,400 more, against a separate random search. It found no better winner, and no stretch that was
  wider by more than README.md allows.
- Over 1,000 jobs with figures at the ends of their ranges. None panicked or had a computed value
  rejected. About 1 in 25 took over 10 s, and those that were read were of no real antenna.
- Leads of 0 m and 10 km, a second lead, malformed ones, and no resistance through one. Sweeps that
  were cut short, listed twice, binary, a folder, or had huge or tiny numbers. A job reached through
  a link, one with a byte order mark and CR LF, and the report piped back in. Each was answered or
  refused with a reason.

## 2027-01-07, a second look at the same program
Two more bugs were found, and both need an unusual job. The two above are still open.

### Bugs
**3. A piece that's exactly at the loss limit can be ruled out, so owning more cable loses a match.**

    target 1.6
    tolerance 0 mm
    loss-limit 0.02 dB
    cable A 10 m 50 ohm 0.66 vf 8 dB/100m at 144 MHz
    cable B 0.2 m 50 ohm 0.66 vf 1 dB/100m at 144 MHz
    reading 144 MHz 300 116

- Right: TARGET MET at 1.60, with a line of 0.250 m of A and a shorted stub of 0.113 m of B. That
  line is rated at exactly 0.02 dB, and the limit is the most that a piece may have. The program
  gives this very answer if she lists only 0.25 m of A.
- Seen: "no piece of A over 0.249 m", TARGET NOT MET, "No part of it can be matched" and exit code
  1. With `target 3` and 300 + j113, the winner has 1.60 where 1.58 can be cut, against rule 6 in
  NOTES.md.
- It happens at the default limit too. At 30 MHz, 30 m of a cable of 4 dB/100m at 30 MHz is limited
  to 24.999 m, though 25 m of it is allowed whole. Only that millimeter is lost, so it seldom matters.

**4. A wide tolerance with a long, clean sweep takes minutes, even when the target is met.**

    tolerance 1000 mm
    cable RG-213 30 m 50 ohm 0.66 vf 2.0 dB/100m at 10 MHz
    sweep clean.s1p

This Python prints clean.s1p:

    print("# MHz RI")
    for i in range(10001):
        z = complex(20, i / 500 - 10)
        s = (z - 50) / (z + 50)
        print(1.8 + i / 50000, s.real, s.imag)

- Right: an answer in seconds. It's one amateur band and one cable, the tolerance is in range, and
  it's none of the slow jobs that README.md names. With `tolerance 10 mm` it takes 0.3 s.
- Seen: 512 s and 1.2 GB, and then TARGET MET at 1.94. The same antenna in 1,601 rows took 80 s.
- A meter is the most that's allowed. 300 mm, a foot on these 10 m pieces, took 47 s. On a like
  antenna, 100 mm took 7 s.

### Gaps that could hurt, for the owner to decide
- **A stretch can be promised where nothing was measured.** Take 10 m of RG-213, with 25 + j10 at 14,
  27 + j40 at 14.35, 90 - j70 at 21 and 95 - j40 at 21.45 MHz, and no `band` line, as when she lists
  a sweep for each of two bands. She's told that 14.240 to 21.450 MHz can be matched to 2.00, with no
  warning that 6.65 MHz of it is a guess. Naming 18.068 to 18.168 MHz is refused for want of readings.
  The straight line can mislead inside one band too. With 30 m of RG-213, 56 + j90 at 3.5 and 56 - j90
  at 4 MHz, she's promised 2.00 up to 3.763 MHz. If the antenna peaks at 200 ohm between them (a Q of
  12), she gets 3.29. Should the report warn when neighboring readings are far apart?
- **"No part of it can be matched" can be false for a wide sweep.** Take `target 1.5`, 30 m of RG-213,
  and 401 readings from 1.8 to 30 MHz of an 8 ohm antenna with a Q of 400 at 3.75 MHz. It prints that
  sentence. Add `band 3.5 to 4 MHz`, and it matches 6 kHz. The owner allowed a stretch under a 500th
  of the band to be missed, but the report doesn't say so. Should it suggest naming a band?
- **Real coax isn't a pure resistance, and thin coax on the low bands shows it.** Take `target 1.5`,
  `tolerance 5 mm`, 15 m of RG-6, 10 m of RG-174, 200 - j206 at 3.5 and 200 + j246 at 4 MHz. She's
  promised 1.44. With the reactance that the cables' loss gives their impedance, exact cuts give 1.74.
  Of 730 drawn designs that met the target, 3 missed it in that model.
- **A cable's velocity factor is taken as exact too,** which README.md says only of the lead. Take
  `target 1.5`, `tolerance 1 mm`, 30 m of RG-58, 200 - j186 at 50 and 200 + j186 at 52 MHz. If the
  factor is 0.665, not 0.66, a promised 1.31 is 1.60. An error of 0.005 had 30 of 1,076 drawn designs
  miss the target.

The cables' figures are as in test/prompt.py.

### What was tried
- 600 drawn jobs with one to three bands, cables of up to 3 m and their lines shuffled, against a
  separate program that tries every design. In all 309 that met the target, the winner and the
  runners-up were the same to the millimeter, ties included. No match was missed in 274 others. In 221
  of those every stretch was tried too, and none was wider by more than README.md and the rounding to
  a kHz allow. The other 17 were too slow to try in full. In all 600, the tables had the right rows
  and figures.
- Over 4,000 jobs with one reading, very narrow bands, up to eight bands, near-perfect or very short
  antennas, high targets or tight heat limits, each run again with less cable. More cable never did
  worse, and none panicked. Nine took over 10 s, and the longest 53 s. Four were noisy sweeps with
  `target 1` and `tolerance 0 mm`, and five were taken through a feed line that had no `lead` line.
- 400 bands wider than an amateur's but under an octave, of which the longest took 12 s. 24 cables in
  one job took 3 s.
- Sweeps with signs, tabs, bare points, `inf`, `nan`, control characters and a size a hair over 1.
  A sweep on standard input, a job that names itself, `..` from a linked folder, and the program run
  through a link or without its C library. Each was answered or refused with a reason. Killing the C
  library's process ends the run with a message, no advice and exit code 101, which README.md doesn't
  list.
