# Reviews

## 2027-01-09, at c70082d

One bug, in the search with a spring step. I found no wrong PASS, no panic and no spring off its step.

### Bug: with a spring step, allowing more plates can turn a PASS into a FAIL

    {"deck": {"length_m": 12, "stiffness_n_m2": 1.6e7, "mass_kg_per_m": 320, "snow_kg_per_m": 0,
              "damping_percent": 1,
              "supports": [{"at_m": 0, "kind": "pinned"}, {"at_m": 12, "kind": "pinned"}]},
     "walking": {"rates_hz": [1.6, 2, 2.4]},
     "limit_m_per_s2": 1.5,
     "hardware": {"mounting_points_m": [6], "plate_kg": 5, "max_plates": 8, "spring_step_n_per_m": 5000}}

**The right answer** is PASS with 5 plates, 5000 N/m and 14.14 N·s/m, at 1.179 m/s². The program
prints that itself with `max_plates` of 5, 6 or 7, and passes it as my own damper with 8. A separate
model gives 1.178.

**The program** hangs 8 plates on 10000 N/m, prints "FAIL: no design was found" at 1.742 m/s², and
exits with 1. With `max_plates` of 9 to 16, 24 or 100, it passes with 9 plates, where 5 will do.

README.md warns that the search is local, and that FAIL proves nothing. I count this anyway: there's
one mounting point and eight numbers of plates to choose from, and the ticket's aim is the fewest.
It isn't only very coarse steps, either. These change just the fields that are named:

| Change | The right answer | The program |
|-|-|-|
| 1 kg plates, steps of 1000, limit 1, `max_plates` 30, 31 or 32 | PASS with 29 plates, as when 29 are allowed | FAIL, at 1.015 to 1.122 |
| 1 kg plates, steps of 500, stiffness 1.3e7, `max_plates` 31 | PASS with 29, as when 29 are allowed | FAIL, at 1.586 |
| 1 kg plates, stiffness 1e7, any `max_plates` from 38 to 60 | PASS with 34, as when 34 are allowed | FAIL, at 1.676 with 38 or 60 |
| Mounting points `[0, 3, 6, 9, 12]`, `max_plates` 5 | PASS with 5 at 6 m, as with `[3, 6, 9]` | FAIL at 3.819, with "No dampers: none that were tried … lower the worst acceleration by 1%" |

I ran 20 variants of this deck that can pass, with every allowance from 1 to 60. Some allowance
failed though it had room for a passing design in 1 of them at steps of 500, 4 at 1000, 4 at 2000 and
5 at 5000. None did at 100, or with no step.

### Gaps for the owner to decide

README.md or NOTES.md names each of these, or implies it, but the report says PASS with no warning.

- **A PASS has no margin on the springs or the deck's mass.** The example passes at 0.676 against 0.7.
  With its springs 5% softer it's 0.948, and 5% stiffer, 0.860. With the deck 10% heavier it's 0.889.
  Only the deck's stiffness has a tolerance, and the default is 0: at 5%, those dampers give 0.866.
- **Snow is always even.** Take the example's deck as two 28 m spans, with a stiffness of 7.5e8 and a
  limit of 0.55. It passes with no dampers, at 0.505. With the snow on one span alone, the separate
  model gives 0.638.
- **The load is one walker.** With two in step, `[560, 140]`, the example's dampers give 1.351.
- **Travel doesn't affect the verdict.** The example with no snow, 0.5% damping, 1 kg plates and a limit
  of 2.5 passes with 3 kg that swing 282 mm each way.
- **Weight and the spring's stretch at rest aren't checked.** With `plate_kg` of 50000, the example passes
  with 50 tonnes hung from its 9 tonne deck. My own 10 tonnes on 35000 N/m and 14900 N·s/m pass with
  2 mm of travel, though that spring stretches 2.8 m at rest.

### What I tried

- 250 generated searches and 600 sets of my own dampers, against a finite-element model of my own with
  a blind hunt over rate, load and stiffness. They had up to three spans, clamps, overhangs, up to four
  harmonics and damping down to 0.1%. The hunt found no acceleration or travel more than 0.4% above
  the printed one. A deck of 12 spans agreed too, at three rates.
- Each of the 250 designs, entered again as my own, got the same accelerations, travel and exit code.
- Comparing allowances and steps on generated decks, which found the bug.
- The ends of the input's ranges, supports a millimetre apart, plates of a gram and of 1000 tonnes,
  281 mounting points, 1000 rates, and bad steps, springs and dashpots.
- Input that's empty, cut short, doubled, in UTF-16, or has a byte-order mark or a repeated field. A link,
  a folder, a pipe, the program's own report as input, a full disk, and one core against four.
- Not tried to the end: slow/largest.sh, which I stopped after 5 of its 26 minutes.

## 2027-01-09, a second review, at 4bafc52

Two bugs, both in the search with no spring step. I found no wrong PASS and no panic. One deck shows
both: a 17 m span with a 4 m overhang and one mounting point.

    {"deck": {"length_m": 21, "stiffness_n_m2": 1.6e7, "mass_kg_per_m": 150, "snow_kg_per_m": 0,
              "damping_percent": 1,
              "supports": [{"at_m": 0, "kind": "pinned"}, {"at_m": 17, "kind": "pinned"}]},
     "walking": {"rates_hz": [1.6, 2, 2.4]},
     "limit_m_per_s2": 0.7,
     "hardware": {"mounting_points_m": [8.5], "plate_kg": 25, "max_plates": 200}}

**The right answer**, with any allowance of 18 or more, is a PASS with no more than 18 plates. On
174300 N/m and 390 N·s/m, those give 0.660 m/s². The program prints that itself with `max_plates` of
400, and passes it as my own damper with 18. A separate model gives 0.659.

| `max_plates` | The program |
|-|-|
| 18 to 130 | FAIL, with 7 plates, at 0.716 |
| 131 to 313 | PASS, with every plate that's allowed |
| 314 to 401 | PASS, with 18 or 20 plates |
| 450, 500, 600, 800, 1000, 2000, 10,000 or a billion | FAIL, with 8 plates, at 0.715 |

### Bug 1: a PASS can hang tonnes of plates that can simply be taken off

With the input above, **the program** prints "200 plates of the 200 allowed, 5000 kg in all" and PASS.
That's 5 tonnes on a deck of 3.15, where 450 kg will do. NOTES.md says that the aim is the fewest
plates, that "the rest of the allowance isn't spent on a margin", and that trimming stops at half a
percent. A local search doesn't excuse it: as my own damper, on the printed spring and dashpot, the
design passes with 199 plates, and with every number down to 131.

These have pinned supports, no snow and the same rates:

| Deck | Hardware | The right answer | The program |
|-|-|-|-|
| 30 m, supports at 3, 17 and 30, 8.8e6 N·m², 250 kg/m, 0.5%, limit 0.5 | points `[10, 23.5]`, 10 kg plates, any `max_plates` from 67 to 162 | PASS with 40 plates, as when 60 are allowed | PASS with every plate that's allowed: with 150, at 0.436 |
| 17 m, supports at 0, 8 and 17, 5.4e6 N·m², 250 kg/m, 1%, limit 0.25 | points `[4, 12.5]`, 5 kg plates, `max_plates` 400 or 1000 | PASS with at most 200, as when 200 are allowed | PASS with 311, at 0.220. It still passes with 31 of them taken off at 12.5 m |

### Bug 2: with no step too, allowing more plates can turn a PASS into a FAIL

With `max_plates` of 24, 100 or 1000 on the first deck, **the program** prints "FAIL: no design was
found", and exits with 1. README.md warns that FAIL proves nothing, but it names this fault only for
springs in steps, and the review above saw it only there. I count it because there's one damper to
choose, it passes with 6% to spare, and a designer who allows 1000 plates is told FAIL where 400 pass.

These also have pinned supports, no snow and the same rates:

| Deck | Hardware | The right answer | The program |
|-|-|-|-|
| 32 m, supports at 3, 20 and 32, 1.3e7 N·m², 250 kg/m, 2%, limit 0.35 | points `[11.5, 26]`, 10 kg plates, `max_plates` 70, 100 or 200 | PASS with 70 plates, as when 300 are allowed | FAIL with 33, at 0.393 |
| 18 m, supports at 3 and 18, 1.2e7 N·m², 250 kg/m, 0.5%, limit 0.25 | points `[0, 8, 18]`, 20 kg plates, `max_plates` 40 | PASS with 36, as with points `[0, 8]`. The third is over a support | FAIL with 40, at 0.259 |

Both bugs are rare. Of about 1,400 generated decks that needed dampers, three showed the first, and five
failed though a passing design fitted. Two of those five passed once one more plate was allowed.

### Gaps for the owner to decide

- **It can give one damper more than it needs.** Take 43 m on pins at 3, 23 and 43, with 3e7 N·m²,
  150 kg/m, 40 of snow, 1.5%, the same rates, a limit of 0.7, and 40 plates of 25 kg. With points
  `[9.7, 16.3, 29.7, 36.3]` it hangs 6 plates in four dampers. Without 16.3, it hangs 6 in three.
- **A PASS has no margin on the walking rate.** With `rates_hz` of `[2]`, the example passes with one
  plate, at 0.469. From 1.95 to 2.05 Hz, that damper gives 0.926, against the limit of 0.7.

### What I tried

- 2,500 generated decks with no step. Those that needed dampers were searched again with other
  allowances, and some with a stricter limit, or with their mounting points reversed or left out.
- 300 more against a finite-element model of my own, with up to six spans, a lone clamp, one rate,
  repeated rates, running, harmonics with no force, and damping up to 50%. The modes' frequencies,
  modal masses and whether they're excitable all agreed. No acceleration was over 0.3% above the
  printed one. That model also confirmed the right answers in the bugs above.
- Up to five identical spans between clamps, a span with no mounting point, points only over or
  beside the supports, and a billion plates for a limit that's out of reach.
- Numbers with exponents, in quotes, or with too many places, a negative zero, wrong units, and bad
  arguments.
- Time: 55 mounting points, or four harmonics from 1.2 to 3.5 Hz, with snow and a tolerance, took under
  a minute. slow/largest.sh ran to its end and passed, in 14 minutes.
