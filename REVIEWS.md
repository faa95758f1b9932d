# Reviews

## 2027-01-09, at c70082d

One bug, in the search with a spring step. I found no wrong PASS, no panic and no spring off its step.

### Bug: with a spring step, allowing more plates can turn a PASS into a FAIL

    {"deck": {"length_m": 12, "stiffness_n_m2": 1.6e7, "mass_kg_per_m": 320, "snow_kg_per_m": 0,
              "damping_percent": 1,
              "supports": [{"at_m": 0, "kind": "pinned"}, {"at_m": 12, "kind": "pinned"}]},
     "walking": {"rates_hz": [1.6, 2, 2.4]},
     "limit_m_per_s2": 1.5,
     "hardware": {"mounting_points_m": [6], "plate_kg": 5, "max_plates": 8, "spring_step_n_per_m": 5000}}

**The right answer** is PASS with 5 plates, 5000 N/m and 14.14 N·s/m, at 1.179 m/s². The program
prints that itself with `max_plates` of 5, 6 or 7, and passes it as my own damper with 8. A separate
model gives 1.178.

**The program** hangs 8 plates on 10000 N/m, prints "FAIL: no design was found" at 1.742 m/s², and
exits with 1. With `max_plates` of 9 to 16, 24 or 100, it passes with 9 plates, where 5 will do.

README.md warns that the search is local, and that FAIL proves nothing. I count this anyway: there's
one mounting point and eight numbers of plates to choose from, and the ticket's aim is the fewest.
It isn't only very coarse steps, either. These change just the fields that are named:

| Change | The right answer | The program |
|-|-|-|
| 1 kg plates, steps of 1000, limit 1, `max_plates` 30, 31 or 32 | PASS with 29 plates, as when 29 are allowed | FAIL, at 1.015 to 1.122 |
| 1 kg plates, steps of 500, stiffness 1.3e7, `max_plates` 31 | PASS with 29, as when 29 are allowed | FAIL, at 1.586 |
| 1 kg plates, stiffness 1e7, any `max_plates` from 38 to 60 | PASS with 34, as when 34 are allowed | FAIL, at 1.676 with 38 or 60 |
| Mounting points `[0, 3, 6, 9, 12]`, `max_plates` 5 | PASS with 5 at 6 m, as with `[3, 6, 9]` | FAIL at 3.819, with "No dampers: none that were tried … lower the worst acceleration by 1%" |

I ran 20 variants of this deck that can pass, with every allowance from 1 to 60. Some allowance
failed though it had room for a passing design in 1 of them at steps of 500, 4 at 1000, 4 at 2000 and
5 at 5000. None did at 100, or with no step.

### Gaps for the owner to decide

README.md or NOTES.md names each of these, or implies it, but the report says PASS with no warning.

- **A PASS has no margin on the springs or the deck's mass.** The example passes at 0.676 against 0.7.
  With its springs 5% softer it's 0.948, and 5% stiffer, 0.860. With the deck 10% heavier it's 0.889.
  Only the deck's stiffness has a tolerance, and the default is 0: at 5%, those dampers give 0.866.
- **Snow is always even.** Take the example's deck as two 28 m spans, with a stiffness of 7.5e8 and a
  limit of 0.55. It passes with no dampers, at 0.505. With the snow on one span alone, the separate
  model gives 0.638.
- **The load is one walker.** With two in step, `[560, 140]`, the example's dampers give 1.351.
- **Travel doesn't affect the verdict.** The example with no snow, 0.5% damping, 1 kg plates and a limit
  of 2.5 passes with 3 kg that swing 282 mm each way.
- **Weight and the spring's stretch at rest aren't checked.** With `plate_kg` of 50000, the example passes
  with 50 tonnes hung from its 9 tonne deck. My own 10 tonnes on 35000 N/m and 14900 N·s/m pass with
  2 mm of travel, though that spring stretches 2.8 m at rest.

### What I tried

- 250 generated searches and 600 sets of my own dampers, against a finite-element model of my own with
  a blind hunt over rate, load and stiffness. They had up to three spans, clamps, overhangs, up to four
  harmonics and damping down to 0.1%. The hunt found no acceleration or travel more than 0.4% above
  the printed one. A deck of 12 spans agreed too, at three rates.
- Each of the 250 designs, entered again as my own, got the same accelerations, travel and exit code.
- Comparing allowances and steps on generated decks, which found the bug.
- The ends of the input's ranges, supports a millimetre apart, plates of a gram and of 1000 tonnes,
  281 mounting points, 1000 rates, and bad steps, springs and dashpots.
- Input that's empty, cut short, doubled, in UTF-16, or has a byte-order mark or a repeated field. A link,
  a folder, a pipe, the program's own report as input, a full disk, and one core against four.
- Not tried to the end: slow/largest.sh, which I stopped after 5 of its 26 minutes.
