# footbridge

A light footbridge can bounce in time with people's steps. This command is for its designer. You
describe the deck, and it finds which of the deck's vibration modes a walker can excite. It then
designs tuned dampers, which are stacks of weight plates that hang from the deck on a spring and a
dashpot. It uses as few plates as it can to keep the deck comfortable, both bare and under snow. It
can also check dampers of your own.

## Running it

Build the program, and give it a bridge as JSON. This one is a single span of 28 m.

```sh
stet build -o tmp/footbridge
tmp/footbridge - <<'END'
{
  "deck": {
    "length_m": 28,
    "stiffness_n_m2": 4.2e8,
    "mass_kg_per_m": 320,
    "snow_kg_per_m": 140,
    "damping_percent": 1.0,
    "supports": [{ "at_m": 0, "kind": "pinned" }, { "at_m": 28, "kind": "pinned" }]
  },
  "walking": { "rates_hz": [1.6, 1.7, 1.8, 1.9, 2.0, 2.1, 2.2, 2.3, 2.4] },
  "limit_m_per_s2": 0.7,
  "hardware": { "mounting_points_m": [7, 10.5, 14, 17.5, 21], "plate_kg": 20, "max_plates": 24 }
}
END
```

The report gives the modes, the dampers, the acceleration before and after at each walking rate, and
a verdict. Here 100 kg takes the deck from 3.146 m/s² to 0.676. These are its dampers and its verdict,
and [examples/gorge.txt](examples/gorge.txt) has all of it.

```text
Dampers: 5 plates of the 24 allowed, 100 kg in all
  at m  plates  kg  spring N/m  dashpot N·s/m  tuned to Hz  damping %  travel mm
  10.5       2  40        5740           54.6        1.907        5.7         35
    14       2  40        7327          71.62        2.154        6.6         24
  17.5       1  20        4395          19.26        2.359        3.2         38

PASS: this design meets the limit of 0.700 m/s², bare and snow-laden.
```

The travel is how far a damper's plates move relative to the deck, each way from rest, at the rate,
load and stiffness that are worst for it.

To read a file, name it in place of `-`. [examples/gorge.json](examples/gorge.json) is the bridge
above, and [examples/lookout.json](examples/lookout.json) is a cantilever with a damper of its own,
which fails.

The exit code is 0 for PASS and 1 for FAIL. It's 2 for bad input, and 3 if the report couldn't be
written.

## The input

Positions are measured from the deck's left end.

| Field | What it is |
|-|-|
| `deck.length_m` | The whole length, with any overhangs |
| `deck.stiffness_n_m2` | The vertical bending stiffness EI, in N·m² |
| `deck.stiffness_tolerance_percent` | Optional. A whole number from 0, the default, to 30. Every stiffness from that much below to that much above counts |
| `deck.mass_kg_per_m`, `deck.snow_kg_per_m` | The deck's own mass, and the most snow that it carries. Every even load from 0 up to that counts |
| `deck.damping_percent` | Every mode's damping, from 0.1 to 50% of critical |
| `deck.supports` | Each has `at_m`, and a `kind` of `pinned` or `clamped` |
| `walking.rates_hz` | Steps per second, from 0.1 to 10. The rates between them are checked too |
| `walking.harmonics_n` | Optional. The force at the walking rate, at twice it, and so on. The default, `[280, 70]`, is one walker |
| `limit_m_per_s2` | The largest comfortable acceleration |
| `hardware.mounting_points_m` | Where a damper may hang |
| `hardware.plate_kg`, `hardware.max_plates` | One plate's mass, and how many all the dampers may have together |
| `hardware.spring_step_n_per_m` | Optional. A whole number from 1 to 1,000,000. Each spring that the search gives is then a whole multiple of it, and at least one step |
| `hardware.dampers` | Optional. Your own dampers, which are checked in place of a search. Each has `at_m`, `plates`, `spring_n_per_m` and `dashpot_n_s_per_m`. An empty list checks the deck alone |

Your own dampers have to be at mounting points, one per point, within `max_plates`. Each has to be
tuned to 0.01 to 1000 Hz, with damping that prints as 2.0 to 40.0%. Their springs needn't be on a step.

With a step, the search rounds each spring up or down, and it's printed in full. The dashpots are
tuned to suit those springs, and have four digits. Coarse steps can cost plates: the example takes 5
in steps of 100, 6 in steps of 500, and 8 in steps of 10,000.

With a tolerance, the verdict and the search go by the worst at any stiffness within it, which the
report gives on a line of its own. The tables' frequencies and accelerations stay those of the
stiffness that you entered. With a tolerance of 10%, the example takes 6 plates.

## What a PASS means

The deck is treated as a uniform beam that bends vertically. An acceleration is the steady peak at the
worst place on the deck, with the walker at the worst place, and with the harmonics' amplitudes added.
The dampers are coupled to every mode up to at least ten times the fastest force, at the entered
stiffness, and the faster modes count as a spring.

A PASS is for one walker of 700 N, unless you give other forces, and for even snow. There's no crowd,
and no sideways sway. A design can sit right at the limit. It has no margin on the springs, the deck's
mass or the walking rates, or for a deck that's stiffer or softer than your tolerance allows. For a
margin, lower the limit. Neither the verdict nor the search looks at the dampers' travel, a spring's
stretch at rest, or whether the deck can bear the dampers' weight, which only your allowance limits.

## What the search can miss

The search grows a design plate by plate, explores a few hundred scattered designs as well, and then
pares down the best that it has checked. So you can enter a generous allowance of plates. If it
passes, you can't take a plate off one damper, keep the springs and dashpots, and still pass. With 400
plates or more, it may stop at half a percent of them. It ignores a mounting point that's right over a
support, though your own dampers may hang there.

It's a local search, so a lighter design may exist, and FAIL doesn't prove that none can pass.
- With one mounting point, a larger allowance should give an answer that's as good. That's tested and
  not proved. Right at the limit it can take about half a percent more plates, as on 1 of 600 generated
  decks, and a FAIL can be up to 2% louder.
- With several points, another allowance, or a shorter list of points, can give a design that's a few
  percent lighter or has a damper fewer. An allowance that only just has room for a passing design can
  give FAIL. In about 1% of 1,100 searches on generated decks, another allowance found a better design
  that would have fitted, mostly with three or four points.
- It explores designs of up to four dampers. One that needs more comes only from growing and paring,
  which can miss a much lighter tuning.
- It explores from fewer starts if each takes long to score, as with a very wide range of rates.

## How long it takes

These times are for the whole search, on four cores. The viaducts have equal spans of 25 m, with snow
and one mounting point on each span, as in [test/viaduct.sh](test/viaduct.sh). They have a limit of
0.25 m/s² and an allowance of 300 plates.

| Bridge | No tolerance | A tolerance of 10% |
|-|-|-|
| The example | 0.4 seconds | 1 second |
| A viaduct of eight spans | 45 seconds | 90 seconds |
| A viaduct of 22 spans, which is about the most that's accepted | 9 minutes | not measured |

A strict limit with dozens of mounting points, a very wide range of rates, or snow that far outweighs
the deck can take minutes on any deck.

## What's proved, and what's only tested

A case is one walking rate, snow load and stiffness. The proofs are about the cases that the program
checks, and the accelerations that it computes for them. They don't say that the physics is right.
They begin with the bridge as it was read, and of the printed text they cover only PASS and FAIL.

These things are proved:
- A design passes exactly when its computed acceleration is within the limit in every checked case.
  The report's PASS or FAIL matches that, and so does the exit code unless the report is lost.
- Every rate that you list is checked, with a fine sweep from the slowest to the fastest. Those rates
  are checked in steps from no snow to all of it, and in steps across your tolerance. No rate or
  stiffness outside your ranges counts.
- The dampers hang only at your mounting points, one per point, and have no more whole plates than
  you allow. If you enter your own and they aren't refused, the design has exactly those.
- The search hangs nothing right over a support, and its springs are whole multiples of your step. It
  gives no dampers to a deck that passes without them, and any that it gives lower the worst
  acceleration.
- The search chooses the best on its shortlist of designs that it has checked in full. If any of them
  passes, that's the one with the fewest plates, and then the fewest dampers. You get those dampers,
  unless they don't lower the worst acceleration.

These things are only tested:
- The frequencies match textbook values, and the accelerations and travel are within 1% of an exact
  beam's. That's on generated decks of up to three spans, and for the accelerations, one of eight.
- No case between the checked ones is worse. The program climbs to the top of each peak, and on
  generated decks a blind hunt finds no acceleration or travel that's over 0.1% higher.
- The search finds a passing design, and a light one, with no plate to spare.
- The shortlist goes by your limit and allowance, and keeps its designs to the end. The chosen one
  has its springs and dashpots rounded to nearby values, and a pass still holds when it's checked
  again for the report.
- The input is read correctly, a bad bridge is refused, and a good one isn't.
- The report's numbers are those that were checked, and the printed dampers get the same answer when
  they're entered as your own.

Every run also checks the input's ranges, and that each acceleration is a finite number.
[NOTES.md](NOTES.md) has the detailed rules, including the steps between the checked cases.
