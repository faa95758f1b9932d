# footbridge

Finds which of a light footbridge's vibration modes walkers can excite. It then places and tunes
hanging masses, with as few weight plates as it can, so that the deck stays comfortable both bare
and under snow.

    stet build -o tmp/footbridge
    tmp/footbridge examples/gorge.json

That prints [examples/gorge.txt](examples/gorge.txt): the modes, the dampers, the acceleration
before and after at each walking rate, and a verdict. Here 80 kg takes the deck from 3.145 m/s² to
0.648:

    Dampers: 4 plates of the 24 allowed, 80 kg in all
      at m  plates  kg  spring N/m  dashpot N·s/m  tuned to Hz  damping %
      10.5       2  40        5667          52.58        1.894        5.5
        14       1  20        4410          16.54        2.363        2.8
      17.5       1  20        3947          17.98        2.236        3.2

It exits with 0 if the design passes, 1 if it found none that does, 2 for bad input and 3 if its
output was lost. `-` in place of the file reads standard input.

## The input

Start from [examples/gorge.json](examples/gorge.json). Positions are measured from the deck's left end.

| Field | What it is |
|-|-|
| `deck.length_m` | The whole length, with any overhangs |
| `deck.stiffness_n_m2` | The vertical bending stiffness EI, in N·m² |
| `deck.mass_kg_per_m`, `deck.snow_kg_per_m` | The deck's own mass, and the snow that's added to it |
| `deck.damping_percent` | Every mode's damping, from 0.1 to 50% of critical |
| `deck.supports` | Each has `at_m`, and a `kind` of `pinned` or `clamped` |
| `walking.rates_hz` | Steps per second, from 0.1 to 10. The rates between them are checked too |
| `walking.harmonics_n` | Optional. The force at the walking rate, at twice it, and so on. The default, `[280, 70]`, is one walker |
| `limit_m_per_s2` | The largest comfortable acceleration |
| `hardware.mounting_points_m` | Where a damper may hang |
| `hardware.plate_kg`, `hardware.max_plates` | One plate's mass, and how many all the dampers may have together |

## The model

The deck is a uniform beam that bends vertically. An acceleration is the steady peak at the worst
place on the deck, with the walker at the worst place, and with the harmonics' amplitudes added. The
dampers are coupled to every mode that's kept, which is all of them up to at least ten times the
fastest force.

A design can sit right at the limit, and has no margin for a deck that's stiffer or softer than the
one entered. The search is local, so a lighter design may exist, and FAIL doesn't prove that none
can pass. On four cores, a typical deck of up to three spans needs under five seconds, one of eight
half a minute, and one of 22, which is about the most that's accepted, ten minutes.

## What's proved, and what's tested

Proved, for every design that the program returns:
- It passes exactly when the computed acceleration is within the limit at every checked walking
  rate, both bare and snow-laden. Every rate that you list is checked.
- Dampers are only at your mounting points, one per point. Each is a whole number of plates, and
  together they have no more than you allow.
- A deck that passes as it is gets no dampers. Any dampers lower the worst computed acceleration.

Only tested:
- The frequencies and accelerations themselves, and picking the worst of them. They're compared with
  textbook values, and with two separate models of one and two spans, to within 2%.
- That the worst case between the checked rates is within 1% of the worst one at them.
- That the search finds a passing design, and a light one.
- Reading the input, the printed report and the exit code. One test rebuilds the printed dampers in
  a separate model, and checks the printed accelerations against it.

Checked on every run: the input's ranges, and that every acceleration is a finite number.
