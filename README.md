# footbridge

Finds which of a light footbridge's vibration modes walkers can excite. It then places and tunes
hanging masses, with as few weight plates as it can, so that the deck stays comfortable bare and
under any depth of snow.

    stet build -o tmp/footbridge
    tmp/footbridge examples/gorge.json

That prints [examples/gorge.txt](examples/gorge.txt): the modes, the dampers, the acceleration
before and after at each walking rate, the worst under any part of the snow, and a verdict. Here
100 kg takes the deck from 3.146 m/s² to 0.676:

    Dampers: 5 plates of the 24 allowed, 100 kg in all
      at m  plates  kg  spring N/m  dashpot N·s/m  tuned to Hz  damping %
      10.5       2  40        5740           54.6        1.907        5.7
        14       2  40        7327          71.62        2.154        6.6
      17.5       1  20        4395          19.26        2.359        3.2

It exits with 0 if the design passes, 1 if it found none that does, 2 for bad input and 3 if its
output was lost. `-` in place of the file reads standard input.

## The input

Start from [examples/gorge.json](examples/gorge.json). Positions are measured from the deck's left end.

| Field | What it is |
|-|-|
| `deck.length_m` | The whole length, with any overhangs |
| `deck.stiffness_n_m2` | The vertical bending stiffness EI, in N·m² |
| `deck.mass_kg_per_m`, `deck.snow_kg_per_m` | The deck's own mass, and the most snow that it carries. Every even load from 0 up to that counts |
| `deck.damping_percent` | Every mode's damping, from 0.1 to 50% of critical |
| `deck.supports` | Each has `at_m`, and a `kind` of `pinned` or `clamped` |
| `walking.rates_hz` | Steps per second, from 0.1 to 10. The rates between them are checked too |
| `walking.harmonics_n` | Optional. The force at the walking rate, at twice it, and so on. The default, `[280, 70]`, is one walker |
| `limit_m_per_s2` | The largest comfortable acceleration |
| `hardware.mounting_points_m` | Where a damper may hang |
| `hardware.plate_kg`, `hardware.max_plates` | One plate's mass, and how many all the dampers may have together |

## The model

The deck is a uniform beam that bends vertically. An acceleration is the steady peak at the worst
place on the deck, with the walker at the worst place, and with the harmonics' amplitudes added. The
dampers are coupled to every mode that's kept, which is all of them up to at least ten times the
fastest force. The faster modes count as a spring, which matters to a heavy damper near a support.

A design can sit right at the limit, and has no margin for a deck that's stiffer or softer than the
one entered. The search is local, so a lighter design may exist, and FAIL doesn't prove that none
can pass.

These times are on four cores. The first two rows are from 60 generated decks of up to three spans,
with 40 to 330 kg/m of snow, of which the slowest have little damping and need several dampers.

| Deck | With snow | With none |
|-|-|-|
| Up to three spans, typically | under a second | under a second |
| Up to three spans, the slowest | 15 seconds | 3 seconds |
| Eight spans | 50 seconds | 10 seconds |
| 22 spans, which is about the most that's accepted | 23 minutes | not measured |

A strict limit with dozens of mounting points, a very wide range of rates, or snow that far outweighs
the deck can take minutes on any deck.

## What's proved, and what's tested

Proved, for every design that the program returns:
- It passes exactly when the computed acceleration is within the limit wherever it was checked: at
  every checked walking rate, bare and snow-laden, and at each top that was found between those.
- Every rate that you list is checked. So is every rate between them that puts a harmonic on one of
  the deck's computed frequencies. No gap between checked rates is wider than a quarter of the
  deck's damping ratio, or than 0.5%. No rate outside your range is checked.
- Those rates are also checked under loads from no snow to all of it, with no gap of over 4% of the
  deck's mass. At the slowest and fastest rates, no gap is wider than half the damping ratio, or than
  1%. None of those accelerations is above the design's worst. Finding the tops between them is only
  tested.
- The model has each force that you list, once, at its own multiple of the walking rate.
- Dampers are only at your mounting points, one per point. Each is a whole number of plates, and
  together they have no more than you allow.
- The accelerations before and after are those computed without the dampers and with them, and the
  design's worst is the largest of them.
- A deck that's within the limit at every checked rate and load gets no dampers. Any dampers lower
  its worst computed acceleration over all of those.
- The search chooses the best design that it has checked in full within your allowance. If any of
  them passes, that's the one with the fewest plates, and then the fewest dampers. Otherwise it's
  within 1% of the quietest.
- The design has the very plates and tunings that the search chose, at the same points. They're left
  off only if they don't lower the worst acceleration.
- The report ends with a verdict that says PASS if the design passes, and FAIL if it doesn't. The
  exit code is then 0 or 1 to match, or 3 if the report couldn't be written. A bridge that's refused
  gives 2.

The proofs stop at the physics: they don't say that a computed frequency or acceleration is right.
They begin with the bridge as it was read, and of the printed text they cover only PASS and FAIL.

Only tested:
- The frequencies, modal masses and accelerations, and finding the worst place on the deck. They're
  compared with textbook values, and with an exact beam on generated decks: cantilevers, and up to
  three unequal spans with pins, clamps and overhangs. With up to six harmonics, or with dampers of
  up to ten tonnes beside a support, the accelerations agree to within 1%. One deck of eight spans is
  compared too, and none with more.
- That no rate between the checked ones is worse. The program looks for the top of each peak, since
  heavy dampers can make a very sharp one. With dampers of up to 50 tonnes on generated decks, a far
  finer sweep finds nothing over 0.1% higher.
- That no load between the checked ones is worse. The program climbs from each peak to its top, in
  both rate and load. On generated decks, with drawn dampers and with the search's own, a blind hunt
  over rates and loads finds nothing over 0.1% higher. Without dampers, the top and its load match
  the textbook's.
- That the search finds a passing design, and a light one, with damping of 2 to 40%.
- Reading the input and its limit, that a valid bridge isn't refused, and the numbers in the report,
  with the load that its verdict names and which modes are excitable.
  Tests read generated reports back, compare their dampers and accelerations with those that were
  checked, and build the dampers on the exact beam. Dampers of up to 100 million plates are read
  back too.

Checked on every run: the input's ranges, that every acceleration is a finite number, and that the
search's design has your mounting points and your plates' mass.
