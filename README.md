# footbridge

Finds which of a light footbridge's vibration modes walkers can excite. It then places and tunes
hanging masses, with as few weight plates as it can, so that the deck stays comfortable bare and
under any depth of snow, even if it isn't quite as stiff as you calculated. It can check dampers of
your own instead.

    stet build -o tmp/footbridge
    tmp/footbridge examples/gorge.json

That prints [examples/gorge.txt](examples/gorge.txt): the modes, the dampers, the acceleration
before and after at each walking rate, the worst under any part of the snow, and a verdict. Here
100 kg takes the deck from 3.146 m/s² to 0.676:

    Dampers: 5 plates of the 24 allowed, 100 kg in all
      at m  plates  kg  spring N/m  dashpot N·s/m  tuned to Hz  damping %  travel mm
      10.5       2  40        5740           54.6        1.907        5.7         35
        14       2  40        7327          71.62        2.154        6.6         24
      17.5       1  20        4395          19.26        2.359        3.2         38

The travel is how far a damper's plates move relative to the deck, each way from rest, at the worst
rate, load and stiffness for it. With a tolerance of 10% on its stiffness, this deck takes 6 plates.

It exits with 0 if the design passes, 1 if it found none that does or your own fails, 2 for bad
input and 3 if its output was lost. `-` in place of the file reads standard input.

## The input

Start from [examples/gorge.json](examples/gorge.json). Positions are measured from the deck's left end.

| Field | What it is |
|-|-|
| `deck.length_m` | The whole length, with any overhangs |
| `deck.stiffness_n_m2` | The vertical bending stiffness EI, in N·m² |
| `deck.stiffness_tolerance_percent` | Optional. A whole number from 0, the default, to 30. Every stiffness from that much below to that much above counts |
| `deck.mass_kg_per_m`, `deck.snow_kg_per_m` | The deck's own mass, and the most snow that it carries. Every even load from 0 up to that counts |
| `deck.damping_percent` | Every mode's damping, from 0.1 to 50% of critical |
| `deck.supports` | Each has `at_m`, and a `kind` of `pinned` or `clamped` |
| `walking.rates_hz` | Steps per second, from 0.1 to 10. The rates between them are checked too |
| `walking.harmonics_n` | Optional. The force at the walking rate, at twice it, and so on. The default, `[280, 70]`, is one walker |
| `limit_m_per_s2` | The largest comfortable acceleration |
| `hardware.mounting_points_m` | Where a damper may hang |
| `hardware.plate_kg`, `hardware.max_plates` | One plate's mass, and how many all the dampers may have together |
| `hardware.spring_step_n_per_m` | Optional. A whole number from 1 to 1,000,000. Each spring that the search gives is then a whole multiple of it, and at least one step |
| `hardware.dampers` | Optional. Your own dampers, which are checked in place of a search. Each has `at_m`, `plates`, `spring_n_per_m` and `dashpot_n_s_per_m`. An empty list checks the deck alone |

Your own dampers have to be at mounting points, one per point, within `max_plates`. Each has to be
tuned to 0.01 to 1000 Hz, with damping that prints as 2.0 to 40.0%. Their springs needn't be on a step.

With a step, each spring is rounded up or down, and printed in full. The dashpots are tuned to suit
those springs, and keep their four digits. Coarse steps can cost plates: the example takes 5 in steps
of 100, 6 in steps of 500, and 8 in steps of 10,000.

## The model

The deck is a uniform beam that bends vertically. An acceleration is the steady peak at the worst
place on the deck, with the walker at the worst place, and with the harmonics' amplitudes added. The
dampers are coupled to every mode that's kept, which is all of them up to at least ten times the
fastest force, at the entered stiffness. The faster modes count as a spring, which matters to a heavy
damper near a support.

With a tolerance, the verdict and the search go by the worst at any stiffness within it, which a line
under the accelerations gives. The tables' frequencies and accelerations stay those of the entered
stiffness.

A PASS is for one walker of 700 N, unless you give other forces, and for even snow. There's no crowd,
and no sideways sway. A design can sit right at the limit. It has no margin on the springs, the deck's
mass or the walking rates, or for a deck that's stiffer or softer than your tolerance allows. For a
margin, lower the limit. Neither the verdict nor the search looks at the dampers' travel, a spring's
stretch at rest, or whether the deck can bear the dampers' weight, which only your allowance limits.

## The search

The search grows a design plate by plate, and trims it. It then explores from a few hundred scattered
weights, tunings and points, and pares down the best design that it has checked. So you can enter a
generous allowance. If it passes, you can't take a plate off one damper, keep the springs and dashpots,
and still pass. With 400 plates or more, it may stop at half a percent of them. It ignores a mounting
point that's right over a support, though your own dampers may hang there.

It's still a local search, so a lighter design may exist, and FAIL doesn't prove that none can pass.
- With one mounting point, a larger allowance should give an answer that's as good. That's tested and
  not proved. Right at the limit it can take about half a percent more plates, as on 1 of 600 generated
  decks, and a FAIL can be up to 2% louder.
- With several points, another allowance, or a shorter list of points, can give a design that's a few
  percent lighter or has a damper fewer. An allowance that only just has room for a passing design can
  give FAIL. In about 1% of 1,100 searches on generated decks, another allowance found a better design
  that would have fitted, mostly with three or four points.
- It explores designs of up to four dampers. One that needs more comes only from growing and trimming,
  which can miss a much lighter tuning.
- It explores from fewer starts if each takes long to score, as with a very wide range of rates.

These times are on four cores, and leave out the exploring. On a small deck that usually adds under a
second, and seldom over two. On a large one it adds about a fifth. The first two rows are from 60 generated decks of up to three spans,
with 40 to 330 kg/m of snow, of which the slowest have little damping and need several dampers.

| Deck | With snow | With none |
|-|-|-|
| Up to three spans, typically | under a second | under a second |
| Up to three spans, the slowest | 15 seconds | 3 seconds |
| Eight spans | 50 seconds | 10 seconds |
| 22 spans, which is about the most that's accepted | 26 minutes | not measured |

A tolerance takes longer. These are from 60 other decks of up to three spans, most of them with as
much snow, and at 30% from just the first 30 of them. The slowest at 10% was the only one to take
over 31 seconds. It has three spans, 0.5% of damping and snow that outweighs it, and nothing passes.

| Deck | No tolerance | 10% | 30% |
|-|-|-|-|
| The example | 0.3 seconds | 2 seconds | 3 seconds |
| Up to three spans, typically | under a second | 1 second | 4 seconds |
| Up to three spans, the slowest | 19 seconds | 93 seconds | 39 seconds, without that deck |
| Eight spans, with snow | 50 seconds | 2 minutes | not measured |

Checking your own dampers at 30% takes 45 seconds on eight spans, and over ten minutes on 22.

A spring step usually takes little longer. Over 60 generated decks, steps of 1 to 50,000 added at most
a third to the total time. Steps of 100 added 40% on eight spans and 70% on 22, where the search went
on to lighter designs than it finds without them.

A strict limit with dozens of mounting points, a very wide range of rates, or snow that far outweighs
the deck can take minutes on any deck.

## What's proved, and what's tested

The proofs stop at the physics: they don't say that a computed frequency, acceleration or travel is
right. They cover the rates, loads and stiffnesses that are checked, and finding the peaks between
those is only tested. They begin with the bridge as it was read, and of the printed text they cover
only PASS and FAIL.

Proved about the verdict, for the search's dampers and for your own:
- A design passes exactly when its computed acceleration is within the limit in every case that was
  checked. A case is one walking rate, snow load and stiffness.
- The accelerations before and after are those computed without the dampers and with them. The
  design's worst is the largest in any checked case.
- The model has each force that you list, once, at its own multiple of the walking rate.
- The report ends with PASS if the design passes, and FAIL if it doesn't. The exit code is 0 or 1 to
  match, or 3 if the report couldn't be written. A bridge that's refused gives 2.

Proved about which cases are checked:
- Every rate that you list is checked, bare and snow-laden. So is every rate between them that puts a
  harmonic on one of the deck's computed frequencies, and a sweep from the slowest to the fastest.
  Its step is at most a quarter of the deck's damping ratio, and at most 0.5%.
- All of those rates are checked under part of the snow too. Each load adds at most 4% to the mass
  of the deck and its snow.
- With a tolerance, they're checked from the softest deck to the stiffest. The steps are at most 4%
  bare and snow-laden, and at most 25% under part of the snow.
- The slowest and fastest rates get finer steps, of at most twice the sweep's. They're checked at
  loads that close, for stiffnesses at most 4% apart. Bare and snow-laden, they're also checked at
  stiffnesses that close.
- No rate outside your range counts, and no stiffness outside your tolerance.

Proved about the dampers:
- They're only at your mounting points, one per point. Each is a whole number of plates, and together
  they have no more than you allow.
- If you enter your own and they aren't refused, there's no search, and the design has exactly those
  positions, plates, springs and dashpots.
- No damper's computed travel is above the figure that's found for it, at any of the rates and loads
  above, wherever the model puts the walker. With a tolerance, that's at the stiffnesses in its steps,
  which may skip the one that you entered.

Proved about the search:
- It hangs no damper right over a support.
- It gives no dampers to a deck that's within the limit in every checked case. Any that it gives
  lower the worst acceleration.
- With a step, every spring that it gives is a whole multiple of the step, and at least one step.
- It chooses the best on its shortlist of designs that it has checked in full. If any of them passes,
  that's the one with the fewest plates, and then the fewest dampers. Otherwise it's within 1% of the
  quietest. It's only tested that the shortlist goes by your limit and allowance, and keeps its
  designs to the end.
- You get the dampers that it chose, unless they don't lower the worst acceleration. They're checked
  again for the report, at a few more rates. It's only tested that they still pass there, and that
  their springs and dashpots are rounded to nearby values.

Only tested:
- The frequencies, modal masses and accelerations, and finding the worst place on the deck. They're
  compared with textbook values, and with an exact beam on generated decks: cantilevers, and up to
  three unequal spans with pins, clamps and overhangs. With up to six harmonics, or with dampers of
  up to ten tonnes beside a support, the accelerations agree to within 1%. One deck of eight spans is
  compared too, and none with more.
- That no rate between the checked ones is worse. The program looks for the top of each peak, since
  heavy dampers can make a very sharp one. With dampers of up to 50 tonnes on generated decks, a far
  finer sweep finds nothing over 0.1% higher.
- That no load between the checked ones is worse. The program climbs from each peak to its top, in
  both rate and load. On generated decks, with drawn dampers and with the search's own, a blind hunt
  over rates and loads finds nothing over 0.1% higher. Without dampers, the top and its load match
  the textbook's.
- That no stiffness between the checked ones is worse. The climbs go in rate, load and stiffness at
  once, and a blind hunt over all three finds nothing over 0.1% higher. Without dampers, the top and
  its stiffness match the textbook's. Up to 30% off, the accelerations agree with an exact beam of
  that stiffness to within 1%.
- That no damper travels further than is printed. The travel agrees with the exact beam's to within
  1%, and a blind hunt over rates, loads and stiffnesses finds nothing over 0.1% further.
- That the printed dampers are accepted as your own, and get the same accelerations, travel and exit
  code. Every generated report is entered again.
- That the search finds a passing design, and a light one, with damping of 2 to 40%, in steps or
  not. Nine decks that mislead a local search get a known design's plates or fewer, with allowances up
  to a billion. On generated decks, a larger allowance is as good with one mounting point, and leaving
  out some of four points saves no damper.
- That a PASS has no plate that can just be taken off, and that listing a point over a support doesn't
  change the design.
- Reading the input and its limit, that a valid bridge isn't refused, that a damper's tuning or
  damping is refused if it's out of range, and the numbers in the report. Those include the load and
  stiffness that its verdict names, which modes are excitable, and that the tables and the line on
  part of the snow are those of the entered stiffness.
  Tests read generated reports back, compare their dampers and accelerations with those that were
  checked, and build the dampers on the exact beam. Dampers of up to 100 million plates are read
  back too.

Checked on every run: the input's ranges, that every acceleration is a finite number, that no
travel is a NaN, and that the search's design has your mounting points that aren't over a support, your plates' mass and your
spring step.
