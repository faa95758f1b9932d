# Notes

## Open questions
None.

## Rules that must always hold
1. If it says PASS, the deck with the printed dampers meets the limit at every walking rate that I
   list or that's between two of them, under any even snow from none to what I entered, and at every
   stiffness within my tolerance. No peak hides between two rates, two loads or two stiffnesses.
2. Dampers go only at my mounting points, one per point. They're made of whole plates, and never of
   more in all than I allow.
3. The dampers that are printed are the ones that were checked. If I build them, I get the
   accelerations that are printed, and none travels further than is printed.
4. If I enter my own dampers, exactly those are checked and printed, even if they're needless or make
   things worse. If I enter a printed design, I get the same accelerations, travel and exit code.
5. The tables' frequencies and accelerations, and the line on part of the snow, are those of the deck
   that I entered, whatever my tolerance.
6. The search gives no dampers to a deck that's comfortable at every rate, load and stiffness that
   counts, and its dampers never make the worst over all of those worse.
7. The search gives me the best design that it checked. So if it has checked one that passes within
   my allowance, I'm given one that passes.
8. With a spring step, every spring that the search gives me is a whole multiple of it, and at least
   one step.
9. Listing a mounting point that's right over a support never changes the search's design. My own
   dampers may hang there.
10. If the search passes, I can't take a plate off one damper, keep the springs and dashpots, and
    still pass. With 400 plates or more, that's half a percent of them, rounded down.

## Other rules

### The input
- Lengths, the plate's mass and the limit have at most three decimal places, and a whole number is
  refused if it's written as `100.0`. Other ranges are in src/bridge.stet, and are far wider than a
  real bridge needs.
- An unknown field, a repeated support or mounting point, and a deck that isn't held are refused. So
  is a bad spring step, even where there would be no search.
- A null step, or a null list of my own dampers, is the same as none.
- A deck that needs over 400 beam elements is refused, since its time grows with their cube. That's
  over about 22 spans, however short and stiff they are, or a stiffness that's in the wrong units.

### What's checked
- Snow adds mass but no stiffness. A stiffness is off by the same amount all along the deck. The
  entered damping ratio holds under any snow, and at any stiffness.
- The checked rates are the listed ones, each resonance among them, a sweep whose step is a quarter
  of the deck's damping ratio, or 0.5% if that's less, and the top of each peak that those show,
  with the dampers and without.
- Between no snow and all of it, the sweep's rates are checked under loads that each add 4% to the
  deck's mass. The slowest and fastest rates are checked under loads that each add twice the sweep's
  step. Every peak that those show is then followed to its top, in both rate and load.
- With a tolerance, those checks are repeated from the softest deck to the stiffest, in steps of 4%,
  or of 25% for the sweep's rates under part of the snow. Bare and snow-laden, the slowest and
  fastest rates are also checked at stiffnesses that are twice the sweep's step apart. Every peak is
  then followed to its top, in rate, load and stiffness.
- An acceleration equal to the limit passes.

### The dampers
- A damper's mass is just its plates.
- The search's dampers have the same ranges of tuning and damping as my own, with a step too. So it
  hangs none that's so light that one step would tune it to about 1000 Hz or more.
- With no step, the search's springs and dashpots are rounded to four digits before they're checked.
- If nothing passes, the lightest design that's within 1% of the quietest one found is printed.

### The report
- Accelerations are rounded up, and a travel is rounded up to a millimetre.
- The modes are listed as far as the first that's too high for any harmonic, on the softest deck.
  "m/s² alone" is a mode's own steady response, at the rate nearest to its resonance.
- A mode is excitable if a harmonic of some rate from the slowest to the fastest is at its frequency.
  One that's just outside is marked "no", but still counts in every acceleration. A snow-laden
  one that's only excitable under a lighter load, or none, is marked "only under less snow". One
  that would be marked "no", but not at some other stiffness within the tolerance, is marked "only
  at another stiffness".
- The table of accelerations has columns for no snow and the full load, and rows for the listed rates
  and the worst rate of each column.
- With snow above 0, a line under it gives the worst under any part of the snow, which covers those
  two. If a load between them is worse than both, the verdict names it, to the nearest kg/m.
- With a tolerance above 0, a last line gives the worst at any stiffness and load. If its "after"
  prints higher than the worst at the entered stiffness, the verdict names that stiffness, to the
  nearest percent. That can be "0% softer" or "0% stiffer".
- A rate counts once among the rates checked, under however many loads and stiffnesses. Of the tops
  under part of the snow, only the worst adds its rate to that count. Those at other stiffnesses
  add none.
