# Notes

## Open questions
- **How many people are walking?** The spec gives walking rates but no load. The program takes one
  harmonic force, which stays on the worst spot until the motion is steady. It's one 700 N walker
  unless the designer gives other forces. There's no model of a crowd, or of sideways sway.
- **Are the listed rates the only ones to check?** A sharp resonance can hide between two of them,
  and an optimizer would learn to hide it there. So the rates between the slowest and the fastest
  are checked too, which can fail a design that meets the limit at the listed ones.
- **What is optimized?** The program looks for the fewest plates that pass, and then for the fewest
  dampers. It doesn't spend the rest of the allowance on a margin: for that, lower the limit.
- **Is partial snow a case?** The spec names bare and snow-laden, so only those two are checked.

## Rules that must always hold
1. A design passes only if it meets the limit at every checked walking rate, both bare and
   snow-laden.
2. Every walking rate that I list is checked, and no resonance hides between two of them.
3. Dampers go only at my mounting points, one per point.
4. Dampers are made of whole plates, and never of more in all than I allow.
5. The dampers that are printed are the ones that were checked, so if I build them, I get the
   accelerations that are printed.
6. The frequencies and accelerations are those of the deck that I entered.
7. A deck that's already comfortable gets no dampers, and dampers never make its worst case worse.
