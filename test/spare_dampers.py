#!/usr/bin/env python3
"""On drawn decks, $PROGRAM can't be made to hang the same plates in fewer dampers, by listing fewer
points."""
import itertools
import random

from decks import check_all, on_pins, run

POINTS = [9.7, 16.3, 29.7, 36.3]


def faults_of(seed):
    rng = random.Random(seed)
    bridge = on_pins(43, [3, 23, 43], rng.randint(36, 50) * 1e6, 150, 1.5, rng.choice([0.48, 0.5, 0.52]), POINTS, 25)
    answer = run(bridge, 40)
    assert answer.passes
    for points in itertools.combinations(POINTS, len(answer.dampers) - 1):
        other = run(bridge, 40, mounting_points_m=points)
        if other.passes and other.plates == answer.plates:
            yield f"seed {seed}: it hangs {answer.plates} plates in {len(answer.dampers)} dampers, but passes on {points}"


check_all(faults_of, range(12))
