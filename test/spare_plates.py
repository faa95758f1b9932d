#!/usr/bin/env python3
"""On drawn decks, no PASS from $PROGRAM still passes with a plate taken off one of its dampers."""
import math
import random

from decks import check_all, on_pins, run


def faults_of(seed):
    # The first mode is near the slowest rate, and an overhang brings others near the second
    # harmonic. Quite different tunings are then about as good, which can mislead a search.
    rng = random.Random(seed)
    span, mass = rng.randint(12, 20), rng.choice([150, 250])
    stiffness = round(mass * (rng.uniform(1.5, 1.9) * 2 / math.pi * span**2) ** 2)
    points = [span / 2, span / 4][: 1 + seed % 2]
    step = rng.choice([None, None, 1000])
    bridge = on_pins(span + rng.randint(2, 4), [0, span], stiffness, mass, 1, 0.001, points, rng.choice([10, 25]), step=step)
    allowed = rng.randint(50, 500)
    bridge["limit_m_per_s2"] = round(run(bridge, allowed).worst * rng.uniform(1, 1.1), 3)

    answer = run(bridge, allowed)
    for hung in answer.dampers if answer.passes else []:
        left = hung["plates"] - max(answer.plates // 200, 1)
        others = [each for each in answer.dampers if each is not hung]
        lighter = run(bridge, allowed, dampers=others + [{**hung, "plates": left}] * (left > 0))
        if lighter and lighter.passes:
            yield f"seed {seed}: it hangs {answer.plates} plates, but passes with fewer at {hung['at_m']} m"


check_all(faults_of, range(40))
