#!/usr/bin/env python3
"""On drawn decks with one mounting point, a larger allowance gets as good an answer from $PROGRAM."""
import math
import random

from decks import check_all, on_pins, run


def is_as_good(answer, other):
    if other.passes:
        return answer.passes and answer.plates <= other.plates

    # A FAIL may give up 1% for a lighter design, and needn't have chased a gain of under 1%.
    return answer.passes or answer.worst <= 1.01 * 1.01 * other.worst + 0.001


def faults_of(seed):
    rng = random.Random(seed)
    left, span, mass = rng.choice([0, 2, 3]), rng.randint(8, 22), rng.choice([150, 250, 320])
    stiffness = round(mass * (rng.uniform(1.3, 2.8) * 2 / math.pi * span**2) ** 2)
    point = round(left + span * rng.uniform(0.15, 0.85), 1)
    step = rng.choice([None, None, 1000, 5000, 10000, 50000])
    length, damping, plate_kg = left + span + rng.choice([0, 3, 4]), rng.choice([1, 2]), rng.choice([1, 5, 10, 25])
    bridge = on_pins(length, [left, left + span], stiffness, mass, damping, 0.001, [point], plate_kg, step=step)

    # The limit is near what some allowance can just reach.
    bridge["limit_m_per_s2"] = round(run(bridge, rng.choice([5, 20, 80])).worst * rng.uniform(0.95, 1.05), 3)
    answers = {allowed: run(bridge, allowed) for allowed in [5, 20, 80, 500, 10**9]}
    for plates in {answer.plates for answer in answers.values() if answer.passes and answer.plates > 0}:
        answers.update({allowed: run(bridge, allowed) for allowed in [plates - 1, plates, plates + 1]})

    for allowed, answer in answers.items():
        for other in answers.values():
            if other.plates <= allowed and not is_as_good(answer, other):
                yield f"seed {seed}: {allowed} allowed gives {answer}, though there's room for {other}"


check_all(faults_of, range(40))
