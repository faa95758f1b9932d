#!/usr/bin/env python3
"""On decks that mislead a local search, $PROGRAM does as well as a design that's known to pass, with
any allowance that has room for it."""
from decks import check_all, on_pins, run

# Each has a deck, the allowances to try, and the position, plates, spring and dashpot of each damper.
KNOWN = [
    (
        on_pins(21, [0, 17], 1.6e7, 150, 1, 0.7, [8.5], 25),
        [24, 100, 131, 200, 400, 1000],
        [(8.5, 18, 174300, 390)],
    ),
    (
        on_pins(30, [3, 17, 30], 8.8e6, 250, 0.5, 0.5, [10, 23.5], 10),
        [67, 150],
        [(10, 14, 102900, 320.1), (23.5, 26, 41860, 689.6)],
    ),
    (
        on_pins(17, [0, 8, 17], 5.4e6, 250, 1, 0.25, [4, 12.5], 5),
        [400, 1000],
        [(4, 36, 123500, 1362), (12.5, 164, 143000, 3988)],
    ),
    (
        on_pins(32, [3, 20, 32], 1.3e7, 250, 2, 0.35, [11.5, 26], 10),
        [100, 200, 300],
        [(11.5, 37, 229800, 1021), (26, 33, 79060, 1036)],
    ),
    (
        on_pins(12, [0, 12], 1.6e7, 320, 1, 1.5, [6], 5, step=5000),
        [8, 24],
        [(6, 5, 5000, 14.14)],
    ),
    (
        on_pins(12, [0, 12], 1e7, 320, 1, 1.5, [6], 1, step=5000),
        [38, 60],
        [(6, 34, 5000, 67.6)],
    ),
    (
        on_pins(35.2, [4.4, 30.2], 5.1e8, 370, 3, 0.7, [10.3], 5, rates=[3.2, 1.25, 2.17], step=2000),
        [8, 60],
        [(10.3, 7, 10000, 46.24)],
    ),
    (
        on_pins(18, [3, 18], 1.2e7, 250, 0.5, 0.25, [0, 8, 18], 20),
        [40],
        [(0, 9, 107600, 783.1), (8, 27, 86380, 2783)],
    ),
    (
        on_pins(43, [3, 23, 43], 3e7, 150, 1.5, 0.7, [9.7, 16.3, 29.7, 36.3], 25, snow=40),
        [40],
        [(9.7, 2, 6443, 94.16), (29.7, 3, 8115, 96.3), (36.3, 1, 5383, 23.36)],
    ),
]


def faults_of(case):
    bridge, allowances, dampers = case
    fields = ["at_m", "plates", "spring_n_per_m", "dashpot_n_s_per_m"]
    known = run(bridge, 10**9, dampers=[dict(zip(fields, damper)) for damper in dampers])
    assert known.passes
    for allowed in [known.plates, *allowances, 10**9]:
        answer = run(bridge, allowed)
        if not answer.passes or answer.size > known.size:
            yield f"{known.size} passes on {bridge['deck']['length_m']} m, but {allowed} allowed gives {answer}"


check_all(faults_of, KNOWN)
