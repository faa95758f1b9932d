#!/usr/bin/env python3
"""Builds the dampers that $PROGRAM prints, in a separate model, and checks what it says of them.

The decks have one span or two equal ones, whose modes are known exactly. This model keeps more of
them than the program does, and sweeps the rates, the snow and the stiffness on grids of its own.
"""
import json
import math
import os
import re
import subprocess


def exact_modes(span, span_count):
    """Returns (wavenumber, shape) pairs. Each shape's square integrates to 1."""
    length = span * span_count
    modes = [(n * math.pi / span, lambda x, n=n: math.sin(n * math.pi * x / span)) for n in range(1, 9)]
    if span_count == 2:
        # In the symmetric modes, each span acts as if it were clamped at the middle pier.
        for n in range(1, 9):
            root = (n + 0.25) * math.pi
            for _ in range(20):
                root = n * math.pi + math.atan(math.tanh(root))

            def shape(x, root=root):
                t = root * min(x, length - x) / span
                return math.sin(t) - math.sin(root) / math.sinh(root) * math.sinh(t)

            modes.append((root / span, shape))

    def normalized(shape):
        norm = math.sqrt(sum(shape((i + 0.5) * length / 2000) ** 2 for i in range(2000)) * length / 2000)
        return lambda x: shape(x) / norm

    return [(wavenumber, normalized(shape)) for wavenumber, shape in modes]


def flexibilities(bridge, kg_per_m, wavenumbers, places, dampers, omega, rows=None):
    """The motion at each place, or at the first few, for a newton at each. The dampers hang from the first places."""
    deck = bridge["deck"]
    gains = []
    for wavenumber in wavenumbers:
        natural = wavenumber**2 * math.sqrt(deck["stiffness_n_m2"] / kg_per_m)
        friction = 2j * deck["damping_percent"] / 100 * natural * omega
        gains.append(1 / (kg_per_m * (natural**2 - omega**2 + friction)))

    motions = [[g * a for g, a in zip(gains, place)] for place in places[:rows]]
    table = [[sum(q * b for q, b in zip(motion, place)) for place in places] for motion in motions]
    for d, (_, _, kg, spring, dashpot) in enumerate(dampers):
        link = spring + 1j * omega * dashpot
        stiffness = -(omega**2) * kg * link / (link - omega**2 * kg)
        factor = stiffness / (1 + stiffness * table[d][d])
        table = [[h - row[d] * factor * to for h, to in zip(row, table[d])] for row in table]

    return table


def peaks(bridge, kg_per_m, modes, dampers, rates, parts):
    """The largest acceleration at each rate, among places that divide the deck into equal parts."""
    length = bridge["deck"]["length_m"]
    positions = [damper[0] for damper in dampers] + [length * i / parts for i in range(parts + 1)]
    places = [[shape(x) for _, shape in modes] for x in positions]
    wavenumbers = [wavenumber for wavenumber, _ in modes]
    for rate in rates:
        omega = 2 * math.pi * rate
        first, second = (flexibilities(bridge, kg_per_m, wavenumbers, places, dampers, n * omega) for n in (1, 2))
        pairs = zip(sum(first, []), sum(second, []))
        yield max(280 * omega**2 * abs(a) + 70 * (2 * omega) ** 2 * abs(b) for a, b in pairs)


def worst(bridge, kg_per_m, modes, dampers, steps=200):
    rates = [1.6 + 0.8 * step / steps for step in range(steps + 1)]
    rough = list(peaks(bridge, kg_per_m, modes, dampers, rates, 24))

    # So few places can miss a crest by 2%, so the highest are looked at again.
    highest = [rate for rate, peak in zip(rates, rough) if peak >= 0.97 * max(rough)]
    return max(peaks(bridge, kg_per_m, modes, dampers, highest, 48))


def travels(bridge, kg_per_m, modes, dampers, steps):
    """How far each damper's plates move relative to the deck, in mm, at the worst rate and place."""
    length = bridge["deck"]["length_m"]
    positions = [damper[0] for damper in dampers] + [length * i / 24 for i in range(25)]
    places = [[shape(x) for _, shape in modes] for x in positions]
    wavenumbers = [wavenumber for wavenumber, _ in modes]
    furthest = [0] * len(dampers)
    for step in range(steps + 1):
        omega = 2 * math.pi * (1.6 + 0.8 * step / steps)
        first, second = (
            flexibilities(bridge, kg_per_m, wavenumbers, places, dampers, n * omega, len(dampers)) for n in (1, 2)
        )
        for d, (_, _, kg, spring, dashpot) in enumerate(dampers):
            slow, fast = (abs(kg * w**2 / (spring - kg * w**2 + 1j * w * dashpot)) for w in (omega, 2 * omega))
            metres = max(280 * slow * abs(a) + 70 * fast * abs(b) for a, b in zip(first[d], second[d]))
            furthest[d] = max(furthest[d], 1000 * metres)

    return furthest


def built(bridge, percent):
    """The bridge, if its deck turns out this much stiffer."""
    deck = bridge["deck"]
    return {**bridge, "deck": {**deck, "stiffness_n_m2": deck["stiffness_n_m2"] * (1 + percent / 100)}}


def run_on(bridge):
    return subprocess.run([os.environ["PROGRAM"], "-"], input=json.dumps(bridge), capture_output=True, encoding="utf-8")


def check(span, span_count, stiffness, points, limit, max_plates, passes, tolerance=0):
    bridge = {
        "deck": {
            "length_m": span * span_count,
            "stiffness_n_m2": stiffness,
            "stiffness_tolerance_percent": tolerance,
            "mass_kg_per_m": 250,
            "snow_kg_per_m": 120,
            "damping_percent": 1.2,
            "supports": [{"at_m": span * i, "kind": "pinned"} for i in range(span_count + 1)],
        },
        "walking": {"rates_hz": [1.6, 2.4]},
        "limit_m_per_s2": limit,
        "hardware": {"mounting_points_m": points, "plate_kg": 12.5, "max_plates": max_plates},
    }
    run = run_on(bridge)
    print(run.stdout, run.stderr)
    _, damper_table, readings, verdict = run.stdout.split("\n\n")
    assert run.returncode == (0 if passes else 1)
    assert verdict.startswith("PASS" if passes else "FAIL")

    dampers = [[float(cell) for cell in line.split()[:5]] for line in damper_table.splitlines()[2:]]
    used = [damper[0] for damper in dampers]
    assert used and set(used) <= set(points) and len(set(used)) == len(used)
    assert all(plates.is_integer() and kg == 12.5 * plates > 0 for _, plates, kg, _, _ in dampers)
    assert sum(damper[1] for damper in dampers) <= max_plates

    lines = readings.splitlines()
    any_stiffness = lines.pop() if tolerance else None
    printed = [float(cell) for cell in lines[-2].replace("*", "").split()[1:]]
    modes = exact_modes(span, span_count)
    expected = [worst(bridge, kg_per_m, modes, hung) for kg_per_m in (250, 370) for hung in ([], dampers)]
    print("expected", expected)
    assert all(abs(a - b) <= 0.01 * b + 0.001 for a, b in zip(printed, expected, strict=True))

    # No load or stiffness is worse than the report says, and those that the verdict names are that bad.
    before, after = map(float, re.findall(r"\d+\.\d+", lines[-1]))
    assert before >= max(printed[0], printed[2]) and after >= max(printed[1], printed[3])
    assert all(worst(bridge, 250 + snow, modes, dampers, steps=50) <= 1.01 * after for snow in range(15, 120, 18))
    percents = sorted({tolerance * step / 2 for step in range(-2, 3)})
    states = [(built(bridge, percent), 250 + snow) for percent in percents for snow in range(0, 121, 10)]
    if tolerance:
        after = float(re.findall(r"\d+\.\d+", any_stiffness)[1])
        assert all(worst(*state, modes, dampers, steps=50) <= 1.01 * after for state in states[::4])

    load = verdict.splitlines()[1].split(", ")[1]
    off = re.search(r"(\d+)% (softer|stiffer)", verdict)
    percent = int(off[1]) * (-1 if off[2] == "softer" else 1) if off else 0
    snow = {"bare": 0, "snow-laden": 120}[load] if " " not in load else int(load.split()[1])
    assert abs(worst(built(bridge, percent), 250 + snow, modes, dampers) - after) <= 0.01 * after + 0.001
    assert (after <= limit) == passes

    # No damper travels further than is printed. This grid may fall a little short.
    found = [max(each) for each in zip(*(travels(*state, modes, dampers, steps=80) for state in states))]
    travel = [int(line.split()[7]) for line in damper_table.splitlines()[2:]]
    print("travel", found)
    assert all(mm <= 1.001 * shown and shown <= 1.02 * mm + 1 for mm, shown in zip(found, travel, strict=True))

    # Entered as the designer's own, they get the same tables and exit code.
    bridge["hardware"]["dampers"] = [
        {"at_m": at, "plates": int(plates), "spring_n_per_m": spring, "dashpot_n_s_per_m": dashpot}
        for at, plates, _, spring, dashpot in reversed(dampers)
    ]
    again = run_on(bridge)
    assert again.returncode == run.returncode and again.stdout.split("\n\n")[1:3] == [damper_table, readings]


check(26, 1, 2.3e8, [6.5, 13, 17.25], limit=0.5, max_plates=40, passes=True)
check(26, 1, 2.3e8, [6.5, 13, 17.25], limit=0.5, max_plates=3, passes=False)
check(26, 1, 2.3e8, [6.5, 13, 17.25], limit=0.5, max_plates=40, passes=True, tolerance=10)

# Walkers excite this soft deck's second mode, and their second harmonic excites its third.
check(40, 1, 7e7, [10, 20, 30, 35], limit=0.6, max_plates=40, passes=True)
check(24, 2, 1.3e8, [8, 12, 16, 36, 40], limit=0.5, max_plates=40, passes=True)
