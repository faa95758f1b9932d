#!/usr/bin/env python3
"""Builds the dampers that $PROGRAM prints, in a separate model, and checks what it says of them.

The decks have one span or two equal ones, whose modes are known exactly. This model keeps more of
them than the program does, and sweeps the rates, the snow and the stiffness on grids of its own.
"""
import math
import re

from decks import on_pins, report_on

MASS, SNOW, PLATE_KG = 250, 120, 12.5


def exact_modes(span, span_count):
    """Returns (wavenumber, shape) pairs. Each shape's square integrates to 1."""
    length = span * span_count
    modes = [(n * math.pi / span, lambda x, n=n: math.sin(n * math.pi * x / span)) for n in range(1, 9)]
    if span_count == 2:
        # In the symmetric modes, each span acts as if it were clamped at the middle pier.
        for n in range(1, 9):
            root = (n + 0.25) * math.pi
            for _ in range(20):
                root = n * math.pi + math.atan(math.tanh(root))

            def shape(x, root=root):
                t = root * min(x, length - x) / span
                return math.sin(t) - math.sin(root) / math.sinh(root) * math.sinh(t)

            modes.append((root / span, shape))

    def normalized(shape):
        norm = math.sqrt(sum(shape((i + 0.5) * length / 2000) ** 2 for i in range(2000)) * length / 2000)
        return lambda x: shape(x) / norm

    return [(wavenumber, normalized(shape)) for wavenumber, shape in modes]


def flexibilities(bridge, kg_per_m, wavenumbers, places, dampers, omega, rows=None):
    """The motion at each place, or at the first few, for a newton at each. The dampers hang from the first places."""
    deck = bridge["deck"]
    gains = []
    for wavenumber in wavenumbers:
        natural = wavenumber**2 * math.sqrt(deck["stiffness_n_m2"] / kg_per_m)
        friction = 2j * deck["damping_percent"] / 100 * natural * omega
        gains.append(1 / (kg_per_m * (natural**2 - omega**2 + friction)))

    motions = [[g * a for g, a in zip(gains, place)] for place in places[:rows]]
    table = [[sum(q * b for q, b in zip(motion, place)) for place in places] for motion in motions]
    for d, (_, _, kg, spring, dashpot) in enumerate(dampers):
        link = spring + 1j * omega * dashpot
        stiffness = -(omega**2) * kg * link / (link - omega**2 * kg)
        factor = stiffness / (1 + stiffness * table[d][d])
        table = [[h - row[d] * factor * to for h, to in zip(row, table[d])] for row in table]

    return table


def peaks(bridge, kg_per_m, modes, dampers, rates, parts):
    """The largest acceleration at each rate, among places that divide the deck into equal parts."""
    length = bridge["deck"]["length_m"]
    positions = [damper[0] for damper in dampers] + [length * i / parts for i in range(parts + 1)]
    places = [[shape(x) for _, shape in modes] for x in positions]
    wavenumbers = [wavenumber for wavenumber, _ in modes]
    for rate in rates:
        omega = 2 * math.pi * rate
        first, second = (flexibilities(bridge, kg_per_m, wavenumbers, places, dampers, n * omega) for n in (1, 2))
        pairs = zip(sum(first, []), sum(second, []))
        yield max(280 * omega**2 * abs(a) + 70 * (2 * omega) ** 2 * abs(b) for a, b in pairs)


def worst(bridge, kg_per_m, modes, dampers, steps=200):
    rates = [1.6 + 0.8 * step / steps for step in range(steps + 1)]
    rough = list(peaks(bridge, kg_per_m, modes, dampers, rates, 24))

    # So few places can miss a crest by 2%, so the highest are looked at again.
    highest = [rate for rate, peak in zip(rates, rough) if peak >= 0.97 * max(rough)]
    return max(peaks(bridge, kg_per_m, modes, dampers, highest, 48))


def travels(bridge, kg_per_m, modes, dampers, steps):
    """How far each damper's plates move relative to the deck, in mm, at the worst rate and place."""
    length = bridge["deck"]["length_m"]
    positions = [damper[0] for damper in dampers] + [length * i / 24 for i in range(25)]
    places = [[shape(x) for _, shape in modes] for x in positions]
    wavenumbers = [wavenumber for wavenumber, _ in modes]
    furthest = [0] * len(dampers)
    for step in range(steps + 1):
        omega = 2 * math.pi * (1.6 + 0.8 * step / steps)
        first, second = (
            flexibilities(bridge, kg_per_m, wavenumbers, places, dampers, n * omega, len(dampers)) for n in (1, 2)
        )
        for d, (_, _, kg, spring, dashpot) in enumerate(dampers):
            slow, fast = (abs(kg * w**2 / (spring - kg * w**2 + 1j * w * dashpot)) for w in (omega, 2 * omega))
            metres = max(280 * slow * abs(a) + 70 * fast * abs(b) for a, b in zip(first[d], second[d]))
            furthest[d] = max(furthest[d], 1000 * metres)

    return furthest


def built(bridge, percent):
    """The bridge, if its deck turns out this much stiffer."""
    deck = bridge["deck"]
    return {**bridge, "deck": {**deck, "stiffness_n_m2": deck["stiffness_n_m2"] * (1 + percent / 100)}}


def states(bridge):
    """A grid of the decks that count, each with its mass."""
    tolerance = bridge["deck"]["stiffness_tolerance_percent"]
    percents = sorted({tolerance * step / 2 for step in range(-2, 3)})
    return [(built(bridge, percent), MASS + snow) for percent in percents for snow in range(0, SNOW + 1, 10)]


def hung(report):
    """The printed dampers, as this model takes them."""
    return [(row.at_m, row.plates, row.kg, row.spring, row.dashpot) for row in report.rows]


def worst_row(report):
    """Bare before and after, and then snow-laden before and after."""
    [line] = re.findall(r"^ +worst (.*)", report.accelerations, re.MULTILINE)
    return [float(cell) for cell in line.replace("*", "").split()]


def before_and_after(report, start):
    """The accelerations in the line under the table that starts with these words."""
    [line] = [line for line in report.accelerations.splitlines() if line.startswith(start)]
    return [float(number) for number in re.findall(r"\d+\.\d+", line)]


def is_near(printed, expected):
    return abs(printed - expected) <= 0.01 * expected + 0.001


def check_hardware(report, points, max_plates):
    used = [row.at_m for row in report.rows]
    assert used and set(used) <= set(points) and len(set(used)) == len(used)
    assert all(row.kg == PLATE_KG * row.plates > 0 for row in report.rows)
    assert sum(row.plates for row in report.rows) <= max_plates


def check_table(report, bridge, modes):
    expected = [worst(bridge, MASS + snow, modes, dampers) for snow in (0, SNOW) for dampers in ([], hung(report))]
    print("expected", expected)
    assert all(is_near(*pair) for pair in zip(worst_row(report), expected, strict=True))


def check_part_of_the_snow(report, bridge, modes):
    """No load is worse than the report says. Returns its worst with the dampers."""
    before, after = before_and_after(report, "With any part of the snow")
    bare_before, bare_after, snow_before, snow_after = worst_row(report)
    assert before >= max(bare_before, snow_before) and after >= max(bare_after, snow_after)
    assert all(worst(bridge, MASS + snow, modes, hung(report), steps=50) <= 1.01 * after for snow in range(15, SNOW, 18))
    return after


def check_tolerance(report, bridge, modes):
    """No stiffness is worse than the report says. Returns its worst with the dampers."""
    _, after = before_and_after(report, "With the stiffness")
    assert all(worst(*state, modes, hung(report), steps=50) <= 1.01 * after for state in states(bridge)[::4])
    return after


def check_named_case(report, bridge, modes, after):
    """The load and the stiffness that the verdict names are as bad as the worst."""
    load = report.verdict.splitlines()[1].split(", ")[1]
    snow = {"bare": 0, "snow-laden": SNOW}[load] if " " not in load else int(load.split()[1])
    off = re.search(r"(\d+)% (softer|stiffer)", report.verdict)
    percent = int(off[1]) * (-1 if off[2] == "softer" else 1) if off else 0
    assert is_near(worst(built(bridge, percent), MASS + snow, modes, hung(report)), after)


def check_travel(report, bridge, modes):
    """No damper travels further than is printed. This grid may fall a little short."""
    found = [max(each) for each in zip(*(travels(*state, modes, hung(report), steps=80) for state in states(bridge)))]
    print("travel", found)
    for mm, row in zip(found, report.rows, strict=True):
        assert mm <= 1.001 * row.travel_mm and row.travel_mm <= 1.02 * mm + 1


def check_entered_again(report, bridge, max_plates):
    """As the designer's own, the dampers get the same tables and exit code."""
    again = report_on(bridge, max_plates, dampers=[row.entry for row in reversed(report.rows)])
    assert (again.exit_code, again.dampers, again.accelerations) == (report.exit_code, report.dampers, report.accelerations)


def check(span, span_count, stiffness, points, limit, max_plates, passes, tolerance=0):
    piers = [span * i for i in range(span_count + 1)]
    bridge = on_pins(
        piers[-1], piers, stiffness, MASS, 1.2, limit, points, PLATE_KG, snow=SNOW, rates=[1.6, 2.4], tolerance=tolerance
    )
    report, modes = report_on(bridge, max_plates), exact_modes(span, span_count)
    print(*report, sep="\n")
    assert report.exit_code == (0 if passes else 1)
    assert report.verdict.startswith("PASS" if passes else "FAIL")

    check_hardware(report, points, max_plates)
    check_table(report, bridge, modes)
    after = check_part_of_the_snow(report, bridge, modes)
    if tolerance:
        after = check_tolerance(report, bridge, modes)

    assert (after <= limit) == passes
    check_named_case(report, bridge, modes, after)
    check_travel(report, bridge, modes)
    check_entered_again(report, bridge, max_plates)


check(26, 1, 2.3e8, [6.5, 13, 17.25], limit=0.5, max_plates=40, passes=True)
check(26, 1, 2.3e8, [6.5, 13, 17.25], limit=0.5, max_plates=3, passes=False)
check(26, 1, 2.3e8, [6.5, 13, 17.25], limit=0.5, max_plates=40, passes=True, tolerance=10)

# Walkers excite this soft deck's second mode, and their second harmonic excites its third.
check(40, 1, 7e7, [10, 20, 30, 35], limit=0.6, max_plates=40, passes=True)
check(24, 2, 1.3e8, [8, 12, 16, 36, 40], limit=0.5, max_plates=40, passes=True)
