"""What the Python scripts share: entering a deck, running $PROGRAM and reading its report.
It isn't run by itself."""
import collections
import copy
import json
import os
import subprocess
from concurrent.futures import ThreadPoolExecutor


class Row(collections.namedtuple("Row", "at_m plates kg spring dashpot travel_mm")):
    """A row of the table of dampers."""

    @staticmethod
    def read(line):
        at, plates, kg, spring, dashpot, _, _, travel = line.split()
        return Row(float(at), int(plates), float(kg), float(spring), float(dashpot), int(travel))

    @property
    def entry(self):
        return {"at_m": self.at_m, "plates": self.plates, "spring_n_per_m": self.spring, "dashpot_n_s_per_m": self.dashpot}


class Report(collections.namedtuple("Report", "exit_code modes dampers accelerations verdict")):
    """The exit code, and the text of each section."""

    @property
    def rows(self):
        return [Row.read(line) for line in self.dampers.splitlines()[2:]]


class Answer(collections.namedtuple("Answer", "passes dampers worst")):
    """Its dampers are in the form in which they'd be entered."""

    @property
    def plates(self):
        return sum(damper["plates"] for damper in self.dampers)

    @property
    def size(self):
        return self.plates, len(self.dampers)


def on_pins(
    length, piers, stiffness, mass, damping, limit, points, plate_kg, snow=0, rates=(1.6, 2, 2.4), step=None, tolerance=0
):
    return {
        "deck": {
            "length_m": length,
            "stiffness_n_m2": stiffness,
            "stiffness_tolerance_percent": tolerance,
            "mass_kg_per_m": mass,
            "snow_kg_per_m": snow,
            "damping_percent": damping,
            "supports": [{"at_m": at, "kind": "pinned"} for at in piers],
        },
        "walking": {"rates_hz": rates},
        "limit_m_per_s2": limit,
        "hardware": {"mounting_points_m": points, "plate_kg": plate_kg, "spring_step_n_per_m": step},
    }


def report_on(bridge, max_plates, **hardware):
    """Returns $PROGRAM's report, with these changes to the hardware, or None if it refuses them."""
    entered = copy.deepcopy(bridge)
    entered["hardware"].update(hardware, max_plates=max_plates)
    done = subprocess.run([os.environ["PROGRAM"], "-"], input=json.dumps(entered), capture_output=True, encoding="utf-8")
    assert done.returncode in (0, 1, 2), (entered, done.stderr)
    return None if done.returncode == 2 else Report(done.returncode, *done.stdout.split("\n\n"))


def run(bridge, max_plates, **hardware):
    """The same, but returns just the answer."""
    report = report_on(bridge, max_plates, **hardware)
    if report is None:
        return None

    worst = float(report.verdict.splitlines()[1].split()[3])
    return Answer(report.exit_code == 0, [row.entry for row in report.rows], worst)


def check_all(faults_of, cases):
    """Prints every fault that's found in any of the cases, and fails if there is one."""
    with ThreadPoolExecutor(4) as pool:
        faults = [fault for found in pool.map(lambda case: list(faults_of(case)), cases) for fault in found]

    for fault in faults:
        print(fault)

    assert not faults
