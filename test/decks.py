"""What the scripts that try the search share. It isn't run by itself."""
import collections
import copy
import json
import os
import subprocess
from concurrent.futures import ThreadPoolExecutor


class Answer(collections.namedtuple("Answer", "passes dampers worst")):
    """Its dampers are in the form in which they'd be entered."""

    @property
    def plates(self):
        return sum(damper["plates"] for damper in self.dampers)

    @property
    def size(self):
        return self.plates, len(self.dampers)


def on_pins(length, piers, stiffness, mass, damping, limit, points, plate_kg, snow=0, rates=(1.6, 2, 2.4), step=None):
    return {
        "deck": {
            "length_m": length,
            "stiffness_n_m2": stiffness,
            "mass_kg_per_m": mass,
            "snow_kg_per_m": snow,
            "damping_percent": damping,
            "supports": [{"at_m": at, "kind": "pinned"} for at in piers],
        },
        "walking": {"rates_hz": rates},
        "limit_m_per_s2": limit,
        "hardware": {"mounting_points_m": points, "plate_kg": plate_kg, "spring_step_n_per_m": step},
    }


def run(bridge, max_plates, **hardware):
    """Returns $PROGRAM's answer, with these changes to the hardware, or None if it refuses them."""
    entered = copy.deepcopy(bridge)
    entered["hardware"].update(hardware, max_plates=max_plates)
    done = subprocess.run([os.environ["PROGRAM"], "-"], input=json.dumps(entered), capture_output=True, encoding="utf-8")
    assert done.returncode in (0, 1, 2), (entered, done.stderr)
    if done.returncode == 2:
        return None

    _, table, _, verdict = done.stdout.split("\n\n")
    dampers = [
        {"at_m": float(at), "plates": int(plates), "spring_n_per_m": float(spring), "dashpot_n_s_per_m": float(dashpot)}
        for at, plates, _, spring, dashpot, *_ in map(str.split, table.splitlines()[2:])
    ]
    return Answer(done.returncode == 0, dampers, float(verdict.splitlines()[1].split()[3]))


def check_all(faults_of, cases):
    """Prints every fault that's found in any of the cases, and fails if there is one."""
    with ThreadPoolExecutor(4) as pool:
        faults = [fault for found in pool.map(lambda case: list(faults_of(case)), cases) for fault in found]

    for fault in faults:
        print(fault)

    assert not faults
