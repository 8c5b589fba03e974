#!/usr/bin/env python3
# Runs the built program, $PROGRAM, with long trims of a car whose nose is drawn in 25 steps.
import copy
import json
import math
import os
import pathlib
import subprocess

examples = pathlib.Path(__file__).resolve().parent.parent / "examples"
car = json.loads((examples / "wide-car.json").read_text())
car["doors"], car["sections"] = [], []
for step in range(25):
    scale = 0.4 + 0.6 * (step + 1) / 25
    angles = [math.radians(9 * index) for index in range(40)]
    spots = [(1480 * scale * math.cos(a), 250 + 1700 * scale * (1 + math.sin(a))) for a in angles]
    car["sections"].append({
        "name": f"s{step}",
        "from_mm": 200 * step,
        "to_mm": 21000 if step == 24 else 200 * (step + 1),
        "outline": [{"name": f"c{i}", "at": [round(x), round(y)]} for i, (x, y) in enumerate(spots)],
    })

route = json.loads((examples / "coast-line.json").read_text())
route["locations"] = route["locations"][2:]
[bend] = route["locations"]
plan = [{"name": "length", "lengthen_at": [10000], "up_to_mm": 10000}]


# Checking the whole car at each amount takes over two minutes for any of these trims.
def run(exit_code, car, *options):
    for name, value in ("car", car), ("route", route), ("plan", plan):
        pathlib.Path(name).write_text(json.dumps(value))
    command = [os.environ["PROGRAM"], *options, "car", "route"]
    ran = subprocess.run(command, capture_output=True, text=True, timeout=60)
    assert ran.returncode == exit_code, ran.stderr
    return ran.stdout


def shortened(trim):
    shorter = copy.deepcopy(car)
    shorter["length_mm"] -= trim
    shorter["bogies"]["rear_mm"] -= trim
    shorter["sections"][-1]["to_mm"] -= trim
    return shorter


bend["neighbors"][0]["center"] = [3100, 0]
first = run(1, car, "--fit", "plan").splitlines()[0]
assert first == "length: unchanged, trimming still fails at km 8.0 Shiomi Bend", first

bend["neighbors"][0]["center"] = [3340, 0]
[step] = json.loads(run(0, car, "--json", "--fit", "plan"))["steps"]
assert (step["ending"], step["location"]) == ("stopped_by_location", "km 8.0 Shiomi Bend"), step
trim = -step["amount_mm"]
run(0, shortened(trim))
for smaller in [*range(0, trim, 100), *range(trim - 10, trim)]:
    run(1, shortened(smaller))
