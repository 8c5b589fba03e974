#!/usr/bin/env python3
# Runs the built program, $PROGRAM, with four steps of the most that's allowed on 600 locations.
# Trying each amount at each location would take over an hour.
import copy
import random

from program import example, run_json

car = example("wide-car.json")
route = example("coast-line.json")


def bridge(y):
    return {"name": "bridge", "outline": [[-9000, y], [9000, y], [9000, 7000], [-9000, 7000]]}


# The example's locations, each with its own curve and tilt, and less room than the one before.
rng = random.Random(1)
route["locations"] = [copy.deepcopy(route["locations"][index % 3]) for index in range(600)]
for index, location in enumerate(route["locations"]):
    location["name"] = f"km {index}"
    location["curve"]["radius_m"] += rng.randrange(200)
    location["tilt"]["cant_mm"] -= rng.randrange(15)
    room = 900 - index
    for kind in "tunnels", "structures", "platforms":
        for thing in location.get(kind, []):
            for corner in thing["outline"] + ([thing["edge"]] if "edge" in thing else []):
                corner[0] += room if corner[0] > 0 else -room
    for neighbor in location.get("neighbors", []):
        neighbor["center"][0] += 2 * room
    location.setdefault("structures", []).append(bridge(6000))

# Every location also has a gap with nothing to spare, which no step closes.
for location, finding in zip(route["locations"], run_json(0, car, route)["locations"]):
    [gap] = [gap for gap in finding["verdict"]["gaps"] if gap["obstacle"] == "bridge"]
    location["structures"][-1] = bridge(6000 - gap["gap_mm"] + gap["required_mm"])

plan = [
    {"name": "middle", "lengthen_at": [6000, 15000], "up_to_mm": 10000},
    {"name": "skirt", "widen": ["left skirt", "right skirt"], "up_to_mm": 10000},
    {"name": "waist", "widen": ["left waist", "right waist"], "up_to_mm": 10000},
    {"name": "rear", "lengthen_at": [20000], "up_to_mm": 10000},
]
fit = run_json(0, car, route, plan=plan)
endings = [step["ending"] for step in fit["steps"]]
assert endings == ["all_that_was_asked"] + ["stopped_by_location"] * 3, fit["steps"]
assert run_json(0, fit["car"], route) == fit["assessment"]

longer = fit["car"]
assert longer["length_mm"] == 21000 + 2 * 10000 + fit["steps"][3]["amount_mm"]

# One more millimeter at the rear is stopped where the last step says.
longer["length_mm"] += 1
longer["sections"][0]["to_mm"] += 1
findings = run_json(1, longer, route)["locations"]
first = next(finding for finding in findings if finding["verdict"]["grade"] != "clear")
assert first["name"] == fit["steps"][3]["location"]
assert first["verdict"]["responsible"] == fit["steps"][3]["deciding_gap"]
