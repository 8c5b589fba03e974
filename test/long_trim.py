#!/usr/bin/env python3
# Runs the built program, $PROGRAM, with long trims of a car whose nose is drawn in 25 steps.
import copy
import math

from program import example, run, run_json

# Checking the whole car at each amount takes minutes for such trims.
seconds = 60

car = example("wide-car.json")
car["doors"], car["sections"] = [], []
for step in range(25):
    scale = 0.4 + 0.6 * (step + 1) / 25
    angles = [math.radians(9 * index) for index in range(40)]
    spots = [(1480 * scale * math.cos(a), 250 + 1700 * scale * (1 + math.sin(a))) for a in angles]
    car["sections"].append({
        "name": f"s{step}",
        "from_mm": 200 * step,
        "to_mm": 21000 if step == 24 else 200 * (step + 1),
        "outline": [{"name": f"c{i}", "at": [round(x), round(y)]} for i, (x, y) in enumerate(spots)],
    })

route = example("coast-line.json")
route["locations"] = route["locations"][2:]
[bend] = route["locations"]
length = {"name": "length", "lengthen_at": [10000], "up_to_mm": 10000}


def shortened(trim):
    shorter = copy.deepcopy(car)
    shorter["length_mm"] -= trim
    shorter["bogies"]["rear_mm"] -= trim
    shorter["sections"][-1]["to_mm"] -= trim
    return shorter


bend["neighbors"][0]["center"] = [3100, 0]
first = run(1, car, route, plan=[length], seconds=seconds).splitlines()[0]
assert first == "length: unchanged, trimming still fails at km 8.0 Shiomi Bend", first

bend["neighbors"][0]["center"] = [3340, 0]
[step] = run_json(0, car, route, plan=[length], seconds=seconds)["steps"]
assert (step["ending"], step["location"]) == ("stopped_by_location", "km 8.0 Shiomi Bend"), step
trim = -step["amount_mm"]
run(0, shortened(trim), route, seconds=seconds)
for smaller in [*range(0, trim, 100), *range(trim - 10, trim)]:
    run(1, shortened(smaller), route, seconds=seconds)

# Any kind of trim is as quick, whatever is in the way, for a car with many more sweeps.
car["may_turn"] = True
car["sway"] = [
    {"speed_kmh": 10 * n, "lateral_mm": 15 + 3 * n, "vertical_mm": 10 + 2 * n, "roll_deg": n / 10}
    for n in range(13)
]
route["traffic"] = [dict(car, name="Their nosed car")]
ring = [[round(1600 * math.cos(i / 32)), round(1900 + 2200 * math.sin(i / 32))] for i in range(200)]
far = dict(bend["neighbors"][0], center=[5000, 0])
width = {"name": "width", "widen": ["c0", "c20"], "up_to_mm": 500}
for in_the_way in [
    {"neighbors": [dict(far, center=[3100, 0])]},
    {"tunnels": [{"name": "bore", "outline": ring}]},
    {"structures": [{"name": "inside the body", "outline": [[0, 900], [10, 900], [0, 910]]}]},
]:
    route["locations"] = [{**bend, "neighbors": [far], **in_the_way}]
    for step in dict(length, up_to_mm=1000), width:
        [found] = run_json(1, car, route, plan=[step], seconds=seconds)["steps"]
        assert found["ending"] == "still_fails" and "refused" not in found, found
