#!/usr/bin/env python3
# Runs the built program, $PROGRAM, on a route of 6,001 locations, of which only one is blocked.
from program import example, run, run_json

car = example("wide-car.json")
route = example("coast-line.json")
route["locations"] *= 2000
post = {"name": "post", "outline": [[1490, 0], [1600, 0], [1600, 3000], [1490, 3000]]}
route["locations"].insert(4321, {"name": "the post", "speed_kmh": 30, "structures": [post]})

assessment = run_json(1, car, route)
assert assessment["grade"] == "blocked"

grades = ["clear", "speed_restricted", "clear"] * 2000
grades.insert(4321, "blocked")
assert [finding["verdict"]["grade"] for finding in assessment["locations"]] == grades

# The waist is 1,500 mm out, and a stopped car sways by 15.
responsible = assessment["locations"][4321]["verdict"]["responsible"]
assert responsible["gap_mm"] == -25, responsible
assert responsible["body_point"]["nearest_corner"] == "right waist", responsible

# The short report skips the example's last location. Its station is clear too, but has excessive
# platform gaps.
first, *shown, last = run(1, car, route, "--short").split("\n\n")
assert first == "Wide 21 m car on Coast Line: blocked"
names = [location["name"] for location in route["locations"]]
assert [text.split(":")[0] for text in shown] == [name for name in names if name != names[2]]
assert last == "clear locations not shown: 2000\n"
