# Reviews

## 2027-01-09, of 051ac5f

Two bugs: a panic and a slow trim. No wrong grade, speed, gap or amount was found. The **box** car and the route **line** are those of the ticket for `--short`, in commit 43c97ed.

### Bugs

**1. A gauge of 0 panics.** Check examples/wide-car.json against this route:

    {"name": "line", "gauge_mm": 0,
     "limits": {"structure_mm": 100, "platform_mm": 20, "passing_mm": 150, "max_platform_gap_mm": 200},
     "locations": [{"name": "A", "speed_kmh": 100}]}

- Right answer: a refusal that names the gauge, with exit code 2. Rule 7 in NOTES.md says that data that makes no sense is refused, and a 0 is what an unfilled field often holds.
- What it did: `read_route` accepted the route, and `assess` panicked. The command exited with 101, and printed `stopped: Where at src/site.stet:157 (not a valid Track)` and a stack trace. It's the same with `--json` or `--fit`. If the first location has a cant, the route is refused instead, but for its cant.

**2. A trim takes minutes on one location, for a car whose nose is drawn in steps.** Run this from the project's top, and then `tmp/main --fit tmp/plan.json tmp/car.json tmp/route.json`. It draws a 5 m nose as 25 sections of 40 corners, since README.md says to draw a taper as steps.

    import json, math
    car = json.load(open("examples/wide-car.json"))
    car["doors"], car["sections"] = [], []
    for j in range(25):
        s = 0.4 + 0.6 * (j + 1) / 25
        outline = [{"name": f"c{i}", "at": [round(1480 * s * math.cos(2 * math.pi * i / 40)),
                    round(250 + 1700 * s * (1 + math.sin(2 * math.pi * i / 40)))]} for i in range(40)]
        car["sections"].append({"name": f"s{j}", "from_mm": 200 * j,
                                "to_mm": 21000 if j == 24 else 200 * (j + 1), "outline": outline})
    route = json.load(open("examples/coast-line.json"))
    route["locations"] = route["locations"][2:]
    route["locations"][0]["neighbors"][0]["center"] = [3100, 0]
    plan = [{"name": "length", "lengthen_at": [10000], "up_to_mm": 10000}]
    for name, value in ("car", car), ("route", route), ("plan", plan):
        json.dump(value, open(f"tmp/{name}.json", "w"))

- Right answer: `length: unchanged, trimming still fails at km 8.0 Shiomi Bend`, in seconds. README.md says that a trim "can add a few seconds to a step that runs to 10,000 mm", and the ordinary check of this car and route takes 0.1 s.
- What it did: it gave that answer after 338 s, with nothing printed meanwhile. A plainer car is slow too. Lengthening at 14000 on the same route took 2 s for the example car, and 20 s once its first 2 m were drawn as 20 steps of its own ten corners.

### Known gaps that could hurt, for the owner to decide

README.md or NOTES.md names each of these. In all of them the command exits with 0.

- **A cant of 200 typed for 20 turns blocked into clear.** Take the box, a tilt to the left, and a structure from (1400, 3000) to (2200, 3500). With 20 it's blocked, with 55 mm. With 200 it's clear, with 487 mm.
- **So does a missing body above a pipe.** Give the box a full-length pipe from (-50, 150) to (50, 200), on a curve of 160 m to the right, with a wall at 1600. It's blocked, with 43 mm. With the body's `to_mm` typed as 2000, it's clear, with 195 mm.
- **A location just short of a curve is judged as if the whole car were on straight track.** A wall at 1550 is clear for the box, with exactly 100 mm. On a curve of 160 m to the left, the car's end overlaps that wall by 54 mm. A car that's entering the curve swings out too, and nothing in the input can say that a curve is near. Vertical curves can't be given either.
- **A platform that nobody could board from leaves the route clear.** A 600 mm gap is printed, but the first line and the exit code don't show it. A platform 850 mm below the sill isn't mentioned at all.

The open question in NOTES.md also stands. `--short` shows a clear location that has an excessive platform gap, although its ticket says to skip the clear ones.

### What was tried

- About 15,000 generated cars and locations, against a model written for this review. They had curves down to 60 m, cant, lean, sway, turned cars and passing trains. Gaps, permitted speeds, body points and platform gaps agreed. Five needed the model to sample more finely first.
- The body points of about 15,000 overlaps, and things that are wholly inside the body or pass through it.
- About 1,200 generated plans on curves down to 20 m, against cars redrawn separately: at the answer, at 1 mm more, and at up to 25 amounts on the way. Each resulting car was saved and checked again.
- `--short` against the full report on 400 routes with repeated names, and together with `--json`.
- About 41,000 inputs with numbers set to 0, to a limit, or to ten times too much or too little. Only the gauge of 0 panicked.
- Files that are empty, cut short, doubled, swapped or in Shift JIS. Repeated keys, nulls, bad plans, Japanese names, names with control characters, and a full disk.
- Time, with outlines of 200 corners, tunnels of 2,000, up to 100 sections, and a plan on 600 identical locations. That plan took 1.5 s on a curve of 255 m, and 9 s on one of 250 m.
- The library, added to another project.
