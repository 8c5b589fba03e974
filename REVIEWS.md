# Reviews

## 2027-01-09, of 051ac5f

Two bugs: a panic and a slow trim. No wrong grade, speed, gap or amount was found. The **box** car and the route **line** are those of the ticket for `--short`, in commit 43c97ed.

### Bugs

**1. A gauge of 0 panics.** Check examples/wide-car.json against this route:

    {"name": "line", "gauge_mm": 0,
     "limits": {"structure_mm": 100, "platform_mm": 20, "passing_mm": 150, "max_platform_gap_mm": 200},
     "locations": [{"name": "A", "speed_kmh": 100}]}

- Right answer: a refusal that names the gauge, with exit code 2. Rule 7 in NOTES.md says that data that makes no sense is refused, and a 0 is what an unfilled field often holds.
- What it did: `read_route` accepted the route, and `assess` panicked. The command exited with 101, and printed `stopped: Where at src/site.stet:157 (not a valid Track)` and a stack trace. It's the same with `--json` or `--fit`. If the first location has a cant, the route is refused instead, but for its cant.

**2. A trim takes minutes on one location, for a car whose nose is drawn in steps.** Run this from the project's top, and then `tmp/main --fit tmp/plan.json tmp/car.json tmp/route.json`. It draws a 5 m nose as 25 sections of 40 corners, since README.md says to draw a taper as steps.

    import json, math
    car = json.load(open("examples/wide-car.json"))
    car["doors"], car["sections"] = [], []
    for j in range(25):
        s = 0.4 + 0.6 * (j + 1) / 25
        outline = [{"name": f"c{i}", "at": [round(1480 * s * math.cos(2 * math.pi * i / 40)),
                    round(250 + 1700 * s * (1 + math.sin(2 * math.pi * i / 40)))]} for i in range(40)]
        car["sections"].append({"name": f"s{j}", "from_mm": 200 * j,
                                "to_mm": 21000 if j == 24 else 200 * (j + 1), "outline": outline})
    route = json.load(open("examples/coast-line.json"))
    route["locations"] = route["locations"][2:]
    route["locations"][0]["neighbors"][0]["center"] = [3100, 0]
    plan = [{"name": "length", "lengthen_at": [10000], "up_to_mm": 10000}]
    for name, value in ("car", car), ("route", route), ("plan", plan):
        json.dump(value, open(f"tmp/{name}.json", "w"))

- Right answer: `length: unchanged, trimming still fails at km 8.0 Shiomi Bend`, in seconds. README.md says that a trim "can add a few seconds to a step that runs to 10,000 mm", and the ordinary check of this car and route takes 0.1 s.
- What it did: it gave that answer after 338 s, with nothing printed meanwhile. A plainer car is slow too. Lengthening at 14000 on the same route took 2 s for the example car, and 20 s once its first 2 m were drawn as 20 steps of its own ten corners.

### Known gaps that could hurt, for the owner to decide

README.md or NOTES.md names each of these. In all of them the command exits with 0.

- **A cant of 200 typed for 20 turns blocked into clear.** Take the box, a tilt to the left, and a structure from (1400, 3000) to (2200, 3500). With 20 it's blocked, with 55 mm. With 200 it's clear, with 487 mm.
- **So does a missing body above a pipe.** Give the box a full-length pipe from (-50, 150) to (50, 200), on a curve of 160 m to the right, with a wall at 1600. It's blocked, with 43 mm. With the body's `to_mm` typed as 2000, it's clear, with 195 mm.
- **A location just short of a curve is judged as if the whole car were on straight track.** A wall at 1550 is clear for the box, with exactly 100 mm. On a curve of 160 m to the left, the car's end overlaps that wall by 54 mm. A car that's entering the curve swings out too, and nothing in the input can say that a curve is near. Vertical curves can't be given either.
- **A platform that nobody could board from leaves the route clear.** A 600 mm gap is printed, but the first line and the exit code don't show it. A platform 850 mm below the sill isn't mentioned at all.

The open question in NOTES.md also stands. `--short` shows a clear location that has an excessive platform gap, although its ticket says to skip the clear ones.

### What was tried

- About 15,000 generated cars and locations, against a model written for this review. They had curves down to 60 m, cant, lean, sway, turned cars and passing trains. Gaps, permitted speeds, body points and platform gaps agreed. Five needed the model to sample more finely first.
- The body points of about 15,000 overlaps, and things that are wholly inside the body or pass through it.
- About 1,200 generated plans on curves down to 20 m, against cars redrawn separately: at the answer, at 1 mm more, and at up to 25 amounts on the way. Each resulting car was saved and checked again.
- `--short` against the full report on 400 routes with repeated names, and together with `--json`.
- About 41,000 inputs with numbers set to 0, to a limit, or to ten times too much or too little. Only the gauge of 0 panicked.
- Files that are empty, cut short, doubled, swapped or in Shift JIS. Repeated keys, nulls, bad plans, Japanese names, names with control characters, and a full disk.
- Time, with outlines of 200 corners, tunnels of 2,000, up to 100 sections, and a plan on 600 identical locations. That plan took 1.5 s on a curve of 255 m, and 9 s on one of 250 m.
- The library, added to another project.

## 2027-01-09, of 969100b

A second review of the same code, so the two bugs above still stand. There are two more: a grade that gets worse as the line gets slower, and a slow check. No gap was found to read too high. The box and the route line are as above.

### Bugs

**3. A location that's clear at 100 km/h is blocked when its speed is 80.** Give the box this suspension and sway:

    "suspension": {"roll_center_mm": 600, "flexibility": 0.3, "max_lean_deg": 3},
    "sway": [{"speed_kmh": 0, "lateral_mm": 0, "vertical_mm": 0, "roll_deg": 0},
             {"speed_kmh": 100, "lateral_mm": 50, "vertical_mm": 0, "roll_deg": 0.4}]

Check it on line with this one location, and then change only `speed_kmh`:

    {"name": "A", "speed_kmh": 100,
     "curve": {"toward": "left", "radius_m": 1100}, "tilt": {"toward": "left", "cant_mm": 59},
     "structures": [{"name": "wall", "outline": [[-1838, 0], [-2338, 0], [-2338, 5000], [-1838, 5000]]}]}

- Right answer: clear at each speed. The least gap works out at 100.07 mm, and 100 is needed. A gap may read 1 mm low, but the answers still have to agree. Rule 4 in NOTES.md says that a car that's given a speed also clears at every lower one.
- What it did: clear at 100, restricted to 69 at 90, **blocked at 80**, clear at 60, and blocked at 40. At 100 it says that the gap is 100 mm "at up to 100 km/h", and at 80 that it's 99 mm "at up to 1 km/h".
- The example car does it too. With a radius of 350, a cant of 26 and the wall's face at -1781, it's clear at 120, but restricted to 11 at 35.
- It errs on the safe side, and was only seen with less than 1 mm to spare, which is where `--fit` leaves a car. Of 2,016 curves with an inside wall at exactly the limit for the example car at 120, 61 weren't clear at some lower speed.

**4. The ordinary check of one location takes two minutes if a neighbor's `center` is typed in meters.** This needs no `--fit`, but does need a detailed car. Add these lines to bug 2's script, before its last loop, and run `tmp/main tmp/car.json tmp/route.json`:

    car["may_turn"] = True
    car["sway"] = [{"speed_kmh": v, "lateral_mm": 15 + v // 4, "vertical_mm": 10 + v // 6,
                    "roll_deg": round(v * 0.0075, 3)} for v in range(0, 121, 10)]
    route["locations"][0]["neighbors"][0]["center"] = [4, 0]

- Right answer: blocked, in seconds. With `[4000, 0]` the check takes 2 s.
- What it did: blocked, after 123 s, with nothing printed meanwhile. A center of `[500, 0]`, as on interlaced track, took 59 s.

### Gaps that could hurt, for the owner to decide

The command exits with 0 in all of these.

- **A car on a neighboring track is never checked against the walls.** Take a tunnel from (-1700, -300) to (4900, 5000), with a neighbor at 3600. It's clear, and the report lists the box on that track, where it overlaps the tunnel by 150 mm. Each track needs a run of its own, and README.md doesn't say so.
- **Half a cross section passes for a whole one.** Draw the box from x = 0 to 1400 only, with a wall at -1450. It's clear, with 1,400 mm. The whole box is blocked.
- **A radius typed in millimeters, like the other lengths, turns blocked into clear.** With a wall at 1600 on a curve to the right, the box is blocked at 160, and clear at 160000.
- **A trim can make a platform gap excessive.** Give the box a door with its sill at (1400, 1100), a platform edge at 1590, and location D. Trimming the sides and the door by 100 mm takes the gap from 190 to 290 mm. The report lists it, but the step doesn't mention it.
- **"Middle of the car" means midway between the pivots.** With the box's front pivot at 6,000, the report uses those words for a place 11,500 from the front. Only the JSON gives the distance.

### What was tried

- Changing only a location's speed, on about 4,800 combinations of car, curve and wall. That found bug 3.
- 1,000 generated cars on 8 locations each, against the same ones mirrored, with their ends swapped, with sections split, doubled or reordered, and with outlines reversed. They had shared bogies, concave parts, high roll centers, and sway that falls with speed. Speeds were equal, and gaps agreed to 1 mm.
- Time, with up to 121 sway rows, tunnels of 10,000 corners, deep overlaps, and 60,000 locations (51 s). Growing a car of 100 sections by 10,000 mm took 40 s, with nothing beside the track.
- A byte order mark, UTF-16, odd spellings of numbers, half a surrogate pair, and deeply nested plans. Input through links and pipes, repeated options, and a closed output.
- A fitted car piped back into its own plan. From another project, a step made in code, and results saved as JSON, altered and read back.
