# Train Body Clearance

This program tells a car's designer whether a proposed train body clears the platforms, tunnels and neighboring tracks of an existing route. It can also find how much wider or longer the car could be. It's a library, with a small command that drives it.

You give it the car's cross sections and the outlines of what stands beside the track. At each location it widens the cross sections for overhang and sway, tilts them with the track, and measures the gaps that remain. The location is **clear**, **speed restricted** or **blocked**, and the route gets the grade of its worst location.

## Checking a car

This car is a box that's 20 m long and 2.8 m wide, and it sways more as it goes faster. The route passes two walls that are 1,600 mm from the center of the track, and the second is on the inside of a curve. Run these commands in this folder:

```sh
stet build
cat > tmp/car.json <<'END'
{"name": "New car", "length_mm": 20000, "top_speed_kmh": 100,
 "bogies": {"front_mm": 3000, "rear_mm": 17000, "wheelbase_mm": 2000},
 "sections": [{"name": "body", "from_mm": 0, "to_mm": 20000, "outline": [
   {"name": "left floor", "at": [-1400, 200]}, {"name": "right floor", "at": [1400, 200]},
   {"name": "right roof", "at": [1400, 3600]}, {"name": "left roof", "at": [-1400, 3600]}]}],
 "doors": [],
 "suspension": {"roll_center_mm": 600, "flexibility": 0, "max_lean_deg": 0},
 "sway": [{"speed_kmh": 0, "lateral_mm": 0, "vertical_mm": 0, "roll_deg": 0},
          {"speed_kmh": 60, "lateral_mm": 20, "vertical_mm": 0, "roll_deg": 0},
          {"speed_kmh": 100, "lateral_mm": 50, "vertical_mm": 0, "roll_deg": 0}]}
END
cat > tmp/route.json <<'END'
{"name": "Branch Line", "gauge_mm": 1067,
 "limits": {"structure_mm": 100, "platform_mm": 20, "passing_mm": 150, "max_platform_gap_mm": 200},
 "locations": [
   {"name": "Straight", "speed_kmh": 100, "structures": [
     {"name": "wall", "outline": [[1600, 0], [2100, 0], [2100, 5000], [1600, 5000]]}]},
   {"name": "Curve", "speed_kmh": 80, "curve": {"toward": "right", "radius_m": 400}, "structures": [
     {"name": "wall", "outline": [[1600, 0], [2100, 0], [2100, 5000], [1600, 5000]]}]}]}
END
tmp/main tmp/car.json tmp/route.json
```

The last one prints this report:

```text
New car on Branch Line: speed restricted

Straight: clear at 100 km/h
  body point: (1400, 200) on body, nearest right floor, middle of the car
  deciding gap: 150 mm to structure wall at up to 100 km/h (needs 100)

Curve: speed restricted to 60 km/h, from 80
  body point: (1400, 200) on body, nearest right floor, middle of the car
  deciding gap: 87 mm to structure wall at up to 61 km/h (needs 100)
  least gap: 87 mm to structure wall at up to 80 km/h (needs 100)
```

On the curve, the middle of the car cuts 63 mm toward the wall. Above 60 km/h it also sways by 50 mm, which leaves 87 mm where the route needs 100.

- The **deciding gap** is the one that forbids going faster, though a gap may be smaller still at another speed. At a clear location, it's the one with the least to spare.
- The **body point** is the place on the car that has that gap. "Middle of the car" means midway between the bogies' pivots, which may not be halfway along the body.
- A **least gap** is the smallest to one obstacle at any speed up to the full one. A negative gap is an overlap.
- An **excessive platform gap** is listed for each door that's too far from a platform.

The exit code is 0 for a clear route, 1 for one that's restricted or blocked, 2 if the input is refused, and 3 if the output couldn't be written. Add `--json` to get the same results as JSON.

Add `--short` to skip the clear locations. The first line and the exit code are the same, and each restricted or blocked location is printed as in the full report. So is a clear one that has an excessive platform gap, since every such door is reported, and it isn't counted as skipped. The last line counts the rest, as in `clear locations not shown: 597`. With `--fit`, the steps are printed as usual, and the short report follows them. `--short` with `--json` is refused.

For a fuller example, with doors, a platform, a tunnel and passing trains, run `tmp/main examples/wide-car.json examples/coast-line.json`.

## How much wider and longer can it be?

A plan is a list of steps. Each finds one amount in whole millimeters, on the car that the last step left. This plan asks how far the right side of the car above can move:

```sh
cat > tmp/plan.json <<'END'
[{"name": "right side", "widen": ["right floor", "right roof"], "up_to_mm": 100}]
END
tmp/main --short --fit tmp/plan.json tmp/car.json tmp/route.json
```

That side has to come in by 13 mm:

```text
right side: -13 mm, stopped by Curve
  body point: (1388, 200) on body, nearest right floor, middle of the car
  deciding gap: 99 mm to structure wall at up to 61 km/h (needs 100)

New car on Branch Line: clear

clear locations not shown: 2
```

The report for the resulting car follows the steps, and sets the exit code. examples/upper-sides.json is a plan for the fuller example.

| A step's | |
|-|-|
| `name`, `up_to_mm` | The amount is at most `up_to_mm` either way, which is from 1 to 10,000. |
| `widen` | Names of corners and doors, none of them on the center line. Each with one of these names, in any section, moves level and away from the center line by the amount. |
| `lengthen_at` | In place of `widen`: places from the front of the car as first drawn, each less than its length. The amount is inserted at each, so every greater distance grows. |

The car's own kind on the next track changes with it, and `traffic` doesn't. An amount passes if the route is clear, whatever the platform gaps.

- If 0 passes, the step gives the last amount before the first that doesn't, even if there's room again beyond that.
- Otherwise it trims by the least that passes. If nothing does, the car is unchanged and the plan goes on.
- Either count ends at a car that would be refused as input, or that can't stand on a curve. A trim also ends where a corner or sill would reach the center line, or two different distances from the front would meet. The step's last line then gives the reason.

The location that's named is the first that isn't clear at 1 mm more, and the two lines below it are for that car. If trimming still fails, they're for the greatest trim that wasn't refused.

With `--json` there are `steps`, the resulting `car`, which can be saved and used as input, and its `assessment`. A step has its `name`, `amount_mm` and `ending`, which is `all_that_was_asked`, `stopped_by_location`, `stopped_by_refusal` or `still_fails`. Where they apply, it also has `location`, `deciding_gap` with its `body_point`, and `refused`.

## What you can rely on

Some of what follows is **proved**, which means that the compiler has shown it for every input that gets an answer. The proofs don't rule out a panic. The rest is only **tested**, on worked examples and generated cars.

Gaps are measured from the **swept area**, which is all the room that a car can take at a location, with its overhang, tilt, lean and sway. The proofs take that area as it's given, so "a car that's called clear hits nothing" rests on tests as well as proofs.

**Nothing on your route is skipped.** It's proved that every location is judged, at its own speed or the car's top speed if that's lower, and that the route gets exactly the grade of its worst. It's also proved that every tunnel, structure, platform and passing car is measured, each with its own outline or track, and the limit for its kind, and that every section of your car is swept. The overhang of a section's center line is proved to cover the middle, the ends and all that's between them.

**You aren't told that there's more room than there is.** It's proved that a gap rounds down, and is never more than the distance between the edges of the swept area and those of the obstacle. That the swept area holds the whole moving car is only tested, against a separate, simpler model, on curves down to 60 m. So are the depth of an overlap, and finding one in which no edges cross.

**A speed that you're given is safe at every lower speed, and when the car is stopped.** It's proved that every gap meets its limit at those speeds, as they're measured in that run. It's only tested that another run, with a lower speed for the location, the car or a neighbor, never gives a worse grade.

**You aren't held back without a reason.** It's proved that a location is only restricted or blocked if a measured gap is too small at no more than 1 km/h above the permitted speed, and that the deciding gap is such a gap. It's only tested that a gap reads less than 1.5 mm low to a tunnel wall, and less than 2 mm low to a passing train. The body point is only tested too, apart from its being within the length of the section that it names.

**A car that may turn is judged both ways round.** It's proved that both ways are swept, for your car and for a passing one, and that the smaller gap is reported and judged. It's only tested that this matches a car that's drawn end for end.

**You hear of every door that's too far from a platform.** It's proved that every door is tried at every platform, and is reported just if its measured gap is over the limit. Measuring that gap is only tested.

**Some slips in the input are never graded.** That's proved of a gauge of 0, a cant above one fifth of the gauge and a location's radius above 50,000 m. It's also proved of a car with a stretch that has only high sections, or is drawn on only one side. Each of these rests on a check that's made on every run. It's only tested that other bad input is refused, and that good input is accepted.

**A trim is enough, and no smaller one is.** That's proved, and so is that a step which gives up without naming a refusal has no trim up to its limit that would do.

**A car grows by all that was asked, or else 1 mm more doesn't pass.** That's proved, and so is that it only grows if it's clear as it stands, and that no amount or location is skipped on the way. That it's clear at each of those amounts is only tested, because a shortcut clears whole ranges of them at once. Which plans are refused is only tested too, as are the location, gap and reason that a step reports.

**The car that you're handed differs from yours only by the amounts reported.** That's proved, with the help of a check that's made on every call. It's also proved that its assessment is the ordinary check of that car.

**The short report hides nothing that needs attention.** It's proved to have the same grade as the full one, to keep every location that's restricted, blocked or has an excessive platform gap, and to count the rest.

Reading the input and writing the reports, the JSON and the exit code are only tested. The tests' model shares the library's picture of how a car leans and sways, and neither has been compared with a survey or a published standard.

## What it doesn't catch

In each of these cases, the route may be called clear.

- The whole car is taken to be on the location's curve, and to tilt exactly as its track does. Transitions, reverse curves and vertical curves aren't modeled. So a location just short of a curve is judged as straight, although a car that's entering the curve swings out there.
- A car on a neighboring track isn't checked against the walls or anything else beside it, so each track needs its own run.
- An excessive platform gap is reported, but doesn't change the grade or the exit code. The height of the step to a platform isn't judged at all.
- A trim can make a platform gap excessive. The report that follows lists the gap, but the step doesn't mention it.
- A cant of 200 that's typed for 20 isn't refused, and nor is a radius of 50 m or less that's typed in millimeters.
- A missing stretch of body, or half a body, isn't refused if it's above an underfloor pipe that runs the whole length and crosses the center line.

## The input

The car and the route in examples/ use every field but a car's `may_turn` and a neighbor's `tilt`. Lengths are whole millimeters, up to 100 m. A point is `[x, y]`, seen looking along the route: x is to the right of the track's center, and y is above the top of the rails. An outline goes once around an area, in either direction. Unknown fields are refused.

| A car's | |
|-|-|
| `name`, `length_mm`, `top_speed_kmh` | A location is judged at its own speed or this one, whichever is lower. |
| `bogies` | The two wheel assemblies: where their pivots are, from the car's front, and the wheelbase of one. That must be less than the distance between the pivots, and keep the axles under the car, unless a pivot is at the very end. |
| `sections` | Outlines with named corners. Each holds from `from_mm` to `to_mm` along the car, so draw a taper as steps that contain it. They may overlap, and must cover the whole length. At every place along the car, at least one of them must have a corner 1,500 mm or less above the rails. Both sides must be drawn: those low sections must have, between them, a corner left of the center line and a corner right of it. A corner on the line is on neither side. Higher sections are checked for clearance too. |
| `doors` | Where each doorway is, and its sill's half width and height. A door is on both sides, and its sill must be on or within the sections all along the doorway. |
| `suspension` | The body leans about `roll_center_mm`, by `flexibility` times the angle that the track's tilt leaves unbalanced, up to `max_lean_deg`. |
| `sway` | Rows from 0 km/h to at least the top speed. Each gives the most that any part of the body shifts, bounces and rolls, each way, at speeds above the row before and up to its own. Include track tolerances, wheel play and yaw here. |
| `may_turn` | Optional. If it's true, the car is judged both as drawn and turned end for end, which swaps its left and right. Otherwise it's judged as drawn. A car in `traffic` may have it too, and two passing cars are tried in every pairing that they allow. |

| A route's | |
|-|-|
| `name`, `gauge_mm` | The gauge is the distance that cant is measured over, and can't be 0. |
| `limits` | The least gaps to tunnels and structures, to platforms and to passing trains, and the widest gap at a door. |
| `traffic` | Optional. Existing cars that run on the neighboring tracks. The proposed car is always tried against its own kind too. |
| `locations` | Each has a `name` and a `speed_kmh`, and may have any of the following. |

| A location's | |
|-|-|
| `curve`, `tilt` | The side that the track turns toward and its radius, and the side of the lower rail and the cant. Without them it's straight and level. The radius is in meters, and at most 50,000, though a neighbor's may work out at more. A cant may be at most one fifth of the gauge, and so may a neighbor's. |
| `tunnels` | Outlines of openings, including their floors. These and the other outlines are measured level and plumb, from midway between the tops of the rails. |
| `structures` | Outlines of solid things. |
| `platforms` | Solid outlines, each with the corner that's its `edge`. |
| `neighbors` | Parallel tracks, with their `center` and `speed_kmh`. Each tilts like this one unless it has its own `tilt`. |

A car that may turn still has one gap to each obstacle, which is the least over every way that it and a passing car may face. The body point is always in the terms of the car's own drawing. If the car has to be turned to come that near, the line ends with ", turned around", and `turned` is true in the JSON.

## How long it takes

Four steps on 600 locations take about 15 times as long as one check, or 5 s for the car in examples/. A trim tries every amount, so its time depends on how detailed the car is. These were measured on one location, beside a passing train:

| Car | Trim of 1,000 mm | Of 10,000 mm |
|-|-|-|
| The car in examples/ | under 0.1 s | 0.2 s |
| 25 sections of 40 corners | 0.6 s | 4 s |
| 100 sections of 40 corners | 1.5 s | 9 s |

Growing a car of 100 such sections by 10,000 mm takes about 10 s, even with nothing beside the track. A plan also runs the ordinary check several times. Two detailed cars that overlap deeply, as when a neighbor's `center` is typed in meters, can take a minute or more for each check.

## Using the library

To use the library in another Stet project, run `stet add DIR rail/clearance` there, where DIR is this folder. Then `import rail/clearance`, and call `assess(car, route)`. `read_car`, `read_route` and `read_plan` read the JSON. `assess` fails with `CantTooSteep` or `CurveTooTight`, naming the location, if it refuses a track. `fit(car, route, plan)` runs a plan, and can also fail with `BadStep`. [examples/widths.stet](examples/widths.stet) tries a car at several widths.

The rules for a valid car or route are checked whenever one is read or made, and a program that makes an invalid one panics there. AGENTS.md says what each module does, and NOTES.md has the finer rules.
