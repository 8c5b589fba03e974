# Train Body Clearance

Judges whether a proposed train body clears a route's platforms, tunnels and neighboring tracks. At each location it widens the car's cross sections for overhang and sway, tilts them with the track, and measures the gaps that remain. The location is **clear**, **speed restricted** or **blocked**, and the route gets the grade of its worst location.

## Running it

    stet build
    tmp/main examples/wide-car.json examples/coast-line.json

The report begins:

    Wide 21 m car on Coast Line: speed restricted

    km 2.4 Minato Station: clear at 60 km/h
      body point: (1396, 1109) on body, nearest right sill, front end
      deciding gap: 46 mm to platform No. 1 at up to 60 km/h (needs 20)
      excessive platform gap: 206 mm from door 1 to platform No. 1 (at most 200)
      excessive platform gap: 292 mm from door 2 to platform No. 1 (at most 200)
      excessive platform gap: 206 mm from door 3 to platform No. 1 (at most 200)

    km 5.1 Misaki Tunnel: speed restricted to 85 km/h, from 95
      body point: (-1470, 3300) on body, nearest left eaves, front end
      deciding gap: 86 mm to tunnel east portal at up to 86 km/h (needs 100)
      least gap: 73 mm to tunnel east portal at up to 95 km/h (needs 100)

The deciding gap is the one that forbids going faster, or at a clear location the one with the least to spare. The body point is where the car meets it, and "middle of the car" means midway between the pivots. The least gaps are to each obstacle at any speed up to the full one, and a negative gap is an overlap.

A location that's clear at a speed, or restricted to it, is clear when its speed or the car's top speed is lowered to that or anything less. Slowing a neighboring track never worsens a grade or lowers a permitted speed.

A car that may turn still has one gap to each obstacle, which is the least over every way that it and a passing car may face. The body point is always in the terms of the car's own drawing. If the car has to be turned to come that near, the line ends with ", turned around", and `turned` is true in the JSON.

Add `--short` to skip the clear locations. The first line and the exit code are the same, and each restricted or blocked location is printed as in the full report. So is a clear one that has an excessive platform gap, since every such door is reported, and it isn't counted as skipped. The last line counts the rest, as in `clear locations not shown: 597`. With `--fit`, the steps are printed as usual, and the short report follows them. `--short` with `--json` is refused.

Add `--json` for the same results as JSON. The exit code is 0 for a clear route, 1 for one that's restricted or blocked, 2 if the input is refused, and 3 if the output couldn't be written.

To use the library in another Stet project, run `stet add DIR rail/clearance` there, where DIR is this folder. Then `import rail/clearance`, and call `assess(car, route)`. `read_car`, `read_route` and `read_plan` read the JSON. `assess` fails with `CantTooSteep` or `CurveTooTight`, naming the location, if it refuses a track. `fit(car, route, plan)` runs a plan, and can also fail with `BadStep`. [examples/widths.stet](examples/widths.stet) tries a car at several widths.

## How much wider and longer can it be?

    tmp/main --fit examples/upper-sides.json examples/wide-car.json examples/coast-line.json

A plan is a list of steps. Each finds one amount in whole millimeters, on the car that the last step left:

    eaves: -30 mm, stopped by km 5.1 Misaki Tunnel
      body point: (-1441, 3300) on body, nearest left eaves, front end
      deciding gap: 99 mm to tunnel east portal at up to 95 km/h (needs 100)
    waist: +62 mm, stopped by km 5.1 Misaki Tunnel
      body point: (-1563, 1750) on body, nearest left waist, front end
      deciding gap: 99 mm to tunnel east portal at up to 95 km/h (needs 100)

The ordinary report for the resulting car follows, and sets the exit code.

| A step's | |
|-|-|
| `name`, `up_to_mm` | The amount is at most `up_to_mm` either way, which is from 1 to 10,000. |
| `widen` | Names of corners and doors, none of them on the center line. Each with one of these names, in any section, moves level and away from the center line by the amount. |
| `lengthen_at` | In place of `widen`: places from the front of the car as first drawn, each less than its length. The amount is inserted at each, so every greater distance grows. |

The car's own kind on the next track changes with it, and `traffic` doesn't. An amount passes if the route is clear, whatever the platform gaps.

- If 0 passes, the step gives the last amount before the first that doesn't, even if there's room again beyond that.
- Otherwise it trims by the least that passes. If nothing does, the car is unchanged and the plan goes on.
- Either count ends at a car that would be refused as input, or that can't stand on a curve. A trim also ends where a corner or sill would reach the center line, or two different distances from the front would meet. The step's last line then gives the reason.

The location that's named is the first that isn't clear at 1 mm more, and the two lines below it are for that car. If trimming still fails, they're for the greatest trim that wasn't refused.

With `--json` there are `steps`, the resulting `car`, which can be saved and used as input, and its `assessment`. A step has its `name`, `amount_mm` and `ending`, which is `all_that_was_asked`, `stopped_by_location`, `stopped_by_refusal` or `still_fails`. Where they apply, it also has `location`, `deciding_gap` with its `body_point`, and `refused`.

Four steps on 600 locations take about 15 times as long as one check, or 5 s for the example car. A trim tries every amount, so its time depends on how detailed the car is. These were measured on one location, beside a passing train:

| Car | Trim of 1,000 mm | Of 10,000 mm |
|-|-|-|
| The example car | under 0.1 s | 0.2 s |
| 25 sections of 40 corners | 0.6 s | 4 s |
| 100 sections of 40 corners | 1.5 s | 9 s |

A plan also runs the ordinary check several times. Two detailed cars that overlap deeply, as when a neighbor's `center` is typed in meters, can take a minute or more for each check.

## The input

The car and the route in examples/ use every field but a car's `may_turn` and a neighbor's `tilt`. Lengths are whole millimeters, up to 100 m. A point is `[x, y]`, seen looking along the route: x is to the right of the track's center, and y is above the top of the rails. An outline goes once around an area, in either direction. Unknown fields are refused.

| A car's | |
|-|-|
| `name`, `length_mm`, `top_speed_kmh` | A location is judged at its own speed or this one, whichever is lower. |
| `bogies` | The two wheel assemblies: where their pivots are, from the car's front, and the wheelbase of one. That must be less than the distance between the pivots, and keep the axles under the car, unless a pivot is at the very end. |
| `sections` | Outlines with named corners. Each holds from `from_mm` to `to_mm` along the car, so draw a taper as steps that contain it. They may overlap, and must cover the whole length. At every place along the car, at least one of them must have a corner 1,500 mm or less above the rails. Both sides must be drawn: those low sections must have, between them, a corner left of the center line and a corner right of it. A corner on the line is on neither side. Higher sections are checked for clearance too. |
| `doors` | Where each doorway is, and its sill's half width and height. A door is on both sides, and its sill must be on or within the sections all along the doorway. |
| `suspension` | The body leans about `roll_center_mm`, by `flexibility` times the angle that the track's tilt leaves unbalanced, up to `max_lean_deg`. |
| `sway` | Rows from 0 km/h to at least the top speed. Each gives the most that any part of the body shifts, bounces and rolls, each way, at speeds above the row before and up to its own. Include track tolerances, wheel play and yaw here. |
| `may_turn` | Optional. If it's true, the car is judged both as drawn and turned end for end, which swaps its left and right. Otherwise it's judged as drawn. A car in `traffic` may have it too, and two passing cars are tried in every pairing that they allow. |

| A route's | |
|-|-|
| `name`, `gauge_mm` | The gauge is the distance that cant is measured over, and can't be 0. |
| `limits` | The least gaps to tunnels and structures, to platforms and to passing trains, and the widest gap at a door. |
| `traffic` | Optional. Existing cars that run on the neighboring tracks. The proposed car is always tried against its own kind too. |
| `locations` | Each has a `name` and a `speed_kmh`, and may have any of the following. |

| A location's | |
|-|-|
| `curve`, `tilt` | The side that the track turns toward and its radius, and the side of the lower rail and the cant. Without them it's straight and level. The radius is in meters, and at most 50,000, though a neighbor's may work out at more. A cant may be at most one fifth of the gauge, and so may a neighbor's. |
| `tunnels` | Outlines of openings, including their floors. These and the other outlines are measured level and plumb, from midway between the tops of the rails. |
| `structures` | Outlines of solid things. |
| `platforms` | Solid outlines, each with the corner that's its `edge`. |
| `neighbors` | Parallel tracks, with their `center` and `speed_kmh`. Each tilts like this one unless it has its own `tilt`. |

A car on a neighboring track isn't checked against the walls or anything else beside it, so each track needs its own run.

The rules for the input can't catch every slip. These get through:

- A cant of 200 typed for 20.
- A radius of 50 m or less that's typed in millimeters.
- A missing stretch of body, or half a body, above an underfloor pipe that runs the whole length and crosses the center line.

## What's proved, and what's tested

Gaps are measured from the **swept area**, which is all the room that a car can take at a location, with its overhang, tilt, lean and sway. The proofs take that area as it's given, and measure from its edges. So "a car that's called clear hits nothing" rests on tests as well as proofs. The proofs also cover only runs that give an answer, and don't rule out a panic.

Proved of a check:

- Every location is judged, at its own speed or the car's top speed if that's lower. The route's grade is exactly that of its worst.
- Nothing is graded if a cant is above one fifth of the gauge, whether it's a location's own or a neighbor's. Nor is it if the gauge is 0, or a location's radius is above 50,000 m.
- No car, whether proposed or in `traffic`, has a stretch where every section is more than 1,500 mm up, or where the lower ones are all on one side. That's checked at run time, whenever a car is read or made.
- Every tunnel, structure and platform is measured, with its own outline and the limit for its kind. So is every kind of car on every neighboring track, from a standstill up to that track's speed or its own top speed.
- A car that may turn is swept both ways round, whether it's the proposed one or a passing one. The smaller gap is the one that's reported and judged. The car is only named as turned if its gap as drawn is wider.
- Each track has the route's gauge, and its own center, tilt and radius.
- Every section of a car is swept. On a curve, the overhang that's worked out for a section covers every place along its center line, so neither the middle of the car nor an end is missed.
- A reported gap is never more than the distance between the edges of the swept area and those of the obstacle. It's 0 or less if they touch or cross, and it rounds down to a whole millimeter.
- A speed is only permitted if every gap meets its limit at that speed, at all lower speeds and when stopped, as they're measured in that run. Each speed is checked with its own row of the sway table.
- A location is only restricted or blocked if a measured gap is too small, at no more than 1 km/h above the permitted speed. The deciding gap is such a gap, and has the least to spare at the speed that it names. At another speed, a gap may be smaller still.
- At a clear location, the deciding gap has the least to spare of all.
- A body point's distance from the front is within the section that it names.
- Every door is tried at every platform. Each whose measured gap is over the route's limit is reported, and no gap within the limit is.

Proved of a plan:

- A trim is enough, and no smaller one is. If a step gives up without naming a refusal, no trim up to its limit would do.
- A car only grows if it's clear as it stands. It grows by all that was asked, or else 1 mm more doesn't pass.
- Growth skips no amount and no location, and the car is valid input at each amount up to the answer. That it's also clear at each is only tested, because a shortcut clears whole ranges of amounts at once.
- Each step runs on the car that the earlier ones left, and the assessment is the ordinary check of the car that's handed back. That car differs from the first only by the amounts reported. Part of this is checked on every call: each car is read back from JSON, and has to match what was written.

Proved of a short report:

- It has the same grade as the full one. It keeps exactly the locations that are restricted, blocked or have an excessive platform gap, unchanged and in order, and counts all the others. Its printed words and its exit code are only tested, by comparing them with the full report's on generated routes.

Only tested:

- That the swept area holds all of the lean, roll, tilt and sway, and the overhang of points off the center line. A separate, simpler model puts generated rigid cars, with up to four sections, on tracks of three gauges and curves down to 60 m. Nothing that the model can touch may be cleared. Other tests check arcs and rounding to the micrometer.
- That lowering a speed in the input never gives a worse grade. For generated cars, the area that's swept at one speed has to hold that at a lower one, to the micrometer. Generated locations with nothing to spare are also checked again with each kind of speed lowered.
- That the area that's swept for a turned car is that of one drawn end for end. Generated cars that may turn get the least gaps, the lowest speed and the worst grade of separate runs for each pairing, with the same body points and platform gaps.
- That a car isn't held back when it really has room. Against the model, a gap to a tunnel wall has to read less than 1.5 mm low, and a gap to a passing train less than 2 mm.
- An overlap in which no edges cross, as when something is wholly inside the body, and the depth of any overlap. These have worked examples, and generated rectangles.
- The body point. In the model it has to be on its section's outline, and able to come within 3 mm of its gap, to a tiny obstacle or to a tunnel wall.
- Measuring a platform gap, which is compared with the model for generated doors on both sides.
- That the shortcut for growth never clears an amount that the ordinary check would fail. For generated cars and steps, on curves down to 18 m, the area that it uses has to hold the swept area at amounts within its range, to the micrometer. Generated searches also have to end where trying each amount in turn does.
- Which plans and which trims are refused, and the location, gap and reason that a step reports.
- Reading the input, and writing the report, the JSON and the exit code.

The rules for valid input are checked at run time. `assess` checks cants and curves. The rest are checked whenever a car or a route is read or made, and a program that makes an invalid one panics there. They include that the sections cover the car, that each sill is on the body, and that the bogies fit under it. Only the refusals that are listed under "Proved of a check" are proved. That other bad input is refused, and that good input is accepted, is only tested.

The model shares the library's picture of how a car leans and sways, which NOTES.md describes. Neither has been compared with a survey or a published standard.
