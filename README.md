# Train Body Clearance

Judges whether a proposed train body clears a route's platforms, tunnels and neighboring tracks. At each location it widens the car's cross sections for overhang and sway, tilts them with the track, and measures the gaps that remain. The location is **clear**, **speed restricted** or **blocked**, and the route gets the grade of its worst location.

## Running it

    stet build
    tmp/main examples/wide-car.json examples/coast-line.json

The report begins:

    Wide 21 m car on Coast Line: speed restricted

    km 2.4 Minato Station: clear at 60 km/h
      body point: (1396, 1105) on body, nearest right sill, front end
      deciding gap: 46 mm to platform No. 1 at up to 60 km/h (needs 20)
      excessive platform gap: 206 mm from door 1 to platform No. 1 (at most 200)
      excessive platform gap: 292 mm from door 2 to platform No. 1 (at most 200)
      excessive platform gap: 206 mm from door 3 to platform No. 1 (at most 200)

    km 5.1 Misaki Tunnel: speed restricted to 85 km/h, from 95
      body point: (-1470, 3300) on body, nearest left eaves, front end
      deciding gap: 83 mm to tunnel east portal at up to 86 km/h (needs 100)
      least gap: 71 mm to tunnel east portal at up to 95 km/h (needs 100)

The deciding gap is the one that forbids going faster, or at a clear location the one with the least to spare. The body point is where the car meets it. The least gaps are to each obstacle at any speed up to the full one, and a negative gap is an overlap.

Add `--json` for the same results as JSON. The exit code is 0 for a clear route, 1 for one that's restricted or blocked, 2 if the input is refused, and 3 if the output couldn't be written.

To use the library, import src/clearance.stet and call `assess(car, route)`. `read_car` and `read_route` read the JSON. [examples/widths.stet](examples/widths.stet) tries a car at several widths.

## The input

The two files in examples/ use every field but a neighbor's `tilt`. Lengths are whole millimeters, up to 100 m. A point is `[x, y]`, seen looking along the route: x is to the right of the track's center, and y is above the top of the rails. An outline goes once around an area, in either direction. Unknown fields are refused.

| A car's | |
|-|-|
| `name`, `length_mm`, `top_speed_kmh` | A location is judged at its own speed or this one, whichever is lower. |
| `bogies` | The two wheel assemblies: where their pivots are, from the car's front, and the wheelbase of one. |
| `sections` | Outlines with named corners. Each holds from `from_mm` to `to_mm` along the car, so draw a taper as steps that contain it. They may overlap, and must cover the whole length. |
| `doors` | Where each doorway is, and its sill's half width and height. A door is on both sides. |
| `suspension` | The body leans about `roll_center_mm`, by `flexibility` times the angle that the track's tilt leaves unbalanced, up to `max_lean_deg`. |
| `sway` | Rows from 0 km/h to at least the top speed. Each gives the most that any part of the body shifts, bounces and rolls, each way, at speeds above the row before and up to its own. Include track tolerances, wheel play and yaw here. |

| A route's | |
|-|-|
| `name`, `gauge_mm` | The gauge is the distance that cant is measured over. |
| `limits` | The least gaps to tunnels and structures, to platforms and to passing trains, and the widest gap at a door. |
| `traffic` | Optional. Existing cars that run on the neighboring tracks. The proposed car is always tried against its own kind too. |
| `locations` | Each has a `name` and a `speed_kmh`, and may have any of the following. |

| A location's | |
|-|-|
| `curve`, `tilt` | The side that the track turns toward and its radius, and the side of the lower rail and the cant. Without them it's straight and level. |
| `tunnels` | Outlines of openings, including their floors. These and the other outlines are measured level and plumb, from midway between the tops of the rails. |
| `structures` | Outlines of solid things. |
| `platforms` | Solid outlines, each with the corner that's its `edge`. |
| `neighbors` | Parallel tracks, with their `center` and `speed_kmh`. Each tilts like this one unless it has its own `tilt`. |

## What's proved, and what's tested

Proved, for any run that gives an answer:

- Every location is judged, and the route's grade is exactly that of its worst.
- A speed is only permitted if every gap that's measured meets its limit at that speed, at all lower speeds and when stopped. Each speed is checked with its own row of the sway table.
- A location is only restricted or blocked by a measured gap that's too small, at no more than 1 km/h above the permitted speed. That gap is the one reported as deciding.
- A reported gap is the measured one, rounded down to a whole millimeter. The distance from a point to an edge, which those measurements are built on, is never overstated.
- On a curve, the sideways range that's worked out for a section holds every place along it on the car's center line, plus the sway. That includes the middle and the ends.
- Every door whose measured platform gap is over the limit is reported, and no gap within the limit is.

Only tested:

- Lean, roll and tilt, sweeping an outline over its range, finding the nearest pair of edges, the depth of an overlap, the body point, and measuring a platform gap. All have worked examples. Gaps and speeds are also compared with a separate plain model on generated cars and tracks, in which no gap may be overstated, and none to a tunnel wall understated by 1.5 mm or more.
- Giving each obstacle the right outline and limit, each track the right curve, and each location the right speed.
- Reading the input and writing the report.

The rules for valid input, such as that the sections cover the car, are checked whenever a car or a route is read or made.
