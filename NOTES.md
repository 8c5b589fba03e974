# Notes

## Rules that must always hold
1. A route never gets a better grade than its worst location, and no location is left out.
2. I'm never told that there's more room than there is, so gaps round down to whole millimeters. A car that comes too close to anything is never called clear, and I'm told which point of the body does.
3. The middle and both ends of my car are checked on every curve, and so is all that lies between them.
4. If I'm given a speed, the car also clears at every lower one, and when it's stopped. Lowering a location's speed, the car's top speed or a neighbor's speed never gives me a worse grade, and slowing a neighbor never lowers a permitted speed.
5. Every door that leaves too wide a gap to a platform is reported.
6. Data that's incomplete or makes no sense is refused, and never graded. That includes a gauge of 0, a cant above a fifth of the gauge, a location's radius above 50,000 m, and a car with a stretch that has only high sections or is drawn on only one side.
7. If my car may turn, I'm never given more room, a higher speed or a better grade than it has either way round, against a passing car either way that it may face.
8. If I'm told that my car can grow by an amount, it's clear at that amount and at every smaller one down to 0. If I'm given a trim, it's enough, and no smaller one is.
9. The car that I'm handed differs from mine only by the amounts reported, and checking it gives exactly the assessment shown.
10. The short report has the same grade and exit code as the full one, and every restricted or blocked location word for word. Each location of the route is either shown or counted, and never both.

## Other rules that a user would notice
- Each route gives its own least gaps and its widest platform gap. There are no defaults.
- A gap that's exactly the limit is enough. A limit is at least 1 mm, so touching is never clear.
- A restriction is a whole number of km/h. A car that fits only while it's stopped is blocked, and so is one that fits only while it's moving.
- A restriction doesn't slow the trains on the next track. They're taken to run at any speed up to their track's, or their own top speed if that's lower.
- A negative gap is the depth of the deepest place on either outline inside the other. That can be less than the amount to trim, above all for a thin part, whose swept area is measured a step of its roll at a time. No grade or speed depends on the depth.
- Where the body rolls, leans, tilts or overhangs, its outline is widened by a further fraction of a millimeter to cover arcs and rounding. So a gap can read 1 mm low, and a platform gap 1 mm high. On a curve tighter than 60 m a gap can read several millimeters low. Otherwise gaps on straight track are exact.
- The body point, at the place along the car that's named, can come within 3 mm of its gap, on curves down to 60 m. In an overlap, the cross section at that place does hit the obstacle, and the point is in it or no farther from it than the overlap's depth.
- If several body points are equally near, one of them is named. On straight track that's the place in its section nearest the middle of the car.
- A gap is named with the car as drawn whenever that's as small, in whole millimeters, even if the turned car has it at a lower speed. Likewise, of two obstacles with as much to spare, one that the car meets as drawn decides. The report doesn't say which way a passing car faces.
- A platform gap is measured level from the sill to the platform's edge, at the worst place in the doorway, with the car stopped and swayed away. It's judged after it's rounded down, so 200.9 mm isn't excessive under a limit of 200 mm.
- A car is rigid. Overhang is level, however the track tilts, and is worked out for each point of the body. So the side of an end takes a little less room than the usual formula gives: 3 mm less for a 20 m car at 160 m.
- A step that sticks out needs a section of its own, or its door is refused. So is a sill that's even a fraction of a millimeter outside a sloping side.
- A location with nothing beside the track is clear. A route with no locations is refused, and so is one with a curve that a car's bogies can't stand on.
- A whole plan is checked against the car as first drawn, before any step runs. Every step needs a name.
- Two steps of a plan may have the same name. A message about a bad step gives its number as well as its name.
- Lengthening where two sections meet stretches the rear one.
- A trim may take out more than lies between its place and the next distance from the front, so long as no two distances meet. The front itself is one of them.
- If an amount is refused, that's what stops the step, even if some location wouldn't be clear there either. If a trim breaks one of its own two rules as well as an ordinary one, its own is the reason given.
- A step never looks past `up_to_mm`, so it doesn't report a refusal or a location that lies just beyond.
- `--short` with `--json` is refused before any file is read, so that's the message even if the input is bad too.
