# Notes

## Open questions
SPEC.md is a short brief, so these were decided here. The owner may want them otherwise.

- **How much room is enough?** The brief gives no figures. Each route states its own least gaps and its widest platform gap, and there are no defaults.
- **Does an excessive platform gap lower the grade?** No. It's reported beside the grade, because the car still passes and slowing down doesn't close it.
- **Does a platform gap round down too?** Yes, as the brief says of all gaps, and the rounded figure is what's judged. So 200.9 mm isn't excessive under a limit of 200 mm.
- **Does a restriction slow the trains on the next track?** No. They're taken to run at any speed up to their own limit.
- **Can a car be turned around?** It's judged as drawn. A lopsided car that may be turned needs a second run with its outlines mirrored.

## Rules that must always hold
1. A route never gets a better grade than its worst location, and no location is left out.
2. I'm never told that there's more room than there is. Gaps round down to whole millimeters.
3. The middle and both ends of my car are checked on every curve, and so is all that lies between them.
4. If I'm given a speed, the car also clears at every lower one, and when it's stopped.
5. A car that comes too close to anything is never called clear, and I'm told which point of the body does.
6. Every door that leaves too wide a gap to a platform is reported.
7. Data that's incomplete or makes no sense is refused, and never graded.
