import ./samples { beside_wall, lenient_route, platform_at }

// Reads a route with one piece of its JSON replaced.
fn refusal(before: Str, after: Str) -> Text {
  location = Location { ..beside_wall(1600), curve: Curve { toward: :left, radius_m: 400 } }
  text = json.encode(lenient_route([Location { ..location, platforms: [platform_at(-1560)] }]))
  expect text.contains(before)
  _ = json.decode_strict<Route>(text.replace(before, after)) catch e { return e.public_message() }
  "accepted"
}

test "a route that's incomplete or makes no sense is refused" {
  expect refusal("400.000", "400") == "accepted"
  expect refusal("400.000", "0") == `"locations[0].curve.radius_m": must be 1 to 50000`
  expect refusal(`"structure_mm":50`, `"structure_mm":0`)
    == `"limits.structure_mm": must be 1 to 100000`
  expect refusal(`"edge":[-1560,`, `"edge":[-1561,`)
    == `"locations[0].platforms[0]": the edge must be a corner of the outline`
  expect refusal("-1560", "0")
    == `"locations[0].platforms[0]": the edge must be to one side of the track`
  expect refusal(`"structure_mm":50,`, "") == `"limits.structure_mm": is needed`
  expect refusal("[2100,5000]", "[1000,2000]")
    == `"locations[0].structures[0].outline": must go once around an area without touching itself`
}

test "a curve that's given twice, or a list that's null, is refused" {
  expect refusal(`"tunnels":[]`, `"curve":null`) == `"locations[0].curve": appears twice`
  expect refusal(`"tunnels":[]`, `"tunnels":null`) == `"locations[0].tunnels": is null`
}

test "a route with no locations gets no grade" {
  (head, _) = json.encode(lenient_route([beside_wall(1600)])).cut('[')
  text = head + "[]}"
  expect json.decode_strict<Route>(text) fails json.Error {
    reason: "a route needs at least one location",
    ..,
  }
}
