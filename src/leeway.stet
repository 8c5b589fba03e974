// Clears a location for a whole range of amounts, without trying each one.
import ./car { Car }
import ./envelope
import ./gap
import ./obstacles { Obstacle, moving }
import ./plane { micrometers_per_mm }
import ./polygon { Polygon }
import ./route { Location, Route }
import ./site { Site }
import ./train { Condition, Train }

// Whether the location is sure to be clear at every stage of the step that grew `small` into
// `large`. It may be clear even if this is false.
pub fn stays_clear(small: Car, large: Car, route: Route, location: Location) -> Bool {
  // Bogies only move apart, so a curve that the large car can stand on will do for the rest.
  site = Site.of(large, route, location) catch _ { return false }
  train = Train.on_own_track(large, route, location) catch _ { return false }
  ours = room_while_growing(small, train) else return false
  for obstacle in site.obstacles {
    if not keeps_its_gap(ours, obstacle) { return false }
  }

  // The car's own kind is growing too, and may be nearest at some other stage than the last.
  for neighbor in location.neighbors {
    passing = Train.on_neighbor(large, route, location, neighbor) catch _ { return false }
    theirs = room_while_growing(small, passing) else return false
    if not keeps_its_gap(ours, moving(large.name, route.limits, theirs)) { return false }
  }

  true
}

// All the room that any stage can take, from `small` up to the train's own car.
fn room_while_growing(small: Car, train: Train) -> List<Polygon>? {
  var shapes = List<Polygon>()
  for Condition { facing, band } in train.conditions() {
    shapes.append(try envelope.sweep_growth(small, train.car, train.track, band, facing))
  }

  shapes
}

fn keeps_its_gap(shapes: [Polygon], obstacle: Obstacle) -> Bool {
  required = obstacle.required_mm * micrometers_per_mm
  gap.nearest(shapes, obstacle.solids, required).micrometers == required
}
