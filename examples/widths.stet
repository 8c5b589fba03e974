// Uses the library to ask how wide the example car could be, by moving its upper sides in and out.
import clearance

const car_json: [u8] = embed "wide-car.json"
const route_json: [u8] = embed "coast-line.json"

fn main() {
  route = clearance.read_route(route_json)
  for extra in [-50, 0, 100] {
    var car = clearance.read_car(car_json)
    for edit corner in car.sections[0].outline {
      if corner.at.0.abs() > 1400 { corner.at.0 += corner.at.0.sign() * extra }
    }

    assessment = clearance.assess(car, route)
    Console.print("{3000 + 2 * extra} mm wide: {assessment.grade.label}")
  }
}
