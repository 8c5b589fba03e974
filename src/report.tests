import ./envelope { Part }

test "a body point says where along the car it is" {
  (part, words) = each(
    (Part.front_end, "front end"),
    (Part.middle, "middle of the car"),
    (Part.rear_end, "rear end"),
    (Part.between, "2929 mm from the front"),
  )
  point = BodyPoint {
    section: "roof",
    nearest_corner: "ridge",
    at: (0, 4000),
    part,
    from_front_mm: 2929,
  }

  expect body_point(point) == "(0, 4000) on roof, nearest ridge, {words}"
}
