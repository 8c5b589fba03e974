// The gaps that passengers have to step across, between a stopped car and a platform.
import json { Json }
import ./car { Car, Door }
import ./chord { Chord }
import ./envelope
import ./movement { Movement }
import ./plane
import ./route { Platform }
import ./speeds
import ./track { Track }
import ./units { Millimeters, Name, to_point }

pub data PlatformGap { platform: Name, door: Name, gap_mm: Int, allowed_mm: Millimeters }

pub PlatformGap is Json

pub fn excessive_gaps(
  car: Car,
  track: Track,
  platforms: [Platform],
  allowed_mm: Millimeters,
) -> List<PlatformGap> {
  claim every platform in platforms {
    every door in car.doors {
      gap_mm = widest_gap_mm(car, door, track, platform)
      gap_mm <= allowed_mm
        or result.has(PlatformGap { platform: platform.name, door: door.name, gap_mm, allowed_mm })
    }
  }

  claim every gap in result { gap.gap_mm > allowed_mm }

  gaps = platforms.flat_map(platform => car.doors.map(door => PlatformGap {
    platform: platform.name,
    door: door.name,
    gap_mm: widest_gap_mm(car, door, track, platform),
    allowed_mm,
  }))

  gaps.filter(gap => gap.gap_mm > allowed_mm)
}

// Measured level, at the worst place in the doorway, with the car swayed away from the platform.
fn widest_gap_mm(car: Car, door: Door, track: Track, platform: Platform) -> Int {
  stopped = Movement.of(car, door.span(), track, speeds.band(car.sway, 0, 0))
  edge = to_point(platform.edge)
  sill = envelope.range_of(
    to_point((edge.x.sign() * door.half_width_mm, door.height_mm)),
    stopped,
    Chord.of(car.bogies, track),
  )
  plane.whole_mm(if edge.x > 0 { edge.x - sill.left } else { sill.right - edge.x })
}
