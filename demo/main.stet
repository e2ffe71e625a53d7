// A program that uses the package. A door, measured in meters, is hinged at the origin and rests
// against its frame. Someone has left a chest in its way.

import swing { Direction, Obstacle, Point, Swing }

fn rectangle(left: F64, bottom: F64, right: F64, top: F64) -> List<Point> {
  [Point(left, bottom), Point(right, bottom), Point(right, top), Point(left, top)]
}

fn degrees(radians: F64) -> Text { "{radians.to_degrees().to_fixed(1)}°" }

fn main() {
  door = Swing(rectangle(0, 0, 0.8, 0.04), Point(0, 0), [
    Obstacle { label: "the frame", corners: rectangle(0.78, -0.1, 2, 0) },
    Obstacle { label: "the wall", corners: rectangle(-2, -0.1, -0.05, 0) },
    Obstacle { label: "the chest", corners: rectangle(-0.9, 0.5, -0.2, 1.1) },
  ])

  for direction in Direction.all {
    stop = door.first_stop(direction) else continue
    Console.print("Turning {direction}, the door stops at {degrees(stop.angle)}:")
    for contact in stop.contacts {
      Console.print(
        "  {contact}, at ({contact.point.x.to_fixed(2)}, {contact.point.y.to_fixed(2)})"
      )
    }
  }

  var angle = 0.0
  for push in [60.0, 720.0, -30.0] {
    turn = door.turn(push.to_radians(), start: angle)
    angle = turn.angle
    against = turn.stopped_by.first().map(contact => ", against {contact.label}") else ""
    Console.print("A push of {push}° leaves it at {degrees(angle)}{against}.")
  }

  match door.free {
    :everywhere => Console.print("It fits at every angle.")
    :ranges(ranges) => {
      for range in ranges {
        Console.print("It fits from {degrees(range.low.angle)} to {degrees(range.high.angle)}.")
      }
    }
  }
}
