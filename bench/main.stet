// Times a few large scenes. Their coordinates use all 17 digits, as computed ones do.

import swing { Obstacle, Point, Swing }
import ../geometry/shapes { circle, gear, moved, origin }

fn time(name: Str, shape: [Point], polygons: [List<Point>], gap: F64 = 0.0) {
  obstacles = polygons.map(corners => Obstacle { label: "obstacle", corners, gap })
  start = Clock.monotonic()
  found = Swing(shape, origin, obstacles)
  free = if found.free is :ranges(ranges) { "in {ranges.size} ranges" } else { "everywhere" }
  Console.print("{name}: {(Clock.monotonic() - start).ms()} ms, free {free}")
}

fn time_turns(name: Str, found: Swing) {
  for notches in [none, some(12), some(1_000_000)] {
    start = Clock.monotonic()
    var angle = 0.0
    for i in 0..1_000_000 {
      amount = F64(i % 19 - 9) / 3.0
      angle = match notches {
        some(count) => found.turn_to_notch(amount, count, start: angle).angle
        none => found.turn(amount, start: angle).angle
      }
    }

    took = (Clock.monotonic() - start).ms()
    Console.print("a million turns {name}, with {notches else 0} notches: {took} ms, to {angle}")
  }
}

fn main() {
  arm = [Point(0, -1e-5), Point(10, 0), Point(0, 1e-5)]
  posts = circle(5, 10_000).map(center => moved(circle(1e-4, 4), center.x, center.y))
  time("an arm among 10,000 posts", arm, posts)
  time("a cam and a roller, of 10,000 corners each", moved(circle(2, 10_000), 1, 0), [
    moved(circle(1, 10_000), -3, 0),
  ])
  time("meshed gears, of 500 corners each", gear(9.8, 10, 500), [
    moved(gear(9.8, 10, 500), 19.9, 0),
  ])
  time("gears on one axle, of 500 corners each", gear(5, 10, 500), [gear(6, 11, 500)])

  time("an arm among 10,000 posts with gaps", arm, posts, gap: 1e-3)
  time("the same posts, out of reach", circle(4, 4), posts, gap: 1e-3)
  (cam, roller) = (moved(circle(2, 1000), 1, 0), moved(circle(1, 1000), -3, 0))
  time("a cam and a roller with a gap, of 1,000 corners each", cam, [roller], gap: 0.025)
  (driver, driven) = (gear(9.8, 10, 500), moved(gear(9.8, 10, 500), 19.9, 0))
  time("meshed gears with a gap, of 500 corners each", driver, [driven], gap: 0.01)
  (small, large) = (gear(5, 10, 200), gear(6, 11, 200))
  time("gears on one axle with a gap, of 200 corners each", small, [large], gap: 0.01)

  time_turns("in the open", Swing(arm, origin, []))
  post = Obstacle { label: "post", corners: moved(circle(1, 4), 3, 4) }
  time_turns("beside a post", Swing(arm, origin, [post]))
}
