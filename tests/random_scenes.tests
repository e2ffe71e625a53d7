// Random scenes on a small grid, where grazes, flat edges, shared corners and ties are common.

import random { Rng }
import swing { Point }
import ./model { Angle, Dot, Polygon }

pub data Scene { shape: Polygon, obstacles: List<Polygon>, room: Angle }

pub fn points(polygon: Polygon) -> List<Point> { polygon.map(dot => Point(F64(dot.x), F64(dot.y))) }

pub fn random_dots(edit rng: Rng) -> Polygon {
  (x, y, size) = (rng.between(-4, 4), rng.between(-4, 4), rng.between(1, 4))
  dots = List.filled_by(rng.between(3, 8), _ => {
    Dot { x: x + rng.between(-size, size), y: y + rng.between(-size, size) }
  })

  if rng.chance(0.9) { return dots }
  [dots[0], Dot { x: dots[0].x, y: dots[1].y }, dots[1], Dot { x: dots[1].x, y: dots[0].y }]
}

fn random_polygon(edit rng: Rng) -> Polygon {
  loop {
    dots = random_dots(edit rng)
    if model.is_simple(dots) { return dots }
  }
}

// Most scenes have room for the shape at some angle, and are crowded so that it's a tight fit.
pub fn random_scene(edit rng: Rng) -> Scene {
  shape = random_polygon(edit rng)
  (has_room, room) = (rng.chance(0.8), Angle { rise: rng.between(-1, 2), run: 1 })
  obstacles = List.filled_by(rng.between(1, 8), _ => random_polygon(edit rng))
  Scene {
    shape,
    obstacles: obstacles.filter(other => not (has_room and model.overlaps(shape, other, room))),
    room,
  }
}

// Returns a gap in tenths. Most leave the scene its room, and often with nothing to spare.
pub fn random_gap(edit rng: Rng, scene: Scene, obstacle: Polygon) -> Int {
  distance = model.distance(scene.shape, obstacle, scene.room.radians())
  widest = (10.0 * distance + 1e-9).floor().to_int() else panic("the scene is small")
  match rng.below(10) {
    0 => 0
    1 => 5 * rng.between(1, 4)
    2 | 3 | 4 => widest - widest % 10
    else => widest
  }
}
