// Sifting is only for speed. So these scenes are answered twice, with every pair sifted and with
// none.

import random { Rng }
import ./tests/helpers { with_gaps }
import ./tests/model { Dot }
import ./tests/random_scenes { random_gap, random_scene }

// Returns how many events sifting saved.
fn compare(shape: [Point], obstacles: [Obstacle]) -> Int {
  scene = checked_scene(shape, Point(0, 0), obstacles) catch _ { return 0 }
  (few, all) = (scene.marks(crowd: 0), scene.marks(crowd: u32.max_value()))
  (sifted, plain) = (Swing.from_marks(scene, few), Swing.from_marks(scene, all))
  expect sifted.free == plain.free
  expect sifted.overlapping == plain.overlapping and sifted.too_close == plain.too_close
  all.sum(mark => mark.size) - few.sum(mark => mark.size)
}

test "sifting changes no answer among grazes, ties and near ties" {
  var rng = random.new(u64(each(0..10))), saved = 0
  for _ in 0..30 {
    scene = random_scene(edit rng)
    gaps = scene.obstacles.map(
      polygon => F64(rng.below(2) * random_gap(edit rng, scene, polygon)) / 10.0
    )
    slant = F64(rng.below(2)) * rng.float()
    saved += compare(
      slanted(scene.shape, slant),
      with_gaps(scene.obstacles.map(polygon => slanted(polygon, slant)), gaps),
    )
  }

  expect saved >= 100
}

fn slanted(polygon: [Dot], angle: F64) -> List<Point> {
  (cos, sin) = (angle.cos(), angle.sin())
  polygon.map(
    dot => Point(cos * F64(dot.x) - sin * F64(dot.y), sin * F64(dot.x) + cos * F64(dot.y))
  )
}

// Its corners are evenly spaced, and may be rounded to a few places, which makes exact ties.
fn wheel(radius: F64, corners: Size, phase: F64, places: Int) -> List<Point> {
  List.filled_by(corners, i => {
    angle = tau * F64(i) / F64(corners) + phase
    Point((radius * angle.cos()).round_to(places), (radius * angle.sin()).round_to(places))
  })
}

test "sifting changes no answer for a shaft in a bore" {
  var rng = random.new(u64(each(0..5))), saved = 0
  for _ in 0..30 {
    (half, places) = (rng.between(2, 8), [1, 6, 15][rng.below(3)])
    gap = [0.0, 0.0, 0.5, 1e-3, 1e-15][rng.below(5)]

    // The bore is from the shaft's own size to where the shaft just spins.
    spins = (10.0 + gap) / (tau / F64(4 * half)).cos()
    bore = [10.0 + gap, spins, spins, 10.0 + gap + (spins - 10.0 - gap) * rng.float()][rng.below(4)]
    (inside, outside) = (wheel(bore, 2 * half, 0, places), wheel(20, 2 * half, 0, places))
    upper = inside[..half + 1] + outside[..half + 1].reversed()
    lower = inside[half..] + [inside[0], outside[0]] + outside[half..].reversed()
    corners = if rng.chance(0.8) { 2 * half } else { rng.between(3, 16) }
    shaft = wheel(10, corners, [0.0, 0.0, rng.float()][rng.below(3)], places)
    saved += compare(shaft, with_gaps([upper, lower], [gap, gap]))
  }

  expect saved >= 100
}

test "sifting changes no answer when sizes are wildly different" {
  var rng = random.new(u64(each(0..10)))
  for _ in 0..10 {
    points = List.filled_by(7, _ => Point(any_size(edit rng), any_size(edit rng)))
    gap = F64(rng.below(2)) * any_size(edit rng).abs()
    _ = compare(points[..3], with_gaps([copy points[rng.between(2, 4)..][..3]], [gap]))
  }
}

fn any_size(edit rng: Rng) -> F64 {
  (2.0 * rng.float() - 1.0) * [0.0, 1e-60, 1e-36, 1e-30, 1e-17, 1.0, 1.0, 1.0][rng.below(8)]
}
