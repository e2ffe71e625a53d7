// Sifting is only for speed. So these scenes are answered twice, with every pair sifted and with
// none. That takes private calls, which a file in tests/ can't make.

import math { tau }
import random { Rng }
import ./geometry/shapes { circle, half_rings, rounded, turned }
import ./input
import ./sweep/events { Scene }
import ./swing { Obstacle, Point, Swing }
import ./tests/helpers { with_gaps }
import ./tests/random_scenes { points, random_gap, random_scene }

// Returns how many events sifting saved.
fn compare(shape: [Point], obstacles: [Obstacle]) -> Int {
  scene = input.checked_scene(shape, Point(0, 0), obstacles) catch _ { return 0 }
  (few, all) = (Scene { ..scene, sifting: :all }.marks(), Scene { ..scene, sifting: :off }.marks())
  (sifted, plain) = (Swing.from_marks(scene, few), Swing.from_marks(scene, all))
  expect sifted.free == plain.free
  expect sifted.overlapping == plain.overlapping and sifted.too_close == plain.too_close
  all.sum(mark => mark.size) - few.sum(mark => mark.size)
}

test "sifting changes no answer among grazes, ties and near ties" {
  var rng = random.new(u64(each(0..10))), saved = 0
  for _ in 0..30 {
    scene = random_scene(edit rng)
    gaps = scene.obstacles.map(
      polygon => F64(rng.below(2) * random_gap(edit rng, scene, polygon)) / 10.0
    )
    slant = F64(rng.below(2)) * rng.float()
    saved += compare(
      turned(points(scene.shape), slant),
      with_gaps(scene.obstacles.map(polygon => turned(points(polygon), slant)), gaps),
    )
  }

  expect saved >= 100
}

test "sifting changes no answer for a shaft in a bore" {
  var rng = random.new(u64(each(0..5))), saved = 0
  for _ in 0..30 {
    // Rounding to a few places makes exact ties.
    (half, places) = (rng.between(2, 8), [1, 6, 15][rng.below(3)])
    gap = [0.0, 0.0, 0.5, 1e-3, 1e-15][rng.below(5)]

    // The bore is from the shaft's own size to where the shaft just spins.
    spins = (10.0 + gap) / (tau / F64(4 * half)).cos()
    bore = [10.0 + gap, spins, spins, 10.0 + gap + (spins - 10.0 - gap) * rng.float()][rng.below(4)]
    housing = half_rings(bore, 2 * half, rim: 20).map(ring => rounded(ring, places))
    corners = if rng.chance(0.8) { 2 * half } else { rng.between(3, 16) }
    shaft = rounded(circle(10, corners, phase: [0.0, 0.0, rng.float()][rng.below(3)]), places)
    saved += compare(shaft, with_gaps(housing, [gap, gap]))
  }

  expect saved >= 100
}

test "sifting changes no answer when sizes are wildly different" {
  var rng = random.new(u64(each(0..10)))
  for _ in 0..10 {
    points = List.filled_by(7, _ => Point(any_size(edit rng), any_size(edit rng)))
    gap = F64(rng.below(2)) * any_size(edit rng).abs()
    _ = compare(points[..3], with_gaps([copy points[rng.between(2, 4)..][..3]], [gap]))
  }
}

fn any_size(edit rng: Rng) -> F64 {
  (2.0 * rng.float() - 1.0) * [0.0, 1e-60, 1e-36, 1e-30, 1e-17, 1.0, 1.0, 1.0][rng.below(8)]
}
