import random

const step = full_turn / 16

fn in_steps(low: Int, high: Int, slack: Int) -> Estimate {
  Estimate { low: low * step, high: high * step, slack: slack * step }
}

// Each estimate has a pair of its own, and this returns their places.
fn kept_of(estimates: [Estimate]) -> List<Int> {
  var sieve = Sieve<Int>()
  for i, estimate in estimates { sieve.add(i, estimate) }
  sieve.finish().0.keys().sorted()
}

test "a pair is dropped if others surely block all that it may" {
  expect kept_of([in_steps(3, 5, 1), in_steps(1, 7, 1)]) == [1]
  expect kept_of([in_steps(2, 6, 0), in_steps(0, 4, 0), in_steps(4, 8, 0)]) == [1, 2]
}

test "pairs that may tie at an end are all kept, and so is one that may block nothing" {
  expect kept_of([in_steps(2, 5, 1), in_steps(1, 7, 1), in_steps(1, 7, 1)]) == [0, 1, 2]
  expect kept_of([in_steps(1, 7, 1), in_steps(10, 9, 1)]) == [0, 1]
}

test "angles are the same on every lap" {
  laps = 16 * each(-2..=2)
  expect kept_of([in_steps(-3, 3, 0), in_steps(15 + laps, 17 + laps, 1)]) == [0]
}

test "a pair is dropped if something else is known to block all that it may" {
  var sieve = Sieve<Int>()
  sieve.add(none, in_steps(2, 6, 0))
  sieve.add(0, in_steps(3, 5, 1))
  sieve.add(1, in_steps(4, 8, 1))
  expect sieve.finish() == (Set.of([1]), [in_steps(2, 7, 0)])
}

test "a sieve is full once every angle is surely blocked" {
  slack = each(0, 1)
  var sieve = Sieve<Int>()
  for i in 0..100 { sieve.add(i, in_steps(i % 4 * 4, i % 4 * 4 + 5, slack)) }
  sieve.thin()
  expect sieve.is_full() == (slack == 0)
}

test "few pairs are kept, even if each blocks a little more than the last" {
  expect kept_of(List.filled_by(10_000, i => Estimate { low: 0, high: 9 * i, slack: 0 })).size <= 2
}

test "whatever a dropped pair may block, a kept one surely does" (seed: u64) {
  var rng = random.new(seed)
  estimates = List.filled_by(rng.between(0, 80), _ => {
    low = rng.between(-40, 40)
    in_steps(low, low + rng.between(-2, [4, 8, 40][rng.below(3)] - 1), rng.below(3))
  })

  kept = kept_of(estimates)
  for i, estimate in estimates {
    if kept.has(i) { continue }
    for tick in estimate.low - estimate.slack..estimate.high + estimate.slack by step {
      expect kept.map(other => estimates[other]).any(other => {
        (tick - other.low - other.slack).floor_mod(full_turn)
          < other.high - other.low - 2 * other.slack
      })
    }
  }
}
