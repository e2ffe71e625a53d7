import math { pi, tau }
import random

const counts = [1, 2, 7, 12, 13, 360, 999_983, 1_000_000]

expect beside(2.0, 1.0, 4) == (pi / 2.0, pi)
expect beside(-3.0, 1.0, 4) == (-pi, -pi / 2.0)

test "whole turns, and equal parts of a turn, have the same angle with any count" {
  count = counts[each(0..counts.size)]
  expect angle_of(count, count) == tau and angle_of(-3 * count, count) == -3.0 * tau
  expect every number in -24..=24 { angle_of(number, 12) == angle_of(30 * number, 360) }
}

test "the notch at 0 is never -0" {
  expect beside(each(-0.0, -5e-324, -0.1, 0.1), each(-1.0, 1.0), 12).0.bits() == 0
}

test "an end that's within 1e-9 of halfway falls back, on either side of it and of 0" {
  (count, number) = (counts[each(0..counts.size)], each(-1000, -1, 0, 5))
  (lower, higher) = (angle_of(number, count), angle_of(number + 1, count))
  halfway = (lower + higher) / 2.0
  for end in [halfway - 0.99e-9, halfway, halfway + 0.99e-9] {
    expect [1.0, 0.0, -0.0].all(amount => beside(end, amount, count) == (lower, higher))
    expect beside(end, -5e-324, count) == (higher, lower)
  }

  expect beside(halfway - 1.01e-9, -1.0, count) == (lower, higher)
  expect beside(halfway + 1.01e-9, 1.0, count) == (higher, lower)
}

test "an angle of any size has a notch close by, and that notch is its own nearest" {
  count = counts[each(0..counts.size)]
  var rng = random.new(1)
  for _ in 0..5000 {
    end = (2.0 * rng.float() - 1.0).ldexp(rng.between(-20, 60))
    (nearer, other) = beside(end, 2.0 * rng.float() - 1.0, count)
    expect min(nearer, other) <= end <= max(nearer, other)
    expect (nearer - end).abs() <= pi / F64(count) + 1e-9 + 4e-16 * end.abs()
    expect [-1.0, 0.0, 1.0].all(amount => beside(nearer, amount, count).0 == nearer)
  }
}

test "an end stays put where notches are closer together than floats" {
  count = counts[each(0..counts.size)]
  end = each(-1.0, 1.0) * each(angle_of(farthest, count), 1e17, F64.max_value())
  expect beside(end, 1.0, count) == (end, end)
}
