# Notes

## Open questions
- **How near counts as touching?** The spec gives no tolerance, so there is none. A coordinate means exactly the decimal that it prints as. A caller whose own rounding pushes a corner 1e-16 into a wall is told that the shape starts in overlap.
- **What if the shape starts in overlap?** Its free ranges are still found, and the obstacles that it overlaps are named, but a turn from there is refused.
- **Which edge is named when two corners meet?** Each corner lies on both of the other's edges, so all four pairs are listed as ties.
- **Is a wall with no thickness an obstacle?** Nothing could overlap it, so it's refused rather than passed through.
- **Should a `start` that's within rounding of a stop count as that stop?** It doesn't. A caller who stores a stop at -30° as 330° is refused about half the time, as starting in overlap. Snapping to the stop would need a tolerance, and a choice of side at an obstacle thinner than that.
- **Is a touch at the pivot one of a stop's ties?** It isn't listed, since it never moves. So a door that's hinged on a wall and closes flat names only its far corner.
- **May ranges that floats can't tell apart be merged or dropped?** All are kept, a float apart. So 10,000 of them drift by 2e-12, into angles that aren't free.
- **Should `overlapping` and `Invalid` give an obstacle's index, as a contact does?** They give only its label, which doesn't say which one it is if labels are shared.

## Rules that must always hold
1. At an angle that's called free, the shape overlaps nothing. At any other angle, it overlaps something. Both hold to within the rounding of a range's ends.
2. A turn never passes through an obstacle, however thin the obstacle or large the turn.
3. Only overlap stops a turn. A shape that starts in contact may turn away, and a graze goes by.
4. Every stop names its obstacle, corner and edge, and lists all the contacts that tie.
5. A polygon with no clear inside is refused, and never guessed at.

## Other rules
- A graze that happens at the very angle of a stop isn't one of that stop's contacts.
- A point that's repeated in a row, as in a closed ring, is one corner with the lowest of its numbers. Other corners and edges keep theirs.
- Obstacles may share a label.
- A polygon that crosses or touches itself in several places is refused for any one of them.
- A stop's contacts are sorted by obstacle, then the shape's corners before the obstacle's, then by corner and edge.
- A turn that ends exactly at a stop's angle is made in full, and isn't called stopped. That includes a push from a stop that's too small to change its float.
- A `start` that's in no listed range is moved by whole turns of the float `tau` to find one, and the answer is in that range's angles. It keeps its side of 0, so -1e-17 is tried as the float before `tau`, and never as 0.
- Two ranges never share a float. If the overlap between them is too thin for floats to show, the second begins one float later. So many such ranges in a row drift by a float each.
- Nor do ranges share an angle a whole turn apart. The last one ends before `tau`, and the first begins less than a turn before that end. So a turn of `tau` is stopped unless the shape is free everywhere.
