# Notes

## Open questions
None.

## Rules that must always hold
Being nearer to an obstacle than its gap counts as overlap here.

1. The shape overlaps nothing at an angle that's called free, or all through a turn. At any other angle it overlaps something. Both hold to within the rounding of a range's ends.
2. No obstacle is ever skipped, however thin it is or large the turn, and every stop names its obstacle, corner and edge, with all the contacts that tie. Nothing that's done for speed may change an answer.
3. Only overlap stops a turn. A shape that starts in contact or exactly the gap away may turn away, and a graze or a pass at exactly the gap goes by.
4. A turn ends at a free angle in the range that it starts in, even if it then settles into a notch. So a start that counts as a stop never gets through that stop.
5. A shape that has come to a stop can always turn away from it, though its angle went through degrees or up to a thousand whole turns, unless the overlap there is too thin to tell its sides apart. But a start that's more than 1e-9, and rounding, from every free angle is refused.
6. If a start of 0 is accepted, a turn from it that has no notches and isn't stopped ends within 1e-9, and rounding, of its amount, whichever way it goes.
7. Notches never drift. On a given lap, a notch's angle is the very same number whichever turns led to it, and a shape that has settled stays where it is if it's turned by 0 with the same notches.
8. Raising a gap never frees an angle, rounding aside.
9. A polygon with no clear inside is refused, and never guessed at.

## Other rules
These are the ones that neither SPEC.md nor README.md gives.

**Input**
- A point that's repeated in a row is one corner with the lowest of its numbers. Other corners and edges keep theirs.
- A gap of -0 is 0.
- A scene with both a bad polygon and a bad gap is refused for the polygon. One that crosses or touches itself in several places is refused for any one of them.
- The text of a bad obstacle's refusal shows both its index and its label.
- A turn is refused first for a bad count of notches, then for an angle or a `start + amount` that isn't finite, and only then for a start in an overlap.

**Ranges**
- Ranges that floats can't tell apart are all kept, and never share a float. If the overlap between two is too thin for floats to show, the second begins one float later. So many such ranges in a row drift by a float each, or 2e-12 for 10,000.
- The last range ends before `tau`, and the first begins less than a turn before that end. A range that's listed a whole turn back, for a start of 0, is moved by `tau` to within 1e-14.

**Turns**
- A turn that ends exactly at a stop's angle is made in full, and isn't called stopped. That includes a push from a stop that's too small to change its float.
- A start that's moved by whole turns keeps its side of 0, so -1e-17 is tried as the float before `tau`, and not as 0.
- A start's distance to a stop is measured through the overlap. So a start that's just outside the only range counts as the stop on its side, even if that range is narrower than 1e-9.
- A notch doesn't count as a stop if it's free on the far side of a thin obstacle, or is within 1e-9 of both its sides.
- The notch at angle 0 is never -0, and an amount of -0 falls back as 0 does.

**Contacts**
- A stop's contacts are sorted by obstacle, then the shape's corners before the obstacle's, then by corner and edge.
- With a gap, a stop lists every corner and opposing edge that are exactly the gap apart and would be closer just past it. So a corner on the pivot is never listed, since its distance can't change, but an edge that runs from the pivot may be.
- A contact's point on the shape has an infinite coordinate if the gap puts it beyond the largest float.
- A contact's coordinate that's 0 may be -0.
