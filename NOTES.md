# Notes

## Open questions
None.

## Rules that must always hold
1. At an angle that's called free, and all through a turn, the shape overlaps nothing and is at least each obstacle's gap from it. At any other angle, it overlaps one or is too close to one. Both hold to within the rounding of a range's ends.
2. A turn never passes through an obstacle, however thin the obstacle or large the turn.
3. Only overlap, or getting too close, stops a turn. A shape that starts in contact or exactly the gap away may turn away, and a graze or a pass at exactly the gap goes by.
4. Every stop names its obstacle, corner and edge, and lists all the contacts that tie.
5. A polygon with no clear inside is refused, and never guessed at.
6. A shape that has come to a stop can always turn away from it, though its angle went through degrees or up to a thousand whole turns, unless the overlap there is too thin to tell its sides apart.
7. A turn ends at a free angle in the range that it starts in. A start that counts as a stop never gets through that stop.
8. A start that's more than 1e-9, and rounding, from every free angle is refused.
9. Raising a gap never frees an angle, rounding aside. A gap of 0 is the same as none.
10. Settling into a notch never takes a shape out of its range, so rules 1, 2 and 7 hold for it too.
11. On a given lap, a notch's angle is the very same number whichever turns led to it.
12. A shape that has settled stays where it is, if it's turned by 0 with the same notches.
13. If a start of 0 is accepted, a turn from it that has no notches and isn't stopped ends within 1e-9, and rounding, of its amount, whichever way it goes.
14. Speed changes no answer: no obstacle is skipped however thin it is, and every stop lists all its ties.

## Other rules
- Being too close counts as overlap wherever these notes speak of ranges, stops and starts. Only `overlapping` and `too_close` tell the two apart.
- Coordinates and gaps have no tolerance. Each means exactly the decimal that it prints as, so a corner that's 1e-16 into a wall overlaps it.
- A shape that starts in overlap still gets its ranges, and `overlapping` names what it overlaps as it's given, even if a start of 0 counts as a stop.
- Two corners that meet are four ties, since each lies on both of the other's edges.
- A polygon with no area is refused, since nothing could overlap it.
- A touch at the pivot isn't listed. So a door that's hinged on a wall and closes flat names only its far corner.
- With a gap, each corner and opposing edge are judged by their own distance. A corner on the pivot is never listed, since its distance can't change, but an edge that runs from the pivot may be.
- A gap of -0 is 0. A scene with both a bad polygon and a bad gap is refused for the polygon.
- A contact's point on the shape has an infinite coordinate if the gap puts it beyond the largest float.
- A graze that happens at the very angle of a stop isn't one of that stop's contacts.
- A point that's repeated in a row, as in a closed ring, is one corner with the lowest of its numbers. Other corners and edges keep theirs.
- Obstacles may share a label. So each entry of `overlapping`, and the `Invalid` for a bad obstacle, has the index too, and the message shows both.
- A polygon that crosses or touches itself in several places is refused for any one of them.
- A stop's contacts are sorted by obstacle, then the shape's corners before the obstacle's, then by corner and edge.
- A turn that ends exactly at a stop's angle is made in full, and isn't called stopped. That includes a push from a stop that's too small to change its float.
- A `start` that's in no listed range is moved by whole turns of the float `tau` to find one, and the answer is in that range's angles. It keeps its side of 0, so -1e-17 is tried as the float before `tau`, and not as 0.
- A `start` that's still in no range, even 0, lies in an overlap between two stops. If just one of them is within 1e-9 radians, the answer is what that stop's listed angle gives as the start. If both are, or neither, or no angle is free, it's refused as an overlap.
- A start's distance to a stop is measured through the overlap. So a start that's just outside the only range counts as the stop on its side, even if that range is narrower than 1e-9.
- A turn whose `start + amount` overflows is refused as not finite, before its start is looked at.
- Ranges that floats can't tell apart are all kept, and never share a float. If the overlap between two is too thin for floats to show, the second begins one float later. So many such ranges in a row drift by a float each, or 2e-12 for 10,000.
- Nor do ranges share an angle a whole turn apart. The last one ends before `tau`, and the first begins less than a turn before that end. So a turn of `tau` is stopped unless the shape is free everywhere.
- A notch that's in an overlap counts as a stop just as a start does, and then has that stop's angle. So rounding doesn't cost a handle the notch at its end stop. A notch that's free on the far side of a thin obstacle, or is within 1e-9 of both its sides, doesn't count.
- A shape whose range has no notch stays where the turn ended, and the answer has no flag for that.
- The notch at angle 0 is never -0, and an amount of -0 falls back as 0 does.
- From 2^53 notches either side of 0, notches are closer together than floats, so a turn stays where it ended.
- A bad count of notches is refused before the start or the amount is looked at.
