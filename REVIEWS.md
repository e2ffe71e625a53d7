# Reviews

## 2027-01-09, after notches
No wrong answer or panic was found. One ordinary scene takes minutes.

### What was tried
All of it went through a separate program that imports the package.
- 94,000 random scenes, against a new model that works to 260 digits. They had gaps, grazes, ties, repeated points, corners on the pivot, other pivots, and plans turned by sine and cosine. Their ranges, contacts, points, `overlapping` and `too_close` all agree.
- 1.8 million turns in such scenes, each with and without notches. Starts were at stops and between them, and many went through degrees or 1,000 laps. All agree with README.md.
- Empty polygons, -0, a gap of NaN, the largest and smallest floats, and amounts up to 1.7e308.
- Large scenes: 100,000 boxes with gaps, a cam of 200,000 corners, one obstacle given 20,000 times, and 5,000 teeth that land flat. None took more than about 3 s.
- README.md's examples, which print what they say.

### Bugs
**1. Checking a round shaft's clearance in its bore takes minutes.**

*Input.* The pivot is (0, 0). The shape is a circle of radius 10 about it, with a corner every half degree from 0°, so 720 in all. The housing is two half rings, from 0° to 180° and from 180° to 360°. Each has a corner every half degree on radius 10.5, and comes back the same way on radius 12. Both have a gap of 0.5, the clearance as drawn.

*Right answer.* No angle is free and both halves are `too_close`, since the bore's flat edges come in to just over 10.4999. That should take seconds at most. It's a small drawing, and the shaft is too close at every angle.

*What it did.* It gave that answer after 206 s, and used 500 MB. With a gap of 0.4999 it says `:everywhere` in 0.01 s. With a gap of 0.6 it takes 77 s, and with a corner every degree and a gap of 0.5, 50 s. README.md does warn that a gap which spans many short edges costs much more, and gives two minutes for gears on one axle. But a shaft in a bore is a plain use of a gap. On this machine, README.md's 15 s for the smaller gears was 15 s too.

### For the owner to decide
These follow README.md and NOTES.md, but could hurt a user. The lever is (0, 0), (4, 0), (0, 1). A box is given by two opposite corners, and the shelf is the box from (-9, 2) to (9, 3).

1. **A shape can end in no notch, and the answer doesn't say so.** Put the lever between the shelf and the box from (-9, -3) to (9, -2). `turn_to_notch(0.1, 3, start: 3.0)` gives 3.1 with no contacts, just as if it had settled. A caller who rounds that to a notch gets 120°, which is inside the shelf. This is an open question in NOTES.md.
2. **A shape can settle far from the nearest notch.** With the shelf and 10 notches, a turn of 29° settles at 0° and has no contacts, since 36° is in the shelf. With 1 notch, a turn of -9 radians stops at -210° and then goes all the way back to 0°. The ticket asks for the nearest notch, but this seems the safer reading. It's the other open question in NOTES.md.
3. **A door that's hinged on a slanted wall often can't move at all.** The door is the box from (0, 0) to (0.8, 0.04), and the wall is the box from (-1.3, -0.1) to (2, 0). Turn both by a whole number of degrees, using sine and cosine. For 178 of the 359 slants, such as 30°, no angle is free and every turn is refused, since rounding has put the hinge inside the wall. That follows from coordinates having no tolerance. But README.md says that the pivot may be on a wall, and that a door which rounding has pushed into its jamb still opens, and doesn't warn of this.
4. **Rounding can put a closed door's answers a whole turn out.** Take the same door, and the box from (0.5, 0.039999999999) to (2, 1) as its jamb. From 0, `turn(-1)` gives 5.283 and not -1, and `turn_to_notch(0, 12)` gives 6.283 and not 0. A caller who animates from the start to the answer spins the door through the jamb. With a jamb on the other side, the answers stay near 0.

## 2027-01-09, a second look
No wrong answer or panic was found. A shaft in a bore takes minutes even with no gap. The code hasn't changed since the review above, so its findings are still open.

### What was tried
- 620,000 polygons, against a check of every pair of edges. They were all lists of up to 6 points on a 3 by 3 grid, and tangles of up to 50 corners, with repeats and -0. Just the simple ones were accepted, and each pair of edges that a refusal named does meet.
- 3,600 pairs of tangled polygons of up to 45 corners, with and without gaps, changed in ways whose effect is known. They were turned exactly, scaled by 1e-200 to 1e200, moved to map coordinates, swapped with each other, and given extra corners and the other winding. The ranges changed as they should. Contacts lay on what they named, and 41,000 angles agreed with a direct test for overlap.
- Times, with one argument changed: gaps down to 5e-324, a pivot of 1e-300, wheels, scrolls, a rotor among pins, a door among 4,900 pixels, and 100,000 turns among 10,000 ranges. None took more than 14 s.
- A comb of a million corners, with no obstacles. It takes 55 s, and its mirror image 3.5 s. That's too odd an input to count as a bug.
- 200 tasks that share one `Swing`, and a label with quotes and a newline.
- The tests as Wasm, which all pass. As JavaScript, those of turns, starts, ranges, contacts, gaps and notches pass, but the whole run was too slow to finish in four minutes. There, a test of README.md's meshed gears takes about 3 s, or 10 s with a gap.

### Bugs
**1. A shaft that's drawn at the size of its bore takes minutes, with no gap.**

*Input.* The pivot is (0, 0). The shape is a circle of radius 10 about it, with 1,440 corners, at the angles `tau * i / 1440`. The housing is two half rings, from 0° to 180° and from 180° to 360°. Each has the shaft's own corners on its inside, and comes back the same way on radius 12. Neither has a gap.

*Right answer.* The shaft fits at angle 0 and nowhere else. That should take seconds at most. A drawing often gives a shaft and its bore the same size, and this one has about 4,300 corners in all.

*What it did.* It gave that answer after 147 s, and used 1 GB. With 720 corners it takes 36 s, and with 360, 7 s. With a bore of radius 10.0001 or 9.999, it takes under 0.1 s. README.md does say that time is at worst the product of the sizes, but its slowest scene with no gap takes 10 s. This is like the bug above, but making gaps faster wouldn't mend it.

### For the owner to decide
These follow README.md and NOTES.md, but could hurt a user. Boxes and the lever are as above.

1. **A round wheel that rests on the floor can't spin.** The wheel has radius 1 about the pivot (0, 0), and 360 corners from sine and cosine. The floor is the box from (-2, -2) to (2, -1). `turn(1)` is stopped at 0, and there are some 180 ranges, since rounding makes about half the corners a little too long. No wheel with a multiple of 4 corners, from 8 to 360, was free everywhere. With the floor 1e-15 lower, the first one is. SPEC.md says that a graze doesn't stop a turn, and README.md doesn't warn that a computed graze is seldom exact.
2. **A closed door often won't open if its plan was saved with fewer digits.** The door is the box from (0, 0) to (0.8, 0.04), and its jamb is the box from (0.5, -0.1) to (2, 0). Turn both by a whole number of degrees. At full precision, `turn(1)` works at all 359 slants. It's refused as an overlap at 156 of them if the coordinates went through F32, as at 3°, and at 184 if they have six decimal places, as at 2°. It's refused at 23, such as 24°, if the hinge is at the map position (512345.678, 5412345.123). README.md says that a door which rounding has pushed into its jamb still opens, but all of these are past its 1e-9, and a caller can't widen that.
3. **A shape can be stuck at a stop if its angle was saved with fewer digits.** Stop the lever at 30°, against the box from (-9, 2) to (9, 5), and keep the angle in an F32. A turn of -0.1 from it, away from the box, is refused. Over 299 heights of the box, that happens at 152 with F32, and at 126 with degrees to six places.
4. **A computed ring that repeats its first point is sometimes refused.** Take 37 points on a circle of radius 3 about (0, 0), at 3° plus `tau * i / 36`. The last misses the first by a rounding, and the answer is that edges 0 and 35 "cross, touch or overlap". That happens for 31 of the 360 whole degrees that it could start from. Only an exact repeat counts as one corner.
