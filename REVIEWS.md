# Reviews

## 2027-01-09, after notches
No wrong answer or panic was found. One ordinary scene takes minutes.

### What was tried
All of it went through a separate program that imports the package.
- 94,000 random scenes, against a new model that works to 260 digits. They had gaps, grazes, ties, repeated points, corners on the pivot, other pivots, and plans turned by sine and cosine. Their ranges, contacts, points, `overlapping` and `too_close` all agree.
- 1.8 million turns in such scenes, each with and without notches. Starts were at stops and between them, and many went through degrees or 1,000 laps. All agree with README.md.
- Empty polygons, -0, a gap of NaN, the largest and smallest floats, and amounts up to 1.7e308.
- Large scenes: 100,000 boxes with gaps, a cam of 200,000 corners, one obstacle given 20,000 times, and 5,000 teeth that land flat. None took more than about 3 s.
- README.md's examples, which print what they say.

### Bugs
**1. Checking a round shaft's clearance in its bore takes minutes.**

*Input.* The pivot is (0, 0). The shape is a circle of radius 10 about it, with a corner every half degree from 0°, so 720 in all. The housing is two half rings, from 0° to 180° and from 180° to 360°. Each has a corner every half degree on radius 10.5, and comes back the same way on radius 12. Both have a gap of 0.5, the clearance as drawn.

*Right answer.* No angle is free and both halves are `too_close`, since the bore's flat edges come in to just over 10.4999. That should take seconds at most. It's a small drawing, and the shaft is too close at every angle.

*What it did.* It gave that answer after 206 s, and used 500 MB. With a gap of 0.4999 it says `:everywhere` in 0.01 s. With a gap of 0.6 it takes 77 s, and with a corner every degree and a gap of 0.5, 50 s. README.md does warn that a gap which spans many short edges costs much more, and gives two minutes for gears on one axle. But a shaft in a bore is a plain use of a gap. On this machine, README.md's 15 s for the smaller gears was 15 s too.

### For the owner to decide
These follow README.md and NOTES.md, but could hurt a user. The lever is (0, 0), (4, 0), (0, 1). A box is given by two opposite corners, and the shelf is the box from (-9, 2) to (9, 3).

1. **A shape can end in no notch, and the answer doesn't say so.** Put the lever between the shelf and the box from (-9, -3) to (9, -2). `turn_to_notch(0.1, 3, start: 3.0)` gives 3.1 with no contacts, just as if it had settled. A caller who rounds that to a notch gets 120°, which is inside the shelf. This is an open question in NOTES.md.
2. **A shape can settle far from the nearest notch.** With the shelf and 10 notches, a turn of 29° settles at 0° and has no contacts, since 36° is in the shelf. With 1 notch, a turn of -9 radians stops at -210° and then goes all the way back to 0°. The ticket asks for the nearest notch, but this seems the safer reading. It's the other open question in NOTES.md.
3. **A door that's hinged on a slanted wall often can't move at all.** The door is the box from (0, 0) to (0.8, 0.04), and the wall is the box from (-1.3, -0.1) to (2, 0). Turn both by a whole number of degrees, using sine and cosine. For 178 of the 359 slants, such as 30°, no angle is free and every turn is refused, since rounding has put the hinge inside the wall. That follows from coordinates having no tolerance. But README.md says that the pivot may be on a wall, and that a door which rounding has pushed into its jamb still opens, and doesn't warn of this.
4. **Rounding can put a closed door's answers a whole turn out.** Take the same door, and the box from (0.5, 0.039999999999) to (2, 1) as its jamb. From 0, `turn(-1)` gives 5.283 and not -1, and `turn_to_notch(0, 12)` gives 6.283 and not 0. A caller who animates from the start to the answer spins the door through the jamb. With a jamb on the other side, the answers stay near 0.
