# Notes

## Open questions
None.

## Rules that must always hold
1. No rod in a final answer pushes: its tension is never negative.
2. A slack rod is dropped and never put back, so the solving always ends. No rod that's reported as slack is drawn out beyond its play, but for a billionth of that play, which is allowed for rounding.
3. Every stack that I pass in gets its forces, or a named reason why not.
4. A box is judged by the table row for its own bay and tier.
5. Any force above that row's limit is flagged, and a stack with such a force, or with no answer, is never said to hold.
6. The forces balance, with or without play: the deck and the rods take all that the sea and the wind put on the boxes.
7. The package only reads, and only from the folder that I hand it.
8. In tables that are accepted, no line's row is lost, no two rows of one bay overlap, and no two of a bay's lashings differ only in the case of the letters A to Z.
9. A stack is never given forces with a lashing that its row may not use. Which lashings a row may use decides only whether its stack is solved, and never that stack's forces.
10. No stack with a box under 1,000 kg is given forces.
11. A stack that's refused for its lashing, its boxes or its play shelters no other.
12. No part of a box is spared the wind unless every neighbour has a box beside it, at that height and along its whole length, and there's at least one.
13. With no wind, a stack's forces and verdict come from the sea alone, whatever else is in the call.
14. The order of the stacks changes no answer.
15. One stack's play, if it's in range, changes no other stack's answer.

## Other rules
These are the ones that neither SPEC.md nor README.md gives.

### Reasons
- A stack with several faults gets the first of these: a bad motion, a bad wind, an unknown position, a lashing that its row may not use, a fault in a box, an unknown lashing, a rod with no length, a bad play, and then a reason from working out its forces.
- Of the boxes' faults, the lowest box's comes first. Within a box, the order is a tier with no limits, its weight, its height, its centre of gravity, its stiffness, a tier below the base, a repeated tier, and an empty slot below it.
- A motion needs a finite axis, angles of 0 to 90 degrees, and periods above 0, even for an angle of 0. Otherwise every stack is unsolved, with `:bad_motion`. A wind that's out of range gives every stack `:bad_wind`.
- A container's centre of gravity may be anywhere from its base to its top, and its height and both ends' stiffnesses must be above 0.
- An empty stack holds, unless it has one of the faults above.
- A stack with `:rod_has_no_length` counts as refused for its lashing, and so gives no shelter.
- `:dropped_rod_stretched` takes a container more than about T²/4 metres below the axes, for a roll period of T seconds.
- A stack is unsolved if a force, or the stiffness of a joint with its rods, is too large for a float. So is one with a loose rod whose tension would be lost in rounding, since it takes over 10¹² kN to stretch it by its play. Both get `:overflow`.

### Forces
- The spec's "permitted loads by bay and tier" are the rod tension, the racking of the ends and sides, and the weight that a tier carries.
- A post's compression is the larger of those at its top and its bottom. The bottom's includes a quarter of the container's own weight, which errs on the safe side.
- A rod whose tier has no container isn't fitted, and isn't reported. Any slack rod is reported with a tension of 0.
- Play doesn't change a rod's length or slope.
- The wind blows in the rolled attitudes even if the roll is 0°. It acts straight across the deck, and each end of a box takes half.

### Tables
- A ditto mark other than a quote mark ("), such as a curly quote, is taken for a lashing's name.
- A lashing with a semicolon in its name can't be named for a row.
- Spaces and tabs around a heading are dropped before it's compared with `lashings`.
- A line break in a cell is an LF or a CR, and is refused in the header too. A quote that's never closed is refused as bad CSV, with the line on which it opens.
