# Notes

## Open questions
None.

## Rules that must always hold
1. No rod in a final answer pushes: its tension is never negative.
2. A slack rod is dropped and never put back, so the solving always ends. No rod that's reported as slack is drawn out beyond its play, but for a billionth of that play, which is allowed for rounding.
3. Every stack that I pass in gets its forces, or a named reason why not.
4. A box is judged by the table row for its own bay and tier.
5. Any force above that row's limit is flagged, and a stack with such a force, or with no answer, is never said to hold.
6. The forces balance, with or without play: the deck and the rods take all that the sea and the wind put on the boxes.
7. The package only reads, and only from the folder that I hand it.
8. In tables that are accepted, no line's row is lost.
9. A stack is never given forces with a lashing that its row may not use.
10. Which lashings a row may use decides only whether its stack is solved, and never that stack's forces. A stack that's refused for its lashing shelters no other.
11. No part of a box is spared the wind unless every neighbour has a box beside it, at that height and along its whole length, and there's at least one.
12. With no wind, a stack's forces and verdict come from the sea alone, whatever else is in the call.
13. The order of the stacks changes no answer.
14. With no play, a stack has just the answer that it had before play could be given.
15. One stack's play, if it's in range, changes no other stack's answer.
16. No stack with a box under 1,000 kg is given forces, or shelters another.
17. In tables that are accepted, no two rows of one bay overlap, and no two of its lashings differ only in the case of the letters A to Z.

## Other rules
- Heave is left out.
- The wind's speed must be from 0 to 100 m/s, and is 0 if it's left out. Otherwise every stack is unsolved, with `:bad_wind`. A bad roll, pitch or axis comes first.
- Rolled to starboard, the wind comes from port, and rolled to port, from starboard, even if the roll is 0°. Upright there's none.
- A box takes 0.0006125 × speed² kN/m² on its position's length times its unsheltered height. That acts straight across the deck, at the centre of the unsheltered area, and each end takes half.
- A stack's neighbours are those in the same call and bay that are more than 0 m and at most 3 m to windward. A billionth of a metre more is allowed for rounding, so that rows at 1.4 m and 4.4 m are neighbours. One that's forward or aft of the stack, even clear of it, is still a neighbour.
- A stack whose row isn't in the tables is nobody's neighbour.
- A neighbour covers the heights from its base to the top of its top box. It covers nothing if it's empty, if its position is shorter by any amount, if an end of the stack's position sticks out beyond it by over a billionth of a metre, or if it's refused for its play, its lashing or its boxes, which includes `:rod_has_no_length`. One that's overloaded, or unsolved with `:overflow` or `:dropped_rod_stretched`, still shelters.
- Full roll and full pitch come together, which is harsher than most class rules.
- A stack's play is one figure for all of its rods, in millimetres along the rod, and is 0 if it's left out.
- A rod carries nothing until racking has drawn it out by the play, and is reported as slack until then. Beyond that, its tension is its stiffness, divided by its length, times the excess. Play doesn't change its length or slope.
- The play must be from 0 to 50. Otherwise that stack is unsolved, with `:bad_play`, even if it has no rods or no boxes. A fault in the motion, the wind, or its position, lashing or boxes comes first, which includes `:rod_has_no_length`.
- There's no twistlock play or rod pretension, so a rod is stretched by racking alone. A steep rod isn't refused.
- The spec's "permitted loads by bay and tier" are the rod tension, the racking of the ends and sides, and the weight that a tier carries.
- A dropped rod that ends up stretched beyond its play isn't added back. Its stack is unsolved, with `:dropped_rod_stretched`. That takes a container more than about T²/4 metres below the axes, for a roll period of T seconds.
- Only the nine attitudes are tried, with or without play, and no angle between level and a full swing.
- A force that equals its limit passes.
- A post's compression is the larger of those at its top and its bottom. The bottom's includes a quarter of the container's own weight, which errs on the safe side.
- A rod whose tier has no container isn't fitted, and isn't reported. A slack rod is reported with a tension of 0.
- A rod is judged by the row of the container that it's hooked to, and a twistlock by the row of the container on top of it.
- Containers may come in any order, but must fill their bay's tiers from the position's `bottom_tier` up, with no gap. The tiers are those in limits.csv, however they're numbered.
- A container's centre of gravity may be anywhere from its base to its top, and its height and both ends' stiffnesses must be above 0.
- A stack is unsolved if a force, or the stiffness of a joint with its rods, is too large for a float. So is one with a loose rod whose tension would be lost in rounding, since it takes over 10¹² kN to stretch it by its play. Both get `:overflow`.
- An empty stack holds, if its position, its lashing and the motion are valid.
- A motion needs angles of 0 to 90 degrees and periods above 0, even for an angle of 0. Otherwise every stack is unsolved.
- Stacks don't lean on each other, and two plans for one position don't affect each other.
- Every container is 2.259 m across between its castings, and as long as its position. So two 20 ft boxes under a 40 ft one can't be described.
- Two rows that are just 2.259 m apart, or whose ends just meet, don't overlap. A billionth of a metre is allowed for rounding, across the deck and along it.
- A rod in a tier that has no limits, or whose `lashing` is blank or has only quote marks (") and spaces, is an error in the tables. Any other ditto mark, such as a curly quote, is taken for a name.
- A lashing that the row may not use is the stack's reason even if a container has a fault too. A bad motion or wind comes before both.
- Spaces and tabs around a heading are dropped before it's compared with `lashings`. A heading such as `Lashings` is only an error in positions.csv.
- A lashing with a semicolon in its name can't be named for a row.
- A line break in a cell is an LF or a CR, and is refused in the header too. A quote that's never closed is refused as bad CSV, with the line on which it opens.
- A table that has lost its last rows, or the last digits of its last cell, can't be told from a whole one, and is accepted.
