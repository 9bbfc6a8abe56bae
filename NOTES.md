# Notes

## Open questions
SPEC.md names no class society's rules, so each of these was decided here. A naval architect should confirm them against the ship's Cargo Securing Manual.

1. **Should wind and heave count?** The spec gives only roll and pitch, so they're left out. Class rules add both, and wind matters most on a tall outboard stack of empty boxes. A wind pressure of 1 kPa puts about 35 kN on a 40 ft high cube, which is twice what the demo's roll puts on an empty one.
2. **Do full roll and full pitch come together?** They're taken to, which is harsher than most class rules.
3. **Should twistlock play and rod pretension count?** The spec gives neither, so a rod is stretched by racking alone. That suits cross lashings. It understates the tension in steep or external rods, which are also stretched when a corner lifts, and a vertical rod carries nothing. Four 12 t boxes in the demo's sea lift a twistlock by 114 kN, while a vertical rod at that corner passes at 0 kN.
4. **What are the "permitted loads by bay and tier"?** They're taken to be the rod tension, the racking of the ends and sides, and the weight that a tier carries.
5. **May a dropped rod be added back if it ends up stretched?** The spec says never, so such a stack is unsolved, with `:dropped_rod_stretched`. Adding it back would give the stack its forces. It takes a roll that throws the containers opposite ways, so one must be more than about T²/4 metres below the axes, for a roll period of T seconds. That's some 15 m at 8 s, which a real deck shouldn't be.
6. **Should angles short of the full swing be tried?** Only level and the ends of each swing are, but a post's compression can peak in between. On generated stacks of standard boxes at up to 35° of roll, a post was at most 1.5 kN higher there, and a container's worst post never was. The worst post was up to 5% higher for 0.65 m flats at 35°, and 32% for standard boxes at 90°.
7. **Should a lashing be tied to the rows that it fits?** Any row may pick any of its bay's lashings, and the anchors move with its base. A stack on a pedestal one tier up that picks the demo's `bridge` gets a bridge 2.6 m too high, with no warning. For four 20 t boxes, a post then shows 405 kN in place of 558 kN.

## Rules that must always hold
1. No rod in a final answer pushes: its tension is never negative.
2. A slack rod is dropped and never put back, so the solving always ends. No rod that's reported as slack is stretched.
3. Every stack that I pass in gets its forces, or a named reason why not.
4. A box is judged by the table row for its own bay and tier.
5. Any force above that row's limit is flagged, and a stack with such a force, or with no answer, is never said to hold.
6. The forces balance: the deck and the rods take all that the sea puts on the boxes.
7. The package only reads, and only from the folder that I hand it.

## Other rules
- A force that equals its limit passes.
- A post's compression is the larger of those at its top and its bottom. The bottom's includes a quarter of the container's own weight, which errs on the safe side.
- A rod whose tier has no container isn't fitted, and isn't reported. A slack rod is reported with a tension of 0.
- A rod is judged by the row of the container that it's hooked to, and a twistlock by the row of the container on top of it.
- Containers may come in any order, but must fill their bay's tiers from the position's `bottom_tier` up, with no gap. The tiers are those in limits.csv, however they're numbered.
- A weight of 0 is taken to be missing, so its stack is unsolved.
- A container's centre of gravity may be anywhere from its base to its top, and its height and both ends' stiffnesses must be above 0.
- A stack is unsolved if a force, or the stiffness of a joint with its rods, is too large for a float.
- An empty stack holds, if its position, its lashing and the motion are valid.
- A motion needs angles of 0 to 90 degrees and periods above 0, even for an angle of 0. Otherwise every stack is unsolved.
- Stacks don't lean on each other, and two plans for one position are solved separately.
- Every container is 2.259 m across between its castings, and as long as its position. So two 20 ft boxes under a 40 ft one can't be described.
- A rod in a tier that has no limits, or with a blank `lashing`, is an error in the tables.
- A table that has lost its last rows, or the last digits of its last cell, can't be told from a whole one, and is accepted.
