# Notes

## Open questions
1. **Should a ditto mark in rods.csv's `lashing` column be refused?** A spreadsheet saves one as `""""`, which is a quoted cell on one line, so it's accepted. The rod then belongs to a lashing called `"`, and is left off the stacks that it was meant for, as it is if the name is misspelled.

## Rules that must always hold
1. No rod in a final answer pushes: its tension is never negative.
2. A slack rod is dropped and never put back, so the solving always ends. No rod that's reported as slack is stretched.
3. Every stack that I pass in gets its forces, or a named reason why not.
4. A box is judged by the table row for its own bay and tier.
5. Any force above that row's limit is flagged, and a stack with such a force, or with no answer, is never said to hold.
6. The forces balance: the deck and the rods take all that the sea puts on the boxes.
7. The package only reads, and only from the folder that I hand it.
8. In tables that are accepted, no line's row is lost.
9. A stack is never given forces with a lashing that its row may not use.
10. Which lashings a row may use decides only whether its stack is solved, and never its forces.

## Other rules
- Wind and heave are left out.
- Full roll and full pitch come together, which is harsher than most class rules.
- There's no twistlock play or rod pretension, so a rod is stretched by racking alone. A steep rod isn't refused.
- The spec's "permitted loads by bay and tier" are the rod tension, the racking of the ends and sides, and the weight that a tier carries.
- A dropped rod that ends up stretched isn't added back. Its stack is unsolved, with `:dropped_rod_stretched`. That takes a container more than about T²/4 metres below the axes, for a roll period of T seconds.
- Only the nine attitudes are tried, and no angle between level and a full swing.
- A force that equals its limit passes.
- A post's compression is the larger of those at its top and its bottom. The bottom's includes a quarter of the container's own weight, which errs on the safe side.
- A rod whose tier has no container isn't fitted, and isn't reported. A slack rod is reported with a tension of 0.
- A rod is judged by the row of the container that it's hooked to, and a twistlock by the row of the container on top of it.
- Containers may come in any order, but must fill their bay's tiers from the position's `bottom_tier` up, with no gap. The tiers are those in limits.csv, however they're numbered.
- A weight of 0 is taken to be missing, so its stack is unsolved.
- A container's centre of gravity may be anywhere from its base to its top, and its height and both ends' stiffnesses must be above 0.
- A stack is unsolved if a force, or the stiffness of a joint with its rods, is too large for a float.
- An empty stack holds, if its position, its lashing and the motion are valid.
- A motion needs angles of 0 to 90 degrees and periods above 0, even for an angle of 0. Otherwise every stack is unsolved.
- Stacks don't lean on each other, and two plans for one position are solved separately.
- Every container is 2.259 m across between its castings, and as long as its position. So two 20 ft boxes under a 40 ft one can't be described.
- A rod in a tier that has no limits, or with a blank `lashing`, is an error in the tables.
- A lashing that the row may not use is the stack's reason even if a container has a fault too. A bad motion comes before both.
- The `lashings` column must be headed just so. One headed `Lashings` is ignored like any other, so its rows name none.
- A lashing with a semicolon in its name can't be named for a row.
- A line break in a cell is an LF or a CR, and is refused in the header too. A quote that's never closed is refused as bad CSV, with the line on which it opens.
- A table that has lost its last rows, or the last digits of its last cell, can't be told from a whole one, and is accepted.
