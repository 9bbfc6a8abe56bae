# Reviews

## 2027-01-07, at 9725224
**No bug found.**

### What I tried
- 5,250 generated stacks, through a built caller, against a separate model that lets rods come back and balances each cut as a whole. They had up to 9 boxes, lopsided rods, play up to 50 mm, wind up to 100 m/s, roll up to 90°, pedestals and several plans for a row. None was refused, every verdict agreed, and every load and wind force agreed to 10⁻¹⁰ kN.
- Reversing the stacks and their boxes, passing every stack twice, and changing one stack's play. None changed an answer that it shouldn't.
- A play of NaN, infinity, -0, 5e-324 and just over 50, and extreme weights, heights and periods. Each got forces or a reason.
- Tables with a byte-order mark, CR LF, spaces, blank rows and columns, Latin-1, inch and ditto marks, odd numbers and doubled content, and files that were empty, cut short or behind a link. A link out of the folder is refused.
- The README's program in a new project, and the full deck.

### For the owner to decide
These keep to README.md and NOTES.md, but could hurt a user. Unless it says otherwise, each has the demo's tables and sea, in row 1 of bay 22, with boxes of 2.591 m from tier 82 up. The likeliest to pass an unsafe stack come first.

1. **A raised row is taken to share its bay's anchors, if it has the same `bottom_tier`.** Raise row 1's `above_keel_m` to 23.2. Boxes of 28, 27, 27, 25 and 17 t with `bridge` hold, with 842.3 kN in a post. With the bridge where it really is, 1.4 m above that base, the post has 935.0 kN, over its 848. Should rows at different heights have to name their lashings?
2. **A slip in the `lashings` column lifts the restriction without a word.** Name only `deck` for bay 22's rows, and a stack with `bridge` is refused. Head the column `Lashings`, or type the cells as a ditto of two quotes (`""`), and boxes of 26, 24, 22, 20 and 13 t hold with `bridge`.
3. **A neighbour shelters in full though it's overloaded, or isn't alongside.** In a wind of 40 m/s, put five empties (4 t, 2.896 m) on twistlocks alone in rows 0, 1 and 3. Row 1 holds, with 94.6 kN of uplift, behind two stacks that are both overloaded. It's the same with row 3 moved 6 m forward, which leaves half of that side open. Without row 3, it's overloaded with 367.1 kN.
4. **A vertical rod is reported at 0 kN and within its limit.** Hook a rod to each bottom corner of tier 86, anchored straight below at 2.6 m. Boxes of 20, 18, 16 and 14 t hold, with 0 kN in every rod, though a real one would be stretched as the twistlocks lift. Should a rod that's too steep for the method be refused?
5. **A stack can hold at the design roll and be overloaded at a smaller one** (NOTES.md, question 1). Lower tier 84's `end_racking_kn` to 37. Boxes of 29, 27 and 11 t with `bridge` and 5 mm of play hold at 22°, and are overloaded at 18°, with 37.1 kN. That limit is contrived. With the demo's limits, none of about 44,000 generated stacks that held was overloaded at a smaller angle, with deck, bridge, long or external rods.
6. **A line that's missing from limits.csv hides an empty slot.** Delete bay 22's tier 88. Boxes of 26, 24, 22 and 20 t in tiers 82, 84, 86 and 90 then hold with `deck`, as a stack of four. With that line, they get `:nothing_below`.
7. **A damaged rods.csv gives other forces without a word.** Boxes of 26, 24, 22, 20 and 13 t have 229.1 kN of uplift with `deck`, and 264.1 kN if "fore port upper" has its lashing typed as `Deck`, `”`, `''` or `do.`. With the file's last three bytes lost, their worst rod with `bridge` goes from 109.6 to 195.9 kN. I saw no such slip pass an overloaded stack.
8. **Two unused columns with one heading, such as `note`, are refused,** though README.md says that other columns are ignored. The error is clear: "two columns have the same name, on line 1".

## 2027-01-07, at bbb0eec
**No bug found.** I looked where the review above didn't.

### What I tried
- 2,000 generated stacks of up to 12 boxes, through a caller in another project, with up to 24 rods at any casting and slope, flats, play, wind and rolls down to 0°. Mirroring the ship side to side or end to end, shuffling the tables' lines, moving the keel, and scaling all loads and stiffnesses changed no force by over 10⁻¹¹ kN, but for that scale. The only refusals were for a rod with no length, as some anchors were on their castings.
- On those stacks, the rest of a report. The `feet` balance the sea, wind and rods at every tier, a loose rod is slack just if it carries nothing, and each check names an attitude that gives its force.
- 9,600 stacks at ten plays from 0 to 50 mm. None held at two plays and was overloaded at one between them. Of 6,000 more, none that held at both 0 and 15 mm was overloaded with one door-end rod missing.
- About 60 more odd tables, with UTF-16, lone CRs, trailing NULs, short rows, a second `lashings` column, no-break spaces, and numbers in many spellings. All were refused or read as typed, and the slips that got through are item 2 below, or items 2 and 7 above.
- `Tables.of` from memory, with 38,400 rods and a lashing for each row. With a deck of 28,800 containers, that took 0.45 s. Solving each bay in its own task gave the same reports, and 200,000 calls took no more memory than 1,000.

### For the owner to decide
These keep to README.md and NOTES.md, and each passes a stack that may be unsafe. The setting is as above, and the likeliest come first.

1. **A weight in tonnes, or an angle in radians, is taken as it stands.** Boxes of 26, 24, 22, 20 and 20 t with `deck` are overloaded, with 284.3 kN of uplift. Give the top one `weight_kg: 20`, and they hold, with 126.6 kN. So do boxes of 30, 28, 26, 24 and 22 t with a roll of 0.384 and a pitch of 0.07, where 22° and 4° put 1,053.3 kN in a post. A weight of 0 is refused as missing. Should one that's below any container's tare be too?
2. **A position that no deck could have is accepted.** Boxes of 26, 24, 22, 20 and 18 t with `deck` are overloaded, with 268.5 kN of uplift. Type row 1's `above_keel_m` as 2.2, under its neighbours and the roll axis, and they hold, with 198.7 kN. They also hold if its `starboard_m` is typed `2,5` and the line lacks the comma for a last, unused column, since the cells then shift. Or type row 3's `starboard_m` as 0.5, so that it overlaps row 0. In a wind of 40 m/s, with five empties on `bridge` in each of rows 0 and 1, five on twistlocks alone in row 3 then hold with 94.3 kN, and not 367.4.
3. **Leaving out heave can decide a verdict.** README.md names this gap, but not its size. Boxes of 26, 24, 22, 20 and 13 t hold with `deck`, with 229.1 kN of uplift. One more m/s² up and down, about 0.1 g, overloads them with 255.3 kN. I added that at full pitch, by setting `forward_m` to 84.25.
4. **A rod is fitted at any length and slope, even from an anchor above its casting.** Five flats of 28 t and 0.65 m are overloaded on twistlocks alone, with 246.6 kN of racking. With `bridge` they hold, with 136.3 kN, on 2.7 m rods that slope up to the bridge, where standard boxes have 3.5 m ones that slope down. The tables can't say what a rod will reach.
5. **A positions.csv that's cut short can lift a row's restriction.** Name only `deck` for every row, and row 4's stack with `bridge` is refused. Lose the last line's `deck` and its line ending, and boxes of 26, 24, 22, 20 and 13 t hold there with `bridge`. NOTES.md only warns of lost rows and digits.
