# Reviews

## 2027-01-07, at 9725224
**No bug found.**

### What I tried
- 5,250 generated stacks, through a built caller, against a separate model that lets rods come back and balances each cut as a whole. They had up to 9 boxes, lopsided rods, play up to 50 mm, wind up to 100 m/s, roll up to 90°, pedestals and several plans for a row. None was refused, every verdict agreed, and every load and wind force agreed to 10⁻¹⁰ kN.
- Reversing the stacks and their boxes, passing every stack twice, and changing one stack's play. None changed an answer that it shouldn't.
- A play of NaN, infinity, -0, 5e-324 and just over 50, and extreme weights, heights and periods. Each got forces or a reason.
- Tables with a byte-order mark, CR LF, spaces, blank rows and columns, Latin-1, inch and ditto marks, odd numbers and doubled content, and files that were empty, cut short or behind a link. A link out of the folder is refused.
- The README's program in a new project, and the full deck.

### For the owner to decide
These keep to README.md and NOTES.md, but could hurt a user. Unless it says otherwise, each has the demo's tables and sea, in row 1 of bay 22, with boxes of 2.591 m from tier 82 up. The likeliest to pass an unsafe stack come first.

1. **A raised row is taken to share its bay's anchors, if it has the same `bottom_tier`.** Raise row 1's `above_keel_m` to 23.2. Boxes of 28, 27, 27, 25 and 17 t with `bridge` hold, with 842.3 kN in a post. With the bridge where it really is, 1.4 m above that base, the post has 935.0 kN, over its 848. Should rows at different heights have to name their lashings?
2. **A slip in the `lashings` column lifts the restriction without a word.** Name only `deck` for bay 22's rows, and a stack with `bridge` is refused. Head the column `Lashings`, or type the cells as a ditto of two quotes (`""`), and boxes of 26, 24, 22, 20 and 13 t hold with `bridge`.
3. **A neighbour shelters in full though it's overloaded, or isn't alongside.** In a wind of 40 m/s, put five empties (4 t, 2.896 m) on twistlocks alone in rows 0, 1 and 3. Row 1 holds, with 94.6 kN of uplift, behind two stacks that are both overloaded. It's the same with row 3 moved 6 m forward, which leaves half of that side open. Without row 3, it's overloaded with 367.1 kN.
4. **A vertical rod is reported at 0 kN and within its limit.** Hook a rod to each bottom corner of tier 86, anchored straight below at 2.6 m. Boxes of 20, 18, 16 and 14 t hold, with 0 kN in every rod, though a real one would be stretched as the twistlocks lift. Should a rod that's too steep for the method be refused?
5. **A stack can hold at the design roll and be overloaded at a smaller one** (NOTES.md, question 1). Lower tier 84's `end_racking_kn` to 37. Boxes of 29, 27 and 11 t with `bridge` and 5 mm of play hold at 22°, and are overloaded at 18°, with 37.1 kN. That limit is contrived. With the demo's limits, none of about 44,000 generated stacks that held was overloaded at a smaller angle, with deck, bridge, long or external rods.
6. **A line that's missing from limits.csv hides an empty slot.** Delete bay 22's tier 88. Boxes of 26, 24, 22 and 20 t in tiers 82, 84, 86 and 90 then hold with `deck`, as a stack of four. With that line, they get `:nothing_below`.
7. **A damaged rods.csv gives other forces without a word.** Boxes of 26, 24, 22, 20 and 13 t have 229.1 kN of uplift with `deck`, and 264.1 kN if "fore port upper" has its lashing typed as `Deck`, `”`, `''` or `do.`. With the file's last three bytes lost, their worst rod with `bridge` goes from 109.6 to 195.9 kN. I saw no such slip pass an overloaded stack.
8. **Two unused columns with one heading, such as `note`, are refused,** though README.md says that other columns are ignored. The error is clear: "two columns have the same name, on line 1".
