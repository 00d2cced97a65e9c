# Reviews

## 2027-01-09, at commit b4542d1
**No bug found.**

### For the owner to decide
NOTES.md names both of these, and the program does what it says there.

1. **At 90 and 270, the slime doesn't prefer sideways, though SPEC.md says that it does.** The sheet
   prints "Up or down first", and is right by that rule. But a child who plays by the usual habit,
   or by a neighbor's sheet, often can't win. Played sideways first, 57 of seeds 1 to 100 with
   `--rotate 90` have no escape (seed 1 is one), 26 have a quicker one, and only 4 keep their
   length. Only the rule cards show the change, and the key doesn't state the habit. Is a turned
   habit acceptable, and if so, should the sheet point it out?
2. **A maze's only needed lure may be one that the reader can't avoid.** With `--seed 12`, the slime
   goes from G1 into the pocket at E1 on turn 1, whatever you do. You can then get out without
   leading it into another: C6 C5 C4 D4 E4 F4 E4 D4 C4 B4 A4 A3 A2 A1 A2 A3 A4 B4 C4 D4 E4 F4 G4 G3
   F3 E3 E2 F2 F1 and out, which is 30 turns to the key's 28. Five of seeds 1 to 200 are like that
   at the default options, among them 40 and 44. They still take cunning, and refusing them would
   change those seeds' mazes. Should such a lure count?

### What was tried
- **A separate solver that reads only the SVG files,** on 147 mazes and 12 booklets: every size, at
  8 turns, at its limit and at a level, with seeds of up to 20 digits. Each was made upright, then
  rotated, then again from the rotated footer. The walls, coins, lengths, lures, lists, and each
  key's lines, routes, numbers and tints were all right.
- **2,340 runs at the hardest sizes and lengths,** such as 20 turns at 4 by 4, 99 at 8 by 10, and 13
  mazes at 4 by 4. All finished, the slowest in 3.3 s.
- **Levels.** At 4 by 4, `hard` was no longer than `medium` for 8 of 400 seeds, as NOTES.md warns.
  Seed 109 gives 13 turns against 16. The page gives the real number.
- **Options:** about 30 odd, repeated, empty or out-of-range ones.
- **Destinations:** hard and dangling links, a named pipe, folders, a full disk, closed or appended
  standard output, odd names, and four runs that save to one file at once.
- **Printing** from Chromium on A4 and US Letter: a rotated page, two long keys, the largest booklet
  and its keys, and booklets' keys on either side of 30 sheets. I looked at pictures of a page, two
  keys and a cover, all rotated, some with the longest footer.
