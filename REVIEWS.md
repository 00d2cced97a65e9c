# Reviews

## 2027-01-09, at commit b4542d1
**No bug found.**

### For the owner to decide
NOTES.md names both of these, and the program does what it says there.

1. **At 90 and 270, the slime doesn't prefer sideways, though SPEC.md says that it does.** The sheet
   prints "Up or down first", and is right by that rule. But a child who plays by the usual habit,
   or by a neighbor's sheet, often can't win. Played sideways first, 57 of seeds 1 to 100 with
   `--rotate 90` have no escape (seed 1 is one), 26 have a quicker one, and only 4 keep their
   length. Only the rule cards show the change, and the key doesn't state the habit. Is a turned
   habit acceptable, and if so, should the sheet point it out?
2. **A maze's only needed lure may be one that the reader can't avoid.** With `--seed 12`, the slime
   goes from G1 into the pocket at E1 on turn 1, whatever you do. You can then get out without
   leading it into another: C6 C5 C4 D4 E4 F4 E4 D4 C4 B4 A4 A3 A2 A1 A2 A3 A4 B4 C4 D4 E4 F4 G4 G3
   F3 E3 E2 F2 F1 and out, which is 30 turns to the key's 28. Five of seeds 1 to 200 are like that
   at the default options, among them 40 and 44. They still take cunning, and refusing them would
   change those seeds' mazes. Should such a lure count?

### What was tried
- **A separate solver that reads only the SVG files,** on 147 mazes and 12 booklets: every size, at
  8 turns, at its limit and at a level, with seeds of up to 20 digits. Each was made upright, then
  rotated, then again from the rotated footer. The walls, coins, lengths, lures, lists, and each
  key's lines, routes, numbers and tints were all right.
- **2,340 runs at the hardest sizes and lengths,** such as 20 turns at 4 by 4, 99 at 8 by 10, and 13
  mazes at 4 by 4. All finished, the slowest in 3.3 s.
- **Levels.** At 4 by 4, `hard` was no longer than `medium` for 8 of 400 seeds, as NOTES.md warns.
  Seed 109 gives 13 turns against 16. The page gives the real number.
- **Options:** about 30 odd, repeated, empty or out-of-range ones.
- **Destinations:** hard and dangling links, a named pipe, folders, a full disk, closed or appended
  standard output, odd names, and four runs that save to one file at once.
- **Printing** from Chromium on A4 and US Letter: a rotated page, two long keys, the largest booklet
  and its keys, and booklets' keys on either side of 30 sheets. I looked at pictures of a page, two
  keys and a cover, all rotated, some with the longest footer.

## 2027-01-09, second review, at commit 5293990
**No bug found.** This one looked where the review above didn't.

### For the owner to decide
1. **A 4 by 4 booklet can have one maze twice, as mirror images.** In
   `--seed 1 --width 4 --height 4 --count 13`, maze 13 is maze 12 flipped left to right, coins and
   all, with its exit one square along. The first 18 turns of their keys mirror each other, out of
   19 and 20, so a child who has solved one has solved the next. Rule 12 allows it, since the walls
   aren't the same as they lie. Of seeds 1 to 100 with those options, 36 repeat a maze's inner walls
   flipped or upside down, and in 14 the coins match too. With `--count 8`, it's 8 and 3. There was
   none in 40 booklets of 20 mazes at 5 by 5, or in 20 at 7 by 7. Should those count as the same
   walls? Refusing them would change the booklets that those covers' footers make.

The first question of the review above, on the slime's habit at 90 and 270, is still open. The owner
had already answered its second, in the ticket at commit c22168d: "A lure counts even if the reader
had no choice."

### Gaps that the owner has already accepted
That ticket settles both of these, and the program does what NOTES.md says.
- **A shortest route with a pause may win.** `--seed 1 --width 10 --height 10 --turns 8` is won by a
  shortest walk of 7 steps, with one pause on turn 2. Pauses are enough for 10 of seeds 1 to 100
  with those options, and for 3 at 10 turns. That's new with `--turns`, as far as I saw: there was
  none in 100 seeds each of `easy` at 10 by 10, and of `easy`, `medium` and 8 turns at 7 by 7.
- **A changed seed gives no sign of it.** For `--seed 3 --width 10 --height 5`, the page from commit
  b626438 and today's key have the same footer and both say 30 turns, but show different mazes.

### What was tried
- **Old footers,** by building four earlier versions and comparing them with the release build.
  For 147 mazes, one at each size and level, the walls, coins and keys' lines match those of b626438
  and 50a768e, and both files match those of 8da76cc byte for byte. Those mazes, and 65 booklets and
  chosen lengths, match the last version before `--rotate` byte for byte.
- **Printing with the paper chosen outside the file,** as a print dialog does. Two pages, two keys,
  and two booklets with their keys, of up to 102 sheets, printed in place from Chromium on A4 and US
  Letter with its headers and footers on. All but the largest were also printed with them off. I
  looked at three of the printed sheets, including the 101st.
- **Type as Chromium really lays it out,** in 196 pages and their keys, at every size and rotation
  and with 20-digit seeds. No text overlaps other text or a map, or comes within 5 mm of either
  side. The smallest is 6.1 points, and the smallest line of turns 8.3.
- **Repeats and lengths.** My own solver agreed with the printed length of 2,340 mazes, 1,540 of them
  in booklets. At 4 by 4 and 20 turns, 100 seeds give only 61 different mazes. At the seven other
  settings that I tried, they give at least 96. 200 runs with no seed, eight at a time, picked 200
  different seeds.
- **Saves that are cut short,** by a file size limit and by 60 runs sent INT, TERM or KILL while
  saving, 26 of them in time. Each file was wholly old or wholly new. A new page can be left beside
  the old key, but never with exit code 0.
- **More destinations:** sockets, a terminal, a slow non-blocking pipe, /dev/null, /dev/stderr, other
  descriptors, a link loop, `..` through a link, a deleted working folder, and names that are 255
  bytes long or aren't UTF-8.
- **One core.** A booklet of 20 long mazes at 10 by 8 is the same file, and takes 10 s.

Not tried: printing from any program but Chromium, or with other fonts than Liberation.
