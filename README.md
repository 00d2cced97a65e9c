# Outwit the Slime

Makes mazes to print and play with two coins. After each step or pause of yours, a slime takes two
steps toward you, sideways if it can. It never goes around a wall, so you escape by luring it into a
pocket. The page has the maze and the rules. The key has both routes, turn by turn. Each is one SVG
file, to print on A4 or US Letter.

    stet release -o out/slime    # builds it

    out/slime -o maze.svg -k key.svg
    out/slime --seed 7 --width 10 --height 8 --level hard > maze.svg
    out/slime --turns 40 -o maze.svg
    out/slime --seed 7 --rotate 90 -o maze.svg -k key.svg
    out/slime --count 8 --turns 10-45 -o book.svg -k keys.svg

| Option | Meaning | Default |
|-|-|-|
| `--width`, `--height` | Squares across and down, from 4 to 10 | 7 |
| `--level` | `easy`, `medium` or `hard`, which aim for an escape of 1, 2 or 4 times width + height turns | `medium` |
| `--turns N` | The exact length of the quickest escape, in place of a level | |
| `--count N` | Makes a booklet of 2 to 20 mazes, in place of one | one maze |
| `--turns A-B` | With `--count`, the first and last mazes' lengths | see below |
| `--rotate D` | Rotates the maze clockwise by 0, 90, 180 or 270 degrees | 0 |
| `--seed` | Which maze or booklet to make | random |
| `-o`, `--out` | Where to save the page or booklet | standard output |
| `-k`, `--key` | Where to save the key or keys | no key |

The foot of each page has the command that makes its maze again, so you can add `-k` later. The
largest maze takes about two seconds.

A length runs from 8 to a limit, which is five quarters of the number of squares, rounded down, and
at most 99. That's 20 at 4 by 4, and 61 at 7 by 7. `--level` can't be given with `--turns` or
`--count`.

## Booklets
A booklet's mazes are of one size, and their lengths rise evenly from A to B: maze k of N takes
A + (B − A) × (k − 1) / (N − 1) turns, rounded down. By default, A is width + height, and B is four
times that, or the limit if that's less. Each maze needs a length of its own, so B − A has to be at
least N − 1.

The booklet is one file. Its cover lists the mazes, with boxes to tick, and has the command that
makes the whole booklet again. Then each maze has a sheet with its number, and the command that
makes that maze alone. `-k` saves all the keys in one other file, with the maze's number on each
sheet. With `-o`, the program also lists the mazes, as in `Maze 3: 26 turns`, unless the booklet or
its keys go to standard output. The largest booklet takes about four seconds on four cores.

No two mazes in a booklet have the same inner walls, even mirrored or upside down. Earlier versions
could repeat a small maze in those ways. **The footer on such a booklet's cover now gives a new maze
in place of each one that repeated an earlier maze,** and a new key for it. The cover, the list and
all of the other mazes are as they were. A replaced sheet's own footer still makes that maze, and
with `-k`, its key.

## One puzzle, four ways round
So that neighbors can't copy each other's moves, print one maze with `--rotate 0`, `90`, `180` and
`270`. Give all four the same `--seed` and other options. They're the same puzzle, and take the same
number of turns. The walls, the exit and the coins' squares rotate, and the words and faces stay
upright. `--width` and `--height` give the size before it's rotated.

**At 90 and 270, the slime goes up or down first,** and sideways only if it can't. Its habit has to
turn with the maze, or the puzzle would change. Those pages say "Watch out: this slime goes up or
down first!" above the maze, and each sheet of their keys gives the habit too.

Each way round has its own key. It shows the same escape, with the directions and squares of the
rotated sheet, where A1 is still at the top left. In a booklet, every maze is rotated. Unless D is
0, every footer ends with `--rotate D`.

## Printing
Open the file in Chromium and print it on A4 or US Letter, in portrait, with the default margins and
scale. The page takes one sheet. A key takes several if it would be too small to read on one: its
lines of turns are at least 8 points, and nothing in it is under 6.

A key's sheets, each 210 by 279 mm, lie one below another in its file, and Chromium prints each on
its own piece of paper. Other programs may not divide it into sheets. To print from one of those,
save the key as a PDF from Chromium first.

A booklet and its keys print in the same way. The largest booklet's keys take about 100 sheets. A
file of more than 30 sheets may look blank in a program that isn't a web browser.

The page's squares depend on the maze's longer side. They're 22 mm across at 7, about 20 mm at 8,
and 16 to 18 mm at 9 or 10, where buttons or small counters serve better than coins. At 90 and 270,
they're up to a thirtieth smaller, to make room for the warning.

## How it works
src/designer.stet starts with an empty room, and makes thousands of small edits to the walls, the
exit and the coins. After each, src/search.stet searches the positions of both coins together, under
the rules in src/chase.stet. The designer favors mazes with long detours, several pockets and many
false trails, and src/puzzle.stet decides whether one may be printed. Any change to the designer's
edits or weights would give an old footer another maze, so the tests refuse it.

For a chosen length, the designer keeps only mazes of just that length, and starts again if it finds
none. src/booklet.stet picks a seed for each maze, and picks them all again if two mazes have the
same walls as they lie. Then it picks a new one for each maze that has an earlier one's walls
mirrored or upside down. src/rotation.stet rotates a puzzle once it has been designed.

## What's proved
For every maze that's given to the pages, whichever way round:
- The outer wall is whole but for one gap. A wall blocks both ways, and adding or removing one
  changes no other.
- The coins start on different squares inside the maze.
- Each of the slime's steps is the one that its habit gives.
- The key gets out through the gap. It never crosses a wall or shares a square with the slime, even
  between the slime's two steps.
- No escape takes fewer turns than the key.
- None of the shortest walks to the exit succeeds.
- Every escape lures the slime: it walks into a pocket, and is then trapped there for at least one
  turn. Sitting where it started doesn't count. A pocket that it would enter whatever you did does
  count, so the lure isn't always your doing.
- A pocket has just one open side. The slime is trapped there when its habit allows it no step, and
  only then.
- The key's turns are shared out among its maps in order, with none lost or repeated. The last turn,
  through the gap, is added when the key is drawn, and is only tested.
- If the designer is given a length, the key has exactly that many turns.
- The four ways round are rotations of one puzzle. Its walls, exit, coins and slime's habit rotate
  together, and so does each move of its key, so the key has the same number of turns.
- Any game, with its moves rotated, goes the same way in the rotated maze: the coins stand on
  matching squares after every turn, and it's won or lost at the same turn.

For every booklet that's given to the pages:
- It has the chosen number of mazes, and their lengths follow the formula under "Booklets".
- Each maze's quickest escape is longer than the one before.
- Any two mazes differ in at least one inner wall, and still do if the earlier one is flipped left
  to right, flipped top to bottom or given a half turn.
- Every maze has the booklet's rotation, and can be made again alone from its own size, length, seed
  and rotation.

The proofs stop where the drawing begins, and say nothing about the SVG or its English. The habit
that they mean is `follows_habit` in src/chase.stet, which may be sideways first or up or down
first. That an unrotated maze's slime goes sideways first is only tested. So is that the options are
read rightly, that a maze has the size that you asked for, and that a good maze is ever found or
accepted.

## What's only tested
- **The pages.** A separate model reads the two SVG files for 55 mazes. It follows the key by the
  maps' own labels, checks each line, route, number and tinted pocket, and searches for a quicker
  way out or one with no lure. It also checks that no map is cropped or overlaps another. The drawn
  walls are checked on random mazes too.
- **A booklet's pages.** In five booklets, each maze's footer is run again. Its sheet and its key's
  sheets have to match what that makes, in order and with the right number, and the model checks
  those as above. The cover's words are read back, and its footer is run again too.
- **That only a repeat is replaced.** In three booklets from before mirror images counted, just the
  repeated maze has a new seed. A fourth, with two mazes a quarter turn apart, is the file that it
  was. The model agrees on which single walls are images of each other, at four sizes.
- **Rotated pages.** For five mazes and three booklets, each rotated maze has to match the upright
  one with its sheet turned by that many degrees. The model checks it and its key as above, playing
  by the habit that's printed on its sheet. The footers are read back, and the booklets' are run
  again. That a rotated booklet picks the same mazes as an upright one is only tested.
- **That an unusual habit is pointed out.** Pages of every size, with the exit on each side, have the
  warning just when their rules say up or down first. Its type, its place and the squares are
  measured. Each sheet of a key has to give its page's habit, and keep its maps and their size.
- **That a key can be read, and that its sheets have each turn once.** A model measures all of the
  type in those keys, and in made-up ones of every size. It also checks that no text overlaps other
  text or reaches a sheet's edge, going by Helvetica's rough widths.
- **That each sheet prints on its own piece** of A4 or US Letter, whole and at full size. If
  Chromium and python3 are installed, one page, two keys, and the largest booklet and its keys are
  printed to PDF, and the size and place of their text is read back. No test looks at the printed
  picture.
- **The printed rules.** They have to match, word for word, the ones that the model was written
  from. That those words mean what the model and `follows_habit` do was checked by eye.
- **That a footer gives the same maze again,** for 50 seeds at every level, width and height. They
  are in src/command/known_mazes.txt and test/known_seeds.sh. NOTES.md tells of the few seeds that changed.
  That script also has seven mazes of chosen lengths, and four booklets.
- That a good maze is accepted. The model gives the same verdict on 4,000 random ones, with
  either habit.
- That every square can be walked to.
- That the designer finishes, and how near it comes to the level's length. slow/every_length.sh
  tries every allowed length at every size, for one seed, and isn't run with the other tests.
- The command line, when a booklet is listed, and that the page and the key never overwrite each
  other.

## What's checked at run time
That the designer edits only inner walls, and puts the exit only in the outer wall. If it didn't,
the program would stop without printing a maze.
