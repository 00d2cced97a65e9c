# Outwit the Slime
This program makes mazes that you print and play with two coins, one for you and one for a slime.
After each step or pause of yours, the slime takes two steps toward you. It follows a fixed habit
and never goes around a wall, so you escape by luring it into a pocket.

The slime usually goes sideways if it can, and otherwise up or down. If you ask for a maze to be
turned by a quarter turn, its habit turns too, and it goes up or down first. Each maze's page gives
the rules and the habit in words. Its key shows the quickest escape and the slime's route, turn by
turn.

## Make a maze and its key
With Stet installed, run these two commands in this folder:

    stet release -o out/slime
    out/slime --seed 7 -o maze.svg -k key.svg

The first proves and tests the program, which takes a minute or so, and leaves it in out/slime with
a few reports beside it. The second prints nothing, and leaves two files in this folder, replacing
any that have those names:
- maze.svg is the page, with the rules and a 7 by 7 maze that takes 28 turns.
- key.svg is its key, on two sheets.

Leave out `--seed 7` to get a new maze each time. The footer of each sheet is the command that makes
its maze again. Here it's `slime --seed 7 --width 7 --height 7 --level medium`. **The `slime` in a
footer is this program, so type `out/slime` in its place.** If you kept only the page, you can get
its key later by adding `-o` and `-k` to that command.

## Print them
Open each file in Chromium and print it on A4 or US Letter, in portrait, with the default margins
and scale. The page takes one sheet. A key takes several if it would be too small to read on one:
its lines of turns are at least 8 points, and nothing in it is under 6.

A key's sheets, each 210 by 279 mm, lie one below another in its file, and Chromium prints each on
its own piece of paper. Other programs may not divide it into sheets. To print from one of those,
save the key as a PDF from Chromium first.

The size of the page's squares depends on how many the maze has on its longer side. They're 22 mm
across at 7, about 20 mm at 8, and 16 to 18 mm at 9 or 10, where buttons or small counters serve
better than coins. If the slime goes up or down first, they're up to a thirtieth smaller, to make
room for a warning.

## Options
| Option | Meaning | Default |
|-|-|-|
| `--width`, `--height` | Squares across and down, from 4 to 10 | 7 |
| `--level` | `easy`, `medium` or `hard`, which aim for an escape of 1, 2 or 4 times width + height turns | `medium` |
| `--turns N` | The exact length of the quickest escape, in place of a level | |
| `--count N` | Makes a booklet of 2 to 20 mazes, in place of one | one maze |
| `--turns A-B` | With `--count`, the first and last mazes' lengths | see below |
| `--rotate D` | Rotates the maze clockwise by 0, 90, 180 or 270 degrees | 0 |
| `--seed` | Which maze or booklet to make | random |
| `-o`, `--out` | Where to save the page or booklet | standard output |
| `-k`, `--key` | Where to save the key or keys | no key |

A length runs from 8 to a limit, which is five quarters of the number of squares, rounded down, and
at most 99. That's 20 at 4 by 4, and 61 at 7 by 7. `--level` can't be given with `--turns` or
`--count`. The largest maze takes about two seconds to make.

## Booklets
This command saves three mazes in book.svg and their keys in keys.svg, and lists their lengths,
which are 14, 35 and 56 turns:

    out/slime --seed 5 --count 3 -o book.svg -k keys.svg

A booklet's mazes are of one size, and their lengths rise evenly from A to B: maze k of N takes
A + (B − A) × (k − 1) / (N − 1) turns, rounded down. By default, A is width + height, and B is four
times that, or the limit if that's less. Each maze needs a length of its own, so B − A has to be at
least N − 1.

The booklet is one file. Its cover lists the mazes, with boxes to tick, and has the command that
makes the whole booklet again. Then each maze has a sheet with its number, and the command that
makes that maze alone. `-k` saves all the keys in one other file, with the maze's number on each
sheet. With `-o`, the program also lists the mazes, as in `Maze 3: 26 turns`, unless the booklet or
its keys go to standard output. The largest booklet takes about four seconds on four cores.

A booklet and its keys print just as a key does. The largest booklet's keys take about 100 sheets. A
file of more than 30 sheets may look blank in a program that isn't a web browser.

No two mazes in a booklet have the same inner walls, even mirrored or upside down. Earlier versions
could repeat a small maze in those ways. **The footer on such a booklet's cover now gives a new maze
in place of each one that repeated an earlier maze,** and a new key for it. The cover, the list and
all of the other mazes are as they were. A replaced sheet's own footer still makes that maze, and
with `-k`, its key.

## One puzzle, four ways round
So that neighbors can't copy each other's moves, print one maze with `--rotate 0`, `90`, `180` and
`270`. Give all four the same `--seed` and other options. They're the same puzzle, and take the same
number of turns. The walls, the exit and the coins' squares rotate, and the words and faces stay
upright. `--width` and `--height` give the size before it's rotated.

**At 90 and 270, the slime goes up or down first,** and sideways only if it can't. Its habit has to
turn with the maze, or the puzzle would change. Those pages say "Watch out: this slime goes up or
down first!" above the maze, and each sheet of their keys gives the habit too.

Each way round has its own key. It shows the same escape, with the directions and squares of the
rotated sheet, where A1 is still at the top left. In a booklet, every maze is rotated. Unless the
rotation is 0, every footer ends with its `--rotate` option.

## How it works
src/request.stet turns the options into a recipe for a maze or a plan for a booklet, which
src/recipe.stet defines. src/designer.stet starts with an empty room, and makes thousands of small
edits to the walls, the exit and the coins. After each, src/search.stet searches the positions of
both coins together, under the rules in src/chase.stet. The designer favors mazes with long detours,
several pockets and many false trails, and src/puzzle.stet decides whether one may be printed. For a
chosen length, it keeps only mazes of just that length, and starts again if it finds none.

src/booklet.stet picks a seed for each maze, and picks them all again if two mazes have the same
walls as they lie. Then it picks a new one for each maze that has an earlier one's walls mirrored or
upside down. src/rotation.stet rotates a puzzle once it has been designed. src/puzzle_page.stet,
src/key_page.stet and src/booklet_pages.stet draw the sheets.

Any change to the designer's edits or weights would give an old footer another maze, so the tests
refuse it. NOTES.md has the other rules that a change has to keep. To check a change, run
`stet prove --thorough` and then `stet test --thorough --scripts`. A module's tests are beside it,
and those of the whole command are in src/command/ and test/.

## What's proved
Stet proves these for every seed and every choice of options, and not just for those that a test
tries. They hold for each maze that's given to the pages, whichever way round it is:
- The outer wall is whole but for one gap. A wall blocks both ways, and adding or removing one
  changes no other.
- The coins start on different squares inside the maze.
- Each of the slime's steps is the one that its habit gives.
- The key gets out through the gap. It never crosses a wall or shares a square with the slime, even
  between the slime's two steps.
- No escape takes fewer turns than the key.
- None of the shortest walks to the exit succeeds.
- Every escape lures the slime: it walks into a pocket, and is then trapped there for at least one
  turn. Sitting where it started doesn't count. A pocket that it would enter whatever you did does
  count, so the lure isn't always your doing.
- A pocket has just one open side. The slime is trapped there when its habit allows it no step, and
  only then.
- The key's turns are shared out among its maps in order, with none lost or repeated. The last turn,
  through the gap, is added when the key is drawn, and is only tested.
- If the designer is given a length, the key has exactly that many turns.
- The four ways round are rotations of one puzzle. Its walls, exit, coins and slime's habit rotate
  together, and so does each move of its key, so the key has the same number of turns.
- Any game, with its moves rotated, goes the same way in the rotated maze: the coins stand on
  matching squares after every turn, and it's won or lost at the same turn.

These hold for each booklet that's given to the pages:
- It has the chosen number of mazes, and their lengths follow the formula under "Booklets".
- Each maze's quickest escape is longer than the one before.
- Any two mazes differ in at least one inner wall, and still do if the earlier one is flipped left
  to right, flipped top to bottom or given a half turn.
- Every maze has the booklet's rotation, and can be made again alone from its own size, length, seed
  and rotation.

The proofs stop where the drawing begins, and say nothing about the SVG or its English. The habit
that they mean is `follows_habit` in src/chase.stet, which may be sideways first or up or down
first. That an unrotated maze's slime goes sideways first is only tested. So is that the options are
read rightly, that a maze has the size that you asked for, and that a good maze is ever found or
accepted.

## What's only tested
These promises rest on tests alone, so they could fail for a maze that no test has tried.
- **The page and the key show the maze that was solved.** A separate model reads dozens of them back
  from the SVG, follows each key, and searches for a quicker way out or one with no lure.
- **The printed rules say what the slime does.** They're compared, word for word, with those that
  the model was written from. That they mean what the model and `follows_habit` do was checked by
  eye.
- **A page or key sheet says so if its slime goes up or down first,** and no other does.
- **A key can be read, and shows each turn once.** Its type is large enough, and nothing overlaps or
  is cut off. The tests go by Helvetica's rough widths.
- **Each sheet prints whole, at full size, on its own piece of paper.** That's tested only in
  Chromium, and only if it and python3 are installed. No test looks at the printed picture.
- **A footer makes the same maze or booklet again, even in a later version.** The tests pin about 50
  seeds, over every level, width and height. NOTES.md tells of the few seeds that changed.
- **A booklet's sheets are in order and rightly numbered,** and each is what its own footer makes.
- **Only a repeat is replaced in a booklet,** so an old cover still gives all of its other mazes.
- **A rotated sheet shows the upright maze turned by that many degrees,** and a rotated booklet has
  the same mazes as an upright one.
- **Every square can be walked to.**
- **You always get a maze.** The designer finishes, a good maze is accepted, and its length is
  usually near the level's. slow/every_length.sh tries every allowed length at every size, for one
  seed, and isn't run with the other tests.
- **The command does what you ask, or says why not.** That covers its options, its messages, when a
  booklet is listed, and that the page and the key never overwrite each other.

## What's checked at run time
The program checks that the designer edits only inner walls, and puts the exit only in the outer
wall. If either check failed, it would stop without printing a maze.
