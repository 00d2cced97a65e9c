# Outwit the Slime

Makes mazes to print and play with two coins. After each step or pause of yours, a slime takes two
steps toward you, sideways if it can. It never goes around a wall, so you escape by luring it into a
pocket. The page has the maze and the rules. The key has both routes, turn by turn. Each is an SVG
file that fits on A4 or US Letter.

    stet release -o out/slime    # builds it

    out/slime -o maze.svg -k key.svg
    out/slime --seed 7 --width 10 --height 8 --level hard > maze.svg

| Option | Meaning | Default |
|-|-|-|
| `--width`, `--height` | Squares across and down, from 4 to 10 | 7 |
| `--level` | `easy`, `medium` or `hard`, which aim for an escape of 1, 2 or 4 times width + height turns | `medium` |
| `--seed` | Which maze to make | random |
| `-o`, `--out` | Where to save the page | standard output |
| `-k`, `--key` | Where to save the key | no key |

The foot of each page has the command that makes its maze again, so you can add `-k` later. The
largest maze takes about two seconds.

## How it works
src/designer.stet starts with an empty room, and makes thousands of small edits to the walls, the
exit and the coins. After each, src/search.stet searches the positions of both coins together, under
the rules in src/chase.stet. The designer favors mazes with long detours, several pockets and many
false trails, and src/puzzle.stet decides whether one may be printed.

## What's proved
For every maze that's given to the pages:
- Each of the slime's steps is the one that its habit gives.
- The key gets out through the gap. It never crosses a wall or shares a square with the slime, even
  between the slime's two steps.
- No escape takes fewer turns than the key.
- None of the shortest walks to the exit succeeds.
- Every escape leaves the slime trapped in a pocket for at least one turn.
- The turns that are handed to the key's page are the key's own, and dividing them among its maps
  loses none.

## What's only tested
- The parts that those proofs build on: where the walls are, and what counts as trapped in a pocket.
- The pages. A separate model reads the two SVG files, follows the key by the printed rules, and
  searches for a quicker or easier way out. The habit's English was compared with the code by eye.
- That the designer finishes, and how near it comes to the level's length.
- That a seed gives the same maze again, and the command line.

That the coins start on different squares inside the maze is checked at run time.
