# Notes

## Open questions about the spec
- **May a seed change its maze, if that maze broke a rule?** Here it may, so rule 5 outranks rule 7.
  Up to commit b626438, about 1 seed in 2,000 gave a maze that could be won with no lure, such as
  `--seed 3 --width 10 --height 5`. Just those seeds now give another maze. To get the key for such
  a page, build that commit.
- **When has the reader escaped?** The spec doesn't say. Here the exit is a gap in the outer wall,
  and stepping through it takes a turn and ends the game. So the slime still gets its two steps
  while the reader stands beside the gap.
- **What is a pocket?** Here it's a square with walls on three sides, counting the outer wall. The
  slime is trapped there if it can't move at all for a whole turn.
- **What is a lure?** Here the slime has to walk into the pocket that traps it. Sitting where it
  started doesn't count, but being led back there does. The spec only says to seek mazes that need a
  lure, and the program gives out no others.
- **Is it a lure if the reader had no choice?** Here it is. In about 1 maze in 100, such as
  `--seed 5011 --width 5 --height 7 --level easy`, some escape uses only a pocket that the slime
  enters on the first turn, whatever the reader does. Refusing those would change their seeds.
- **Which shortest route?** There may be several. A maze is rejected if any one of them succeeds.
  A walk with a pause in it isn't counted as one.
- **How large may a maze be?** The spec gives no sizes, but coins have to fit on the squares of one
  printed page. So each side has at most 10 squares. It has at least 4, to leave room for a lure.
  A square is 22 mm across at 7, but only 16 mm at 10, which is less than most coins. Should the
  limit be 8, where it's about 20 mm?
- **May a long key take more than one page?** Here it's shrunk to fit one. At `hard`, its lines can
  be as small as 4 points, and the numbers on its maps 2.5, which is too small to read on paper. The
  alternative is a file for each page of the key.

## Rules that must always hold
1. The slime does just what the printed rule says, so I never have to choose for it.
2. If I follow the key, I get out. I never cross a wall, and never share a square with the slime,
   not even between its two steps.
3. Nobody can get out in fewer turns than the key.
4. I can't win by simply walking a shortest route to the exit, whichever one I pick.
5. I can't win without luring the slime into a pocket, and trapping it there.
6. The page and the key show the very maze that was solved, and the key shows both routes in full.
7. The same seed and options give me the same maze again, so I can print its key later. That holds
   across versions too, so the designer's edits and weights are fixed.
8. If the program says that all went well, I have the whole page, and the whole key if I asked for
   it, each in a file of its own.

## Other rules
- A level's length is an aim. A small or narrow maze may fall well short of it, so now and then
  `hard` is shorter than `medium`. The page always gives the real number of turns.
- Every square can be walked to, so no part of a maze is sealed off.
- The key begins a new map after seven turns, or when a coin comes back to a square. The step
  through the gap joins the last map.
- The page is written before the key. If `--key` leads to the page's file by any name, the page
  stays and the key isn't saved. For a page that's printed, that file is standard output.
- The exit code is 2 for that or for a wrong option, 1 if a page can't be written, and 141 if the
  pipe that it's printed to has closed.
