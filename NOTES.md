# Notes

## Open questions about the spec
None.

## Rules that must always hold
1. The slime does just what the printed rule says, so I never have to choose for it.
2. If I follow the key, I get out. I never cross a wall, and never share a square with the slime,
   not even between its two steps.
3. Nobody can get out in fewer turns than the key.
4. I can't win by simply walking a shortest route to the exit, whichever one I pick.
5. I can't win without luring the slime into a pocket, and trapping it there.
6. The page and the key show the very maze that was solved. The key's sheets, read in order, show
   both routes in full, with every turn exactly once.
7. Every footer makes its maze or booklet again, the same way round, so I can print its key later.
   The same seed and options give the same mazes in every version, so the designer's edits and
   weights are fixed. Two rules outrank this one:
   - Rule 5 does, so a seed may change its maze if that maze broke a rule.
   - Rule 11 does for an old cover's footer, but only for the mazes that repeated an earlier one's
     walls. The footer on such a maze's own sheet always makes that maze.
8. If the program says that all went well, I have the whole page, and the whole key if I asked for
   it, each in a file of its own.
9. At every size and length, I can read the printed key: nothing is under 6 points, no line of turns
   is under 8, and nothing overlaps or is cut by a sheet's edge.
10. If I choose a length, the quickest escape takes exactly that many turns. Every allowed length
    works at every seed.
11. In a booklet, each maze's quickest escape is longer than the one before, and no two mazes have
    the same walls, even mirrored or upside down.
12. Whatever holds for one maze and its key holds for each one in a booklet, and the key numbered 3
    solves the maze numbered 3.
13. Whichever way round a maze is printed, it's the same puzzle, and takes the same number of turns.
14. The slime's habit turns with the maze, so at 90 and 270 degrees it goes up or down first. Each
    page and key sheet with that habit says so plainly, and no other does.

## Other rules
### The game
- Stepping through the exit takes a turn and ends the game, so the slime still gets its two steps
  while the reader stands beside the gap.
- The outer wall counts toward a pocket's three walls.
- A slime that's led back into the pocket where it started has been lured.
- A walk with a pause in it isn't a shortest route, so it may win.

### Which mazes are made
- A small or narrow maze may fall well short of its level's length, so now and then `hard` is
  shorter than `medium`. The page always gives the real number of turns.
- Up to commit b626438, about 1 seed in 2,000 gave a maze that could be won with no lure, such as
  `--seed 3 --width 10 --height 5`. Just those seeds now give another maze. To get the key for such
  a page, build that commit.
- A booklet's mazes are compared by their inner walls alone, wherever their coins and exits are. A
  quarter turn or a diagonal flip isn't a repeat, since the same habit plays those differently.
- A maze that replaces a repeat has the same length, and repeats no other maze in the booklet,
  earlier or later. It's the same one at every rotation.
- A booklet's mazes have seeds of their own, of at most nine digits, which come from the booklet's.

### The sheets
- A page's warning of the habit is a bold line between the title and the maze, at least as large as
  the rules' words. It touches nothing, and may shrink the squares by a twentieth at most. A
  booklet's cover has none, since nobody plays on it.
- A key gives that habit in a line above its maps. The habit has no say in their size or their
  sheets.
- The key begins a new map after seven turns, or when a coin comes back to a square. The step
  through the gap joins the last map.
- A key is scaled to fill one sheet if its type then meets rule 9. Otherwise it has four maps on
  each sheet, two by two, and one to four on the last. A map and its lines stay whole on one sheet,
  and the turns' numbers run on from sheet to sheet.
- A rotated maze's key is laid out for the maze as it lies, so at 90 or 270 degrees it may take more
  or fewer sheets. It has the same turns on each map.
- Each sheet of a key has its title and the footer. If there are several, each also says which it
  is, as in "Sheet 2 of 5".
- A booklet's maze, and each sheet of its key, says which it is to the left of the footer, as in
  "Maze 3 of 8". Each key begins on a new sheet, laid out as it would be alone, and "Sheet 2 of 5"
  counts only its own sheets. The booklet's own sheets aren't counted that way.
- A cover's footer always has `--turns A-B`, even if that was left out.

### The command
- The page is written before the key, and a booklet before its keys. If `--key` leads to the page's
  file by any name, the page stays and the key isn't saved. For a page that's printed, that file is
  standard output.
- The exit code is 2 for that or for a wrong option, 1 if a page or the list can't be written, and
  141 if the pipe that it's printed to has closed.
- A booklet is listed only once everything is saved, and not if it or its keys reached standard
  output under another name, such as /dev/fd/1.
- A wrong `--turns`, `--count` or `--rotate` writes no file, and the message names the option and
  what's allowed. Too few lengths for a booklet's mazes are refused even if they're the default
  ones. `--rotate` takes its four values only as they're written, so `-90` and `090` are refused.
