// Follows a key as a reader would. Like the tabletop model, it calls none of the program's code.
import ./maze_reader { spot_at, tables_on }
import ./svg { Panel, after_each, between, int_attribute, number, panels_on, sheets_in, words_in }
import ./tabletop { Spot, Table }

// What a map shows of one coin.
data Trail { route: List<Spot> = [], numbers: List<(Int, Spot)> = [] }

// What's drawn on a map, besides the maze and the coins.
data Marks { yours: Trail = Trail {}, slimes: Trail = Trail {}, tinted: Set<Spot> = Set() }

// Follows the key on the page's maze, checking each map and line, and returns the number of turns.
pub fn follow_key(page: Table, key: Str) -> Int {
  maps = tables_on(key)
  var now = copy page, turns = 0
  for at, panel in panels_in(key) {
    expect maps[at] == now  // So each sheet has to give the page's habit, too.
    names = names_on(panel, now)
    var marks = Marks { yours: Trail { route: [now.you] }, slimes: Trail { route: [now.slime] } }
    for line in lines_on(panel) {
      turns += 1
      follow_line(edit now, edit marks, line, turns, names)
    }

    expect marks_on(panel) == marks

    // Otherwise one number could hide another.
    expect [marks.yours, marks.slimes].all(trail => Set.of(trail.route).size == trail.route.size)
  }

  expect now.is_outside(now.you)
  turns
}

fn panels_in(key: Str) -> List<Panel> { sheets_in(key).flat_map(sheet => panels_on(sheet)) }

// Returns all of a key's lines of turns, in order.
pub fn lines_in(key: Str) -> List<List<Text>> { panels_in(key).flat_map(panel => lines_on(panel)) }

// Plays the turn that a line gives, and adds what its map should show of it to `marks`.
fn follow_line(
  edit now: Table,
  edit marks: Marks,
  line: [Text],
  turn: Int,
  names: Map<Spot, Text>,
) {
  expect not now.is_outside(now.you)
  (word, dx, dy) =
    tabletop.moves.first_where(move => line[1].starts_with(move.0)) else panic("unknown move")
  now.you = now.go(now.you, dx, dy) else panic("the key crosses a wall")
  marks.yours.add(turn, [now.you])
  if now.is_outside(now.you) {
    expect line == ["{turn}", "{word} to safety", ""]
    return
  }

  midway = now.chase(now.slime, now.you)
  end = now.chase(midway, now.you)
  expect not [now.slime, midway, end].has(now.you)
  marks.slimes.add(turn, [midway, end])

  is_trapped = midway == now.slime and now.is_pocket(end)
  if is_trapped { marks.tinted.add(end) }

  yours = "{word} {if word == "pause" { "at" } else { "to" }} {names[now.you]}"
  slimes = if midway == now.slime {
    "{if is_trapped { "trapped" } else { "stuck" }} at {names[end]}"
  } else {
    "{names[midway]}, then {if end == midway { "stuck" } else { names[end][..] }}"
  }

  expect line == ["{turn}", yours, slimes]
  now.slime = end
}

// A coin that stays where it is gets no number for that turn.
fn Trail.add(edit self, turn: Int, steps: [Spot]) {
  end = steps[steps.size - 1]
  if @route.last() != end { @numbers.push((turn, end)) }
  @route.extend(steps)
  @route.dedup()
}

// Returns the turn's number and the words for both coins, from each line under a map.
fn lines_on(panel: Panel) -> List<List<Text>> {
  below_heading = panel.rows()[1..]
  below_heading.map(row => after_each(row, "<text").map(cell => "{words_in(cell)}"))
}

// Names each square by the one label that's in line with its column, and the one by its row.
fn names_on(panel: Panel, maze: Table) -> Map<Spot, Text> {
  labels = panel.drawing.split('<').filter(element => element.starts_with("text class='label'"))
  var names = Map<Spot, Text>()
  for x in 50..maze.size.0 by 100 {
    for y in 50..maze.size.1 by 100 {
      [column] = labels.filter(label => place_of(label).0 == x) else panic("a column needs a label")
      [row] = labels.filter(label => place_of(label).1 == y) else panic("a row needs a label")
      names[(x, y)] = "{words_in(column)}{words_in(row)}"
      expect names[(x, y)] == "{"ABCDEFGHIJ".char_list()[x / 100]}{y / 100 + 1}"
    }
  }

  names
}

fn marks_on(panel: Panel) -> Marks {
  var marks = Marks {}, is_yours = false, circle: Spot? = none
  for element in panel.drawing.split('<') {
    if element.starts_with("g class='for-") { is_yours = element.contains("for-reader") }
    if element.starts_with("rect class='floor trap'") { marks.tinted.add(place_of(element)) }

    edit trail = if is_yours { marks.yours } else { marks.slimes }
    if element.starts_with("polyline class='route'") {
      for corner in between(element, "points='", "'").words() {
        [x, y] = corner.split(',').map(number) else panic("{corner} isn't a point")
        trail.route.push(spot_at(x, y))
      }
    } else if element.starts_with("circle class='stop'") {
      circle = spot_at(int_attribute(element, "cx"), int_attribute(element, "cy"))
    } else if element.starts_with("text class='stop-number'") {
      expect circle == place_of(element)
      trail.numbers.push((number(words_in(element)), place_of(element)))
    }
  }

  marks
}

fn place_of(element: Str) -> Spot {
  spot_at(int_attribute(element, "x"), int_attribute(element, "y"))
}
