// Divides the key into stages, each simple enough to follow in one picture.
import ./maze { Square }
import ./replay { Turn }

const max_stage_turns = 7

// Each stage is as long as it can be without either coin coming back to a square that it has left.
pub fn divide(turns: [Turn]) -> List<List<Turn>> {
  // The stages have every turn, once and in order.
  claim result.flat_map(stage => stage) == turns
  claim every stage in result { 1 <= stage.size <= max_stage_turns }

  var stages = List<List<Turn>>(), stage = List<Turn>()
  for at, turn in turns {
    if stage.size == max_stage_turns
        or (not stage.is_empty() and doubles_back(turns[at - stage.size..at + 1])) {
      stages.push(replace(edit stage, []))
    }

    stage.push(turn)
  }

  if not stage.is_empty() { stages.push(stage) }
  stages
}

fn doubles_back(stage: [Turn]) -> Bool {
  [reader_route(stage), slime_route(stage)].any(route => Set.of(route).size < route.size)
}

// Returns the squares that the reader passes through, beginning where the stage does.
pub fn reader_route(stage: [Turn]) -> List<Square> {
  var route: List<Square> = [stage[0].before.reader]
  for turn in stage { route.push(turn.after.reader) }
  route.dedup()
  route
}

pub fn slime_route(stage: [Turn]) -> List<Square> {
  var route: List<Square> = [stage[0].before.slime]
  for turn in stage { route.extend([turn.slime_midway, turn.after.slime]) }
  route.dedup()
  route
}
