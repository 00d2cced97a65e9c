// Words a sheet's footer, which is the command that makes its maze or booklet again.
import ./maze { Side }
import ./recipe { Plan, Recipe }
import ./rotation { Rotation }

pub fn for_maze(recipe: Recipe) -> Text {
  length = match recipe.length {
    :level(level) => "--level {level.name}"
    :turns(turns) => "--turns {turns}"
  }

  command(recipe.seed, recipe.width, recipe.height, length, recipe.rotation)
}

pub fn for_booklet(plan: Plan) -> Text {
  lengths = "--count {plan.count} --turns {plan.first}-{plan.last}"
  command(plan.seed, plan.width, plan.height, lengths, plan.rotation)
}

fn command(seed: u64, width: Side, height: Side, length_options: Str, rotation: Rotation) -> Text {
  ending = if rotation is :upright { "" } else { " --rotate {rotation.degrees}" }
  "slime --seed {seed} --width {width} --height {height} {length_options}{ending}"
}
