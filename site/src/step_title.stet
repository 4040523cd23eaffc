// How each step is put into words.
part of step

// Says what the step does to these layers, as in "Merge Boat into Rocks".
pub fn Step.title(self, layers: [Layer]) -> Text {
  match self {
    :merge(run) => merge_title(run.members(layers))
    :merge_all(_) => "Make all the suggested merges"
    :group(run, :private) => "Group {names(run.members(layers))} privately"
    :group(run, :pass_through) => "Group {names(run.members(layers))} as pass-through"
    :ungroup(run) => "Ungroup {names(run.members(layers))}"
    :move(id, into, above) => move_title(layers, id, into, above)
    :set(run, setting) => setting_title(names(run.members(layers)), setting)
    :build(_, :add(_)) => "Add {free_name(layers, "Layer")}"
    :build(run, :duplicate) => "Duplicate {names(run.members(layers))}"
    :build(run, :rename(name)) => "Rename {names(run.members(layers))} to {name}"
    :build(run, :delete) => "Delete {names(run.members(layers))}"
    :start_here => "Start from here"
  }
}

fn merge_title(members: [Layer]) -> Text {
  if members.size == 1 { return "Flatten {members[0].name}" }
  "Merge {names(members[1..])} into {members[0].name}"
}

fn move_title(layers: [Layer], id: Int, into: Int?, above: Int?) -> Text {
  name = layer_with_id(layers, id).name
  if above is some(lower) {
    return "Move {name} above {layer_with_id(layers, lower).name}"
  }

  folder = into else return "Move {name} to the bottom"
  "Move {name} to the bottom of {layer_with_id(layers, folder).name}"
}

fn setting_title(name: Str, setting: Setting) -> Text {
  match setting {
    :visible(true) => "Show {name}"
    :visible(false) => "Hide {name}"
    :opacity(percent) => "Set {name} to {percent}% opacity"
    :blend(blend) => "Set {name} to {blend.label}"
    :mask(:unmasked) => "Take the mask off {name}"
    :mask(mask) => "Give {name} the {mask.label} mask"
    :grouping(:private) => "Make {name} private"
    :grouping(:pass_through) => "Let {name} pass through"
  }
}

// Names some layers from the top down, as the outline lists them.
fn names(layers: [Layer]) -> Text {
  match layers {
    [only] => only.name
    [lower, upper] => "{upper.name} and {lower.name}"
    [lower, middle, upper] => "{upper.name}, {middle.name} and {lower.name}"
    else => "{layers[layers.size - 1].name} and {layers.size - 1} more"
  }
}
