// Says in a sentence why a step changes the picture. It goes by the pixel that changed most, so
// other pixels may have other reasons too.
import ./arrange { Setting }
import ./change { Change, try_step }
import ./color { Blend, clear }
import ./comparison { Comparison, Picture }
import ./layer { Layer }
import ./merge { merged_blend, outward_layers }
import ./merge_all { Edition, left_out }
import ./raster { Pixel }
import ./render { composite }
import ./run { find, layer_with_id }
import ./step { Step }

pub fn cause(change: Change) -> Text {
  if change.step is :merge_all(edition) { return omissions(change.comparison, edition) }
  if change.step is :start_here {
    return "Since the start compares with the layers as they are at this step."
  }

  pixel = change.evidence().most_changed() else return measure(change.evidence())
  layers = change.evidence().before.layers
  found = match change.step {
    :merge(run) => merge_cause(change, run.members(layers), pixel)
    :group(run, _) => blame(change, shut_in(run.members(layers), pixel), pixel)
    :set(run, :grouping(:private)) =>
      blame(change, made_private(run.members(layers)[0], pixel), pixel)
    :set(run, :grouping(:pass_through)) =>
      blame(change, let_out(run.members(layers)[0], pixel), pixel)
    :ungroup(run) => ungroup_cause(change, run.members(layers)[0], pixel)
    :move(id, _, _) => move_cause(layer_with_id(layers, id), change.evidence())
    :set(_, _) | :build(_, _) | :merge_all(_) | :start_here => none
  }

  found else measure(change.evidence())
}

// What there is to say about any comparison, whatever lies behind it.
pub fn measure(comparison: Comparison) -> Text {
  most = "No channel moves by more than {comparison.largest_shift()} of its 255 levels."
  match comparison.verdict() {
    :safe => "Both pictures were drawn in full, and every pixel was compared."
    :faint =>
      "{most} That's too little to see, and usually comes from rounding, but it isn't a match."
    :changed | :only_while_hidden => most
  }
}

// Merge all never changes the picture, but it may do less than its list promised.
fn omissions(comparison: Comparison, edition: Edition) -> Text {
  titles = left_out(comparison.before, comparison.after.layers, edition)
    .map(suggestion => "“{Step.merge(suggestion.run).title(comparison.before.layers)}”")
  match titles {
    [] => measure(comparison)
    [only] => "{only} was left out, since it wasn't safe after the others."
    else => "{titles.join(" and ")} were left out, since they weren't safe after the others."
  }
}

// A setting of one layer that the step doesn't carry over. With `remedy` in its place, there'd be
// nothing of it to lose.
data Suspect { id: Int, remedy: Setting, sentence: Text }

// A suspect may barely show at the pixel, or be covered. So the step is tried again with each
// remedy, and of those that make any difference, the one that leaves the least change is named.
fn blame(change: Change, suspects: [Suspect], pixel: Pixel) -> Text? {
  // Nearly any setting alters how colors round, so only a whole cure explains a faint change.
  if change.evidence().verdict() == :faint {
    return suspects.first_where(
      suspect => with_remedy(change, suspect).verdict() == :safe
    )?.sentence
  }

  suspects
    .map(suspect => (suspect.sentence, with_remedy(change, suspect).shift(pixel)))
    .filter(((_, left)) => left != change.evidence().shift(pixel))
    .min_by(((_, left)) => left)
    .map(((sentence, _)) => sentence)
}

fn with_remedy(change: Change, suspect: Suspect) -> Comparison {
  layers = change.evidence().before.layers
  run = find(layers, suspect.id) else panic("a suspect is one of these layers")
  remedied = Picture(arrange.set(layers, run, suspect.remedy))
  retried = try_step(remedied, change.step) else panic("no remedy stops a step")
  retried.comparison
}

fn merge_cause(change: Change, members: [Layer], pixel: Pixel) -> Text? {
  blend = merged_blend(members)
  ending = "but a merged layer has only one blend, and this one's is {blend.label}"
  if blame(change, other_blends(members, blend, pixel, ending), pixel) is some(sentence) {
    return sentence
  }

  if change.evidence().verdict() == :faint or blend == :normal { return none }
  "Apart, these layers each act on the picture in turn. Merged, they're mixed first, and {blend.label} is applied once."
}

fn ungroup_cause(change: Change, folder: Layer, pixel: Pixel) -> Text? {
  var suspects = List<Suspect>()
  if folder.opacity < 100 {
    sentence = "{folder.name}'s {folder.opacity}% opacity is lost with the group."
    suspects.push(Suspect { id: folder.id, remedy: :opacity(100), sentence })
  }

  if folder.mask.level(pixel) < 255 {
    sentence = "{folder.name}'s mask is lost with the group."
    suspects.push(Suspect { id: folder.id, remedy: :mask(:unmasked), sentence })
  }

  blame(change, suspects + let_out(folder, pixel), pixel)
}

fn move_cause(moved: Layer, comparison: Comparison) -> Text? {
  if comparison.verdict() == :faint { return none }
  "At these pixels, “{moved.name}” has passed other paint, or has entered or left a group that affects it."
}

fn shut_in(members: [Layer], pixel: Pixel) -> List<Suspect> {
  other_blends(
    members,
    :normal,
    pixel,
    "which can't reach out of a private group to what's beneath",
  )
}

fn made_private(folder: Layer, pixel: Pixel) -> List<Suspect> {
  own_blend(folder, "now applies") + shut_in(folder.children(), pixel)
}

fn let_out(folder: Layer, pixel: Pixel) -> List<Suspect> {
  if folder.passes_through() { return [] }
  own_blend(folder, "no longer applies") + other_blends(
    folder.children(),
    :normal,
    pixel,
    "which now reaches what's beneath {folder.name}",
  )
}

fn own_blend(folder: Layer, ending: Str) -> List<Suspect> {
  if folder.blend == :normal { return [] }
  sentence = "{folder.name}'s own {folder.blend.label} blend {ending}."
  [Suspect { id: folder.id, remedy: :blend(:normal), sentence }]
}

// The layers that have paint at this pixel and meet the backdrop with some other blend, from the
// top down.
fn other_blends(layers: [Layer], blend: Blend, pixel: Pixel, ending: Str) -> List<Suspect> {
  outward_layers(layers)
    .reversed()
    .filter(layer => layer.blend != blend and composite([layer], pixel, clear).alpha > 0)
    .map(layer => Suspect {
      id: layer.id,
      remedy: :blend(blend),
      sentence: "“{layer.name}” is set to {layer.blend.label}, {ending}.",
    })
}
