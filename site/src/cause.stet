// Says in a sentence why a step changes the picture. It goes by the pixel that changed most, so
// other pixels may have other reasons too.
import ./change { Change }
import ./color { Blend, clear }
import ./comparison { Comparison }
import ./layer { Layer }
import ./merge { merged_blend, outward_layers }
import ./raster { Pixel }
import ./render { composite }
import ./run { layer_with_id }

pub fn cause(change: Change) -> Text {
  pixel = change.comparison.most_changed() else return measure(change.comparison)
  layers = change.comparison.before.layers
  found = match change.step {
    :merge(run) => merge_cause(run.members(layers), pixel, change.comparison)
    :group(run, _) => privacy_cause(run.members(layers), pixel)
    :set(run, :grouping(:private)) => privacy_cause(run.members(layers), pixel)
    :set(run, :grouping(:pass_through)) => release_cause(run.members(layers)[0], pixel)
    :ungroup(run) => ungroup_cause(run.members(layers)[0], pixel)
    :move(id, _, _) => move_cause(layer_with_id(layers, id), change.comparison)
    :set(_, _) | :merge_suggested => none
  }

  found else measure(change.comparison)
}

// What there is to say about any comparison, whatever lies behind it.
pub fn measure(comparison: Comparison) -> Text {
  most = "No channel moves by more than {comparison.largest_shift()} of its 255 levels."
  match comparison.verdict() {
    :safe => "Both pictures were drawn in full, and every pixel was compared."
    :faint =>
      "{most} That's too little to see, and usually comes from rounding, but it isn't a match."
    :changed => most
  }
}

fn merge_cause(members: [Layer], pixel: Pixel, comparison: Comparison) -> Text? {
  blend = merged_blend(members)
  if odd_one_out(members, blend, pixel) is some(odd) {
    return "“{odd.name}” is set to {odd.blend.label}, but a merged layer has only one blend, and this one's is {blend.label}."
  }

  if comparison.verdict() == :faint or blend == :normal { return none }
  "Apart, these layers each act on the picture in turn. Merged, they're mixed first, and {blend.label} is applied once."
}

fn privacy_cause(members: [Layer], pixel: Pixel) -> Text? {
  odd = try odd_one_out(members, :normal, pixel)
  "“{odd.name}” is set to {odd.blend.label}, which can't reach out of a private group to what's beneath."
}

fn release_cause(folder: Layer, pixel: Pixel) -> Text? {
  if folder.passes_through() { return none }
  if folder.blend != :normal {
    return "{folder.name}'s own {folder.blend.label} blend no longer applies."
  }

  odd = try odd_one_out(folder.children(), :normal, pixel)
  "“{odd.name}” is set to {odd.blend.label}, which now reaches what's beneath {folder.name}."
}

fn ungroup_cause(folder: Layer, pixel: Pixel) -> Text? {
  if not folder.is_visible {
    return "“{folder.name}” was hidden, but its layers keep their own visibility."
  }

  if folder.opacity < 100 {
    return "{folder.name}'s {folder.opacity}% opacity is lost with the group."
  }

  if folder.mask.level(pixel) < 255 { return "{folder.name}'s mask is lost with the group." }
  release_cause(folder, pixel)
}

fn move_cause(moved: Layer, comparison: Comparison) -> Text? {
  if comparison.verdict() == :faint { return none }
  "At these pixels, “{moved.name}” has passed other paint, or has entered or left a group that affects it."
}

// The topmost layer that has paint at this pixel, and meets the backdrop with some other blend.
fn odd_one_out(layers: [Layer], blend: Blend, pixel: Pixel) -> Layer? {
  outward = outward_layers(layers)
  try outward.last_where(
    layer => layer.blend != blend and composite([layer], pixel, clear).alpha > 0
  )
}
