// Everything that a person can do to the layers, as a value. The same value is tried out for a
// badge, shown as a preview and then applied, so those three can't disagree.
import ./arrange { Setting, free_name }
import ./build { Edit }
import ./layer { Grouping, Layer, row_count }
import ./merge { hidden_at }
import ./merge_all { Edition }
import ./run { Run, has_place, layer_with_id, layers_in }

part step_title

pub type Step =
  | merge(Run)
  | merge_all(Edition)
  | group(Run, Grouping)
  | ungroup(Run)
  | move(id: Int, into: Int?, above: Int?)
  | set(Run, Setting)
  | build(Run, Edit)
  | start_here

// Whether the page has a way to ask for this step, on these layers. One from a link may name layers
// that aren't there, or are of the wrong kind.
pub fn Step.fits(self, layers: [Layer]) -> Bool {
  // It turns away nothing that the page offers for layers that are there.
  claim match self {
    :merge(place) => result or row_count(layers_in(layers, place)) <= 1
    :group(place, _) => result == (layers_in(layers, place).size > 0)
    :ungroup(place) => result == (layers_in(layers, place) is [folder] and folder.is_group())
    :set(place, :blend(_)) =>
      result == (layers_in(layers, place) is [layer] and not layer.passes_through())
    :build(place, :add(_)) =>
      result == (place.size() == 0 and has_place(layers, place.path, place.to))
    :set(place, _) | :build(place, _) => result == (layers_in(layers, place).size == 1)
    :move(_, _, _) | :merge_all(_) | :start_here => result
  }

  run = match self {
    :merge(it) | :group(it, _) | :ungroup(it) | :set(it, _) | :build(it, _) => it
    // A move looks up its own layers, and is refused if one is missing.
    :move(_, _, _) | :merge_all(_) | :start_here => return true
  }

  if not has_place(layers, run.path, run.to) { return false }
  named = run.members(layers)
  match self {
    :merge(_) => named.size > 1 or (named is [only] and only.is_group())
    :group(_, _) => not named.is_empty()
    :ungroup(_) => named is [only] and only.is_group()
    :set(_, :blend(_)) => named is [only] and not only.passes_through()
    :build(_, :add(_)) => named.is_empty()
    else => named.size == 1
  }
}

// The hidden layer that a merge or an ungrouping is refused for.
pub fn Step.obstacle(self, layers: [Layer]) -> Layer? {
  claim if result is some(layer) { not layer.is_visible or layer.opacity == 0 }

  match self {
    :merge(run) => hidden_at(layers, run.path, run.from, run.to)
    :ungroup(run) if not run.members(layers)[0].is_visible => run.members(layers)[0]
    else => none
  }
}
