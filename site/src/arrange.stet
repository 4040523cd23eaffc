// The steps that can be taken back by hand: a layer's settings, grouping, ungrouping and moving.
import ./color { Blend }
import ./layer {
  Content, Grouping, Layer, Percent, all_layers, emptied, has_distinct_ids, inventory, rows_with_id,
}
import ./mask { Mask }
import ./render { look_alike }
import ./run {
  Run, find, is_place_of, is_swap, layers_in, level, level_at, swap_counts_ids, swap_keeps_picture,
  swap_keeps_the_rest, swap_puts_layer,
}

pub type Setting = visible(Bool) | opacity(Percent) | blend(Blend) | mask(Mask) | grouping(Grouping)

pub fn with_setting(layer: Layer, setting: Setting) -> Layer {
  // No setting reaches a group's layers, so each keeps its own visibility while the group is
  // hidden.
  claim result.children() == layer.children()
  claim if setting is :visible(is_visible) { result == Layer { ..layer, is_visible } }

  // No other setting shows or hides a layer, and none touches its id, its name or its paint.
  claim setting is :visible(_) or result.is_visible == layer.is_visible
  claim result.id == layer.id and result.name == layer.name
  claim if layer.is_group() { result.is_group() } else { result.content == layer.content }

  match setting {
    :visible(is_visible) => Layer { ..layer, is_visible }
    :opacity(opacity) => Layer { ..layer, opacity }
    :blend(blend) => Layer { ..layer, blend }
    :mask(mask) => Layer { ..layer, mask }
    :grouping(grouping) if layer.is_group() => Layer {
      ..layer,
      content: :group(grouping, layer.children().list()),
    }
    :grouping(_) => layer
  }
}

// Changes a setting of the layer that `run` starts at.
pub fn set(layers: [Layer], run: Run, setting: Setting) -> List<Layer> {
  require run.size() == 1
  claim is_swap(layers, result, run.path, run.from, run.to, [
    with_setting(level(layers, run.path)[run.from], setting),
  ])
  claim if has_distinct_ids(layers) { has_distinct_ids(result) }

  changed: List<Layer> = [with_setting(run.members(layers)[0], setting)]
  after = run.replace(layers, changed)
  proof swap_counts_ids(layers, after, run, changed)
  after
}

// An id that no layer has.
pub fn next_id(layers: [Layer]) -> Int {
  claim every id: Int {
    if id >= result { rows_with_id(layers, id) == 0 }
  }

  (all_layers(layers).map(layer => layer.id).max() else 0) + 1
}

// Whether `after` is `before` with a run put in a new, plain group, and nothing else changed.
pub spec fn is_grouping(before: [Layer], after: [Layer], run: Run, grouping: Grouping) -> Bool {
  folder = level(after, run.path).get(run.from) else return false
  :group(chosen, inside) = folder.content else return false
  chosen == grouping
    and inside == layers_in(before, run)
    and folder == Layer { id: folder.id, name: folder.name, content: folder.content }
    and is_swap(before, after, run.path, run.from, run.to, [folder])
}

pub fn group(layers: [Layer], run: Run, grouping: Grouping) -> List<Layer> {
  claim is_grouping(layers, result, run, grouping)
  claim if has_distinct_ids(layers) { has_distinct_ids(result) }
  claim is_permutation(
    inventory(result),
    inventory(layers) + [emptied(level(result, run.path)[run.from])],
  )

  // A new pass-through group is always safe, whatever goes in it.
  claim if grouping == :pass_through { look_alike(layers, result) }

  content = Content.group(grouping, run.members(layers).list())
  folders: List<Layer> = [Layer { id: next_id(layers), name: free_name(layers, "Group"), content }]
  grouped = run.replace(layers, folders)
  proof swap_puts_layer(layers, grouped, run.path, run.from, run.to, folders[0])
  proof swap_keeps_the_rest(layers, grouped, run.path, run.from, run.to, folders)
  prove inventory(folders) == [emptied(folders[0])] + inventory(layers_in(layers, run))
  if grouping == :pass_through {
    proof swap_keeps_picture(layers, grouped, run, folders)
  }

  grouped
}

// The word with the lowest number that no layer has after it, as in "Group 2".
pub fn free_name(layers: [Layer], word: Str) -> Text {
  names = all_layers(layers).map(layer => layer.name)
  var number = 1
  while names.has("{word} {number}") { number += 1 }
  "{word} {number}"
}

// Whether `after` is `before` with a group's layers in place of that group, and nothing else
// changed.
pub spec fn is_ungrouping(before: [Layer], after: [Layer], run: Run) -> Bool {
  [folder] = layers_in(before, run) else return false
  folder.is_group() and is_swap(before, after, run.path, run.from, run.to, folder.children())
}

// The group's own settings are lost, as they are in most paint programs.
pub fn ungroup(layers: [Layer], run: Run) -> List<Layer> {
  require run.size() == 1
  claim is_ungrouping(layers, result, run)

  // Only the group goes. Every other layer is still there once, with its own visibility.
  claim is_permutation(inventory(result) + [emptied(layers_in(layers, run)[0])], inventory(layers))

  folder = run.members(layers)[0]
  if not folder.is_group() { panic("only a group is ungrouped") }
  ungrouped = run.replace(layers, folder.children())
  proof swap_keeps_the_rest(layers, ungrouped, run.path, run.from, run.to, folder.children())
  prove level(layers, run.path)[run.from..run.to] == [folder]
  ungrouped
}

// Whether `after` is `before` with one layer lifted out, with all that it holds, and put back at
// the place that was asked for.
pub spec fn is_move(before: [Layer], after: [Layer], id: Int, into: Int?, above: Int?) -> Bool {
  any source: Run {
    any rest: List<Layer> {
      any gap: Run {
        is_place_of(id, before, source)
          and is_swap(before, rest, source.path, source.from, source.to, [])
          and is_gap(rest, gap, into, above)
          and is_swap(rest, after, gap.path, gap.from, gap.to, layers_in(before, source))
      }
    }
  }
}

// Whether a run is empty, and lies in the group `into`, just over the layer `above`.
pub spec fn is_gap(layers: [Layer], gap: Run, into: Int?, above: Int?) -> Bool {
  depth = gap.path.size
  folder = if depth > 0 {
    level(layers, gap.path[..depth - 1]).get(gap.path[depth - 1])
  } else {
    none
  }

  lower = if gap.from > 0 { level(layers, gap.path).get(gap.from - 1) } else { none }
  gap.from == gap.to and folder?.id == into and lower?.id == above
}

// Moves a layer into a group, or to the top level, so that it's just above another layer there, or
// else at the bottom. It's none if there's no such place, as when a group would go inside itself.
pub fn move(layers: [Layer], id: Int, into: Int?, above: Int?) -> List<Layer>? {
  claim if result is some(moved) { is_move(layers, moved, id, into, above) }

  // Every layer is still there once, with its own visibility.
  claim if result is some(moved) { is_permutation(inventory(moved), inventory(layers)) }

  source = try find(layers, id)
  rest = source.replace(layers, [])
  path = if into is some(group_id) { try path_into(rest, group_id) } else { [] }
  position = if above is some(lower_id) {
    (try level_at(rest, path).find_where(layer => layer.id == lower_id)) + 1
  } else {
    0
  }

  gap = Run { path, from: position, to: position }
  moved = gap.replace(rest, source.members(layers))
  proof swap_keeps_the_rest(layers, rest, source.path, source.from, source.to, [])
  proof swap_keeps_the_rest(rest, moved, gap.path, gap.from, gap.to, layers_in(layers, source))
  moved
}

fn path_into(layers: [Layer], group_id: Int) -> List<Size>? {
  run = try find(layers, group_id)
  if run.members(layers)[0].is_group() { run.path + [run.from] } else { none }
}
