// Merging bakes a run of layers into one layer of paint.
import ./color { Blend, clear }
import ./layer { Layer, has_distinct_ids, row_count, rows_with_id }
import ./render { render }
import ./run {
  Run, is_swap, layers_in, level, swap_counts_ids, swap_keeps_the_rest, swap_puts_layer,
}

part proofs/merge

spec fn shows(layer: Layer) -> Bool { layer.is_visible and layer.opacity > 0 }

// Whether these layers, and all that they hold, are switched on and above 0% opacity.
pub spec fn all_visible(layers: [Layer]) -> Bool {
  layers.all(layer => match layer.content {
    :paint(_) => shows(layer)
    :group(_, inside) => shows(layer) and all_visible(inside)
  })
}

// Whether no layer in a run is hidden, and nor is any group round it.
pub spec fn is_on_show(layers: [Layer], path: [Size], from: Size, to: Size) -> Bool {
  decreases path.size

  if path.is_empty() {
    return from <= to <= layers.size and all_visible(layers[from..to])
  }

  path[0] < layers.size
    and shows(layers[path[0]])
    and is_on_show(layers[path[0]].children(), path[1..], from, to)
}

// Hidden paint is never merged. The picture would match today, and the artist would only find out
// what had been lost on showing it again.
pub fn can_merge(layers: [Layer], run: Run) -> Bool {
  claim result == (run.size() > 0 and is_on_show(layers, run.path, run.from, run.to))

  run.size() > 0 and hidden_at(layers, run.path, run.from, run.to) is none
}

// The outline's first hidden layer that's round a run or in it.
pub fn hidden_at(layers: [Layer], path: [Size], from: Size, to: Size) -> Layer? {
  claim (result is none) == is_on_show(layers, path, from, to)
  claim if result is some(found) { not shows(found) }

  if path.is_empty() { return hidden_in(layers[from..to]) }

  folder = layers[path[0]]
  if folder.is_hidden() { folder } else { hidden_at(folder.children(), path[1..], from, to) }
}

fn hidden_in(layers: [Layer]) -> Layer? {
  claim (result is none) == all_visible(layers)
  claim if result is some(found) { not shows(found) }

  for layer in reverse layers {
    if layer.is_hidden() { return layer }
    if hidden_in(layer.children()) is some(found) { return found }
  }

  none
}

// Whether `after` is `before` with one visible layer of paint in place of a run, and nothing else
// changed. That layer has the id and the name of the run's lowest.
pub spec fn is_merge(before: [Layer], after: [Layer], run: Run) -> Bool {
  merged = level(after, run.path).get(run.from) else return false
  lowest = layers_in(before, run).first() else return false
  not merged.is_group()
    and shows(merged)
    and merged.id == lowest.id
    and merged.name == lowest.name
    and is_swap(before, after, run.path, run.from, run.to, [merged])
}

pub fn merge(layers: [Layer], run: Run) -> List<Layer> {
  proved require run.size() > 0 and is_on_show(layers, run.path, run.from, run.to)
  claim is_merge(layers, result, run)

  // Nothing that's hidden is lost or altered, which the picture wouldn't give away.
  claim hidden_work(result) == hidden_work(layers)
  claim row_count(result) == row_count(layers) - row_count(layers_in(layers, run)) + 1
  claim if has_distinct_ids(layers) { has_distinct_ids(result) }

  merged: List<Layer> = [bake(run.members(layers))]
  after = run.replace(layers, merged)
  proof swap_puts_layer(layers, after, run.path, run.from, run.to, merged[0])
  proof swap_keeps_hidden_work(layers, after, run.path, run.from, run.to, merged[0])
  proof swap_keeps_the_rest(layers, after, run.path, run.from, run.to, merged)
  proof swap_counts_ids(layers, after, run, merged)
  prove rows_with_id(layers_in(layers, run), merged[0].id) >= 1
  after
}

// The work that's out of sight: each layer that's switched off or at 0%, with all that it holds, in
// order.
pub spec fn hidden_work(layers: [Layer]) -> [Layer] {
  layers.flat_map(layer => match layer.content {
    _ if not shows(layer) => [layer]
    :paint(_) => []
    :group(_, inside) => hidden_work(inside)
  })
}

// Opacity and masks go into the paint. As in most paint programs, the lowest layer gives its name.
fn bake(members: [Layer]) -> Layer {
  paint = Frozen.of(render(members, clear))
  Layer {
    id: members[0].id,
    name: members[0].name,
    content: :paint(paint),
    blend: merged_blend(members),
  }
}

// One layer can only have one blend, so it takes the lowest that reached the backdrop.
pub fn merged_blend(members: [Layer]) -> Blend {
  outward_layers(members).first()?.blend else :normal
}

// The layers whose blends act on what's beneath these, which includes those in pass-through groups.
pub fn outward_layers(layers: [Layer]) -> List<Layer> {
  layers.flat_map(layer => {
    if not layer.is_visible { return [] }
    if layer.passes_through() { outward_layers(layer.children()) } else { [layer] }
  })
}
