// The edits that build a stack of layers: adding, duplicating, renaming and deleting. Each is given
// a place and never a name, so it can't mistake a layer for its namesake.
import ./arrange { free_name, next_id }
import ./entry { Name, Patch, max_name_size }
import ./layer {
  Layer, all_layers, copy_has_as_many_rows, has_distinct_ids, is_copy, number, row_count,
  rows_with_id,
}
import ./run { Run, is_swap, layers_in, level, swap_counts_ids, swap_keeps_the_rest }

pub const max_layers = 100

// An edit's run is the layer that it names. For `add`, it's the empty run where the new one goes.
pub type Edit = add(Patch) | duplicate | rename(Name) | delete

// Just above the selected layer, or else on top.
pub fn place_to_add(layers: [Layer], selected: Run?) -> Run {
  run = selected else return Run { path: [], from: layers.size, to: layers.size }
  Run { ..run, from: run.to }
}

// Grouping can pass the limit, so only an edit that makes layers is held to it.
pub fn makes_too_many(layers: [Layer], run: Run, wanted: Edit) -> Bool {
  claim result == match wanted {
    :add(_) => row_count(layers) + 1 > 100
    :duplicate => row_count(layers) + row_count(layers_in(layers, run)) > 100
    :rename(_) | :delete => false
  }

  made = match wanted {
    :add(_) => 1
    :duplicate => all_layers(run.members(layers)).size
    :rename(_) | :delete => return false
  }

  all_layers(layers).size + made > max_layers
}

// Whether `after` is `before` with this edit made to a run, and nothing else changed.
pub spec fn is_edit(before: [Layer], after: [Layer], run: Run, wanted: Edit) -> Bool {
  any made: List<Layer> {
    is_swap(before, after, run.path, run.from, run.to, made)
      and comes_of(layers_in(before, run), made, wanted)
  }
}

// What an edit leaves in place of the layers that it names.
spec fn comes_of(named: [Layer], made: [Layer], wanted: Edit) -> Bool {
  match wanted {
    :add(patch) => named.is_empty()
      and made is [added]
      and added == Layer { id: added.id, name: added.name, content: added.content }
      and added.content is :paint(colors)
      and colors.value == patch.paint()
    :duplicate => named is [layer]
      and made is [kept, twin]
      and kept == layer
      and is_copy([Layer { ..layer, name: twin.name }], [twin])
    :rename(name) => named is [layer] and made == [Layer { ..layer, name }]
    :delete => named.size == 1 and made.is_empty()
  }
}

pub fn build(layers: [Layer], run: Run, wanted: Edit) -> List<Layer> {
  require run.size() == if wanted is :add(_) { 0 } else { 1 }
  claim is_edit(layers, result, run, wanted)
  claim if has_distinct_ids(layers) { has_distinct_ids(result) }

  claim row_count(result)
    <= row_count(layers) + match wanted {
      :add(_) => 1
      :duplicate => row_count(layers_in(layers, run))
      :rename(_) | :delete => 0
    }

  named = run.members(layers)
  made: List<Layer> = match wanted {
    :add(patch) => [new_layer(layers, patch)]
    :duplicate => [named[0], twin_of(layers, named[0])]
    :rename(name) => [Layer { ..named[0], name }]
    :delete => []
  }

  after = run.replace(layers, made)
  proof swap_counts_ids(layers, after, run, made)
  proof swap_keeps_the_rest(layers, after, run.path, run.from, run.to, made)
  prove every id: Int {
    rows_with_id(made, id)
      <= rows_with_id(named, id) + if rows_with_id(layers, id) == 0 { 1 } else { 0 }
  }

  after
}

fn new_layer(layers: [Layer], patch: Patch) -> Layer {
  Layer {
    id: next_id(layers),
    name: free_name(layers, "Layer"),
    content: :paint(Frozen.of(patch.paint())),
  }
}

// The copy, and each layer in it, gets an id that's new among these layers.
fn twin_of(layers: [Layer], layer: Layer) -> Layer {
  claim row_count([result]) == row_count([layer])
  claim every id: Int {
    rows_with_id([result], id) <= if rows_with_id(layers, id) == 0 { 1 } else { 0 }
  }

  name = "{layer.name} copy"
  var twins: List<Layer> = [Layer { ..layer, name: name.first_chars(max_name_size) }]
  var last_id = next_id(layers) - 1
  spec unnumbered = twins
  number(edit twins, edit last_id)
  proof copy_has_as_many_rows(unnumbered, twins)
  twins[0]
}
