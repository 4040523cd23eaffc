// The steps that the page offers for a layer: the merge on its badge, and those in Try a step.
import ./change { Change, try_step }
import ./comparison { Picture }
import ./layer { Layer, all_layers, has_distinct_ids }
import ./merge { is_on_show }
import ./run { Run, find, id_has_one_place, is_place_of, layers_in, place_has_a_row }
import ./step { Step }

// Takes in up to `count` more of the layers that are beneath a run, in the same group.
pub fn reach_down(run: Run, count: Size) -> Run { Run { ..run, from: max(run.from - count, 0) } }

// Whether an id names a layer that's on show, along with the one just beneath it in its group.
pub spec fn can_merge_down(layers: [Layer], id: Int) -> Bool {
  any run: Run {
    is_place_of(id, layers, run)
      and run.from > 0
      and is_on_show(layers, run.path, run.from - 1, run.to)
  }
}

// What merging each layer into the one beneath it would do, by the upper layer's id. A layer that's
// lowest in its group has no entry, and nor does one that can't be merged.
pub fn merges_down(picture: Picture) -> Map<Int, Change> {
  // A row's badge is about this picture, and about merging that row with the one just beneath it.
  claim every id, change in result {
    change.comparison.before == picture
      and change.step is :merge(run)
      and layers_in(picture.layers, run) is [_, upper]
      and upper.id == id
  }

  // Every row that can be merged down has one.
  claim every id: Int {
    if has_distinct_ids(picture.layers) and can_merge_down(picture.layers, id) { result.has(id) }
  }

  rows = all_layers(picture.layers)
  prove every id: Int {
    every run: Run {
      if is_place_of(id, picture.layers, run) { rows.any(row => row.id == id) }
    }
  } by {
    place_has_a_row(picture.layers, id, run)
  }

  var merges = Map<Int, Change>()
  for done, layer in rows {
    invariant every row in rows[..done] {
      if has_distinct_ids(picture.layers) and can_merge_down(picture.layers, row.id) {
        merges.has(row.id)
      }
    }

    run = find(picture.layers, layer.id) else panic("it's one of these layers")
    proof id_has_one_place(picture.layers, layer.id, run)
    if run.from == 0 { continue }
    if try_step(picture, :merge(reach_down(run, 1))) is some(change) { merges[layer.id] = change }
  }

  merges
}

// The steps for one selected layer, some of which also take in `reach` layers beneath it.
pub fn steps_for(layers: [Layer], selected: Run, reach: Size) -> List<Step> {
  run = reach_down(selected, reach)
  var steps = List<Step>()
  if run.size() > 1 { steps.push(:merge(run)) }
  steps += [:group(run, :private), :group(run, :pass_through)]
  if selected.members(layers)[0].is_group() { steps += [:merge(selected), :ungroup(selected)] }
  steps
}
