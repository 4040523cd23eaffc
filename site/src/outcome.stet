// What each step does to the layers, and what it has to leave alone.
import ./arrange { is_grouping, is_move, is_ungrouping }
import ./build { build, is_edit, makes_too_many }
import ./comparison { Picture }
import ./layer { Layer, emptied, inventory }
import ./merge { can_merge, hidden_work, merge }
import ./merge_all { is_merge_all, merge_all }
import ./render { look_alike }
import ./run { layers_in, level }
import ./step { Step }

// What each step has to do.
pub spec fn is_outcome(picture: Picture, step: Step, made: Picture) -> Bool {
  (before, after) = (picture.layers, made.layers)
  match step {
    :merge(run) => can_merge(before, run) and after == merge(before, run)
    :merge_all(edition) => any rounds: Int { is_merge_all(picture, made, edition, rounds) }
    :group(run, grouping) => is_grouping(before, after, run, grouping)
    :ungroup(run) => is_ungrouping(before, after, run)
    :move(id, into, above) => is_move(before, after, id, into, above)
    :set(run, setting) => run.size() == 1 and after == arrange.set(before, run, setting)
    :build(run, wanted) => is_edit(before, after, run, wanted)
    :start_here => after == before
  }
}

// What tidying must never cost the artist, however the step is defined.
pub spec fn loses_no_work(before: [Layer], step: Step, after: [Layer]) -> Bool {
  match step {
    :merge(_) => hidden_work(after) == hidden_work(before)
    :merge_all(_) => hidden_work(after) == hidden_work(before) and look_alike(before, after)
    :group(run, grouping) => level(after, run.path).get(run.from) is some(folder)
      and is_permutation(inventory(after), inventory(before) + [emptied(folder)])
      and (grouping == :private or look_alike(before, after))
    // Ungrouping a group that's switched off would make its layers appear.
    :ungroup(run) => layers_in(before, run) is [folder]
      and folder.is_visible
      and is_permutation(inventory(after) + [emptied(folder)], inventory(before))
    :move(_, _, _) => is_permutation(inventory(after), inventory(before))
    // These aren't tidying. `with_setting` and `is_edit` say what they leave alone.
    :set(_, _) | :build(_, _) => true
    :start_here => after == before
  }
}

// The picture after a step, and how many rounds of suggested merges that took.
pub fn outcome(picture: Picture, step: Step) -> (Picture, Int)? {
  layers = picture.layers
  after: Picture? = match step {
    :merge(run) => if can_merge(layers, run) { Picture(merge(layers, run)) } else { none }
    :merge_all(edition) => return merge_all(picture, edition)
    :group(run, grouping) => Picture(arrange.group(layers, run, grouping))
    :ungroup(run) => if step.obstacle(layers) is none {
      Picture(arrange.ungroup(layers, run))
    } else {
      none
    }
    :move(id, into, above) => Picture(try arrange.move(layers, id, into, above))
    :set(run, setting) => Picture(arrange.set(layers, run, setting))
    :build(run, wanted) if makes_too_many(layers, run, wanted) => none
    :build(run, wanted) => Picture(build(layers, run, wanted))
    :start_here => copy picture
  }

  (try after, 0)
}
