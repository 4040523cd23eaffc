// A step as a link holds it.
import ./arrange { Setting }
import ./build { Edit }
import ./layer { Grouping }
import ./run { Run }
import ./step { Step }

// A link's bytes are made from these names, so none of them can change. That's why each edition of
// Merge all still has the name that it was first given. Nothing else should use them.
pub type SavedStep =
  | merge(Run)
  | merge_all_safe
  | merge_all
  | merge_suggested
  | group(Run, Grouping)
  | ungroup(Run)
  | move(id: Int, into: Int?, above: Int?)
  | set(Run, Setting)
  | build(Run, Edit)
  | start_here

pub fn save(step: Step) -> SavedStep {
  claim restore(result) == step

  match step {
    :merge(run) => :merge(run)
    :merge_all(:current) => :merge_all_safe
    :merge_all(:before_last_look) => :merge_all
    :merge_all(:before_rounds) => :merge_suggested
    :group(run, grouping) => :group(run, grouping)
    :ungroup(run) => :ungroup(run)
    :move(id, into, above) => :move(id, into, above)
    :set(run, setting) => :set(run, setting)
    :build(run, wanted) => :build(run, wanted)
    :start_here => :start_here
  }
}

pub fn restore(saved: SavedStep) -> Step {
  match saved {
    :merge(run) => :merge(run)
    :merge_all_safe => :merge_all(:current)
    :merge_all => :merge_all(:before_last_look)
    :merge_suggested => :merge_all(:before_rounds)
    :group(run, grouping) => :group(run, grouping)
    :ungroup(run) => :ungroup(run)
    :move(id, into, above) => :move(id, into, above)
    :set(run, setting) => :set(run, setting)
    :build(run, wanted) => :build(run, wanted)
    :start_here => :start_here
  }
}
