// A step that has been tried on a picture, and the verdict on it.
import ./arrange
import ./build { build, makes_too_many }
import ./comparison { Comparison, Picture, Verdict }
import ./cover_check { cover_check, passes_cover_check }
import ./layer { has_distinct_ids, row_count }
import ./looks { is_last_look_at, is_second_look_at, looks_at, passes_last_look_at, switched_names }
import ./merge { can_merge, is_merge, is_on_show }
import ./merge_all { is_merge_all }
import ./outcome { is_outcome, loses_no_work, outcome }
import ./render { look_alike }
import ./run { layers_in, level_at }
import ./step { Step }
import ./suggest { Suggestion, suggest }

// A step, what it does to today's picture, and what it does in each look that it gets.
pub type Change {
  pub readonly step: Step,
  pub readonly comparison: Comparison,
  pub readonly second_look: Comparison?,
  pub readonly last_look: Comparison?,
  pub readonly rounds: Int,
}
  // A merge that a person chooses keeps to neighbors and spares hidden paint, as a suggested one
  // does.
  claim if @step is :merge(run) {
    is_merge(@comparison.before.layers, @comparison.after.layers, run)
      and is_on_show(@comparison.before.layers, run.path, run.from, run.to)
  }
  // The verdict is about this step, and no other.
  claim is_outcome(@comparison.before, @step, @comparison.after)
  claim loses_no_work(@comparison.before.layers, @step, @comparison.after.layers)
  claim if has_distinct_ids(@comparison.before.layers) {
    has_distinct_ids(@comparison.after.layers)
  }
  // Merge all took as many rounds as it says, and no other step has any.
  claim match @step {
    :merge_all(edition) => is_merge_all(@comparison.before, @comparison.after, edition, @rounds)
    else => @rounds == 0
  }
  // Every grouping, ungrouping or move that leaves today's picture alone gets a second look.
  claim (@second_look is not none)
    == (@step is :group(_, _) | :ungroup(_) | :move(_, _, _)
      and look_alike(@comparison.before.layers, @comparison.after.layers))
  claim if @second_look is some(second) { is_second_look_at(@step, @comparison, second) }
  // Every merge, grouping, ungrouping or move that would otherwise be Safe gets a last look.
  claim (@last_look is not none)
    == (@step is :merge(_) | :group(_, _) | :ungroup(_) | :move(_, _, _)
      and look_alike(@comparison.before.layers, @comparison.after.layers)
      and not differs(@second_look))
  claim if @last_look is some(last) { is_last_look_at(@step, @comparison, last) }

spec fn differs(look: Comparison?) -> Bool {
  look is some(taken) and not look_alike(taken.before.layers, taken.after.layers)
}

// This is none if the step isn't allowed, or is meant to change the layers and wouldn't.
pub fn try_step(picture: Picture, take step: Step) -> Change? {
  claim if result is some(change) { change.step == step and change.comparison.before == picture }

  // No edit takes the layers past the limit, or further past it.
  claim if step is :build(_, _) and result is some(change) {
    row_count(change.comparison.after.layers) <= max(row_count(picture.layers), 100)
  }

  // A step that's offered isn't refused without cause.
  claim match step {
    :merge(run) => if row_count(layers_in(picture.layers, run)) > 1 {
      (result is not none) == can_merge(picture.layers, run)
    }
    :merge_all(edition) => suggest(picture, edition).is_empty() or result is not none
    :group(_, _) => result is not none
    :ungroup(run) => (result is not none) == layers_in(picture.layers, run)[0].is_visible
    :move(id, into, above) => (result is none)
      == ((arrange.move(picture.layers, id, into, above) else picture.layers) == picture.layers)
    :set(run, setting) =>
      (result is none) == (arrange.set(picture.layers, run, setting) == picture.layers)
    :build(run, wanted) => (result is none)
      == (makes_too_many(picture.layers, run, wanted)
        or build(picture.layers, run, wanted) == picture.layers)
    :start_here => result is not none
  }

  // A merge or an ungrouping is refused just when there's a hidden layer to name.
  claim if step is :ungroup(_)
      or (step is :merge(run) and row_count(layers_in(picture.layers, run)) > 1) {
    (result is none) == (step.obstacle(picture.layers) is not none)
  }

  (after, rounds) = try outcome(picture, step)
  if after.layers == picture.layers and step != :start_here { return none }
  comparison = Comparison(copy picture, after)
  (second_look, last_look) = looks_at(step, comparison)
  Change { step, comparison, second_look, last_look, rounds }
}

pub fn Change.verdict(self) -> Verdict {
  spec is_exposed = differs(@second_look) or differs(@last_look)
  claim (result == :safe)
    == (look_alike(@comparison.before.layers, @comparison.after.layers) and not is_exposed)
  claim result == if is_exposed { :only_while_hidden } else { @comparison.verdict() }

  // Showing the layers that lie beneath a Safe step brings the artist no surprise. Merge all
  // answers for each of its merges, and the other steps aren't tidying.
  claim if result == :safe and @step is :merge(_) | :group(_, _) | :ungroup(_) | :move(_, _, _) {
    passes_last_look_at(@step, @comparison)
  }

  if @failed_look() is none { @comparison.verdict() } else { :only_while_hidden }
}

// The comparison that the verdict rests on.
pub fn Change.evidence(self) -> read Comparison {
  claim result
    == if @verdict() == :only_while_hidden { @last_look else @second_look } else { @comparison }

  @failed_look() else @comparison
}

// A look is only taken if all has matched so far, so only the latest can have failed.
fn Change.failed_look(self) -> read Comparison? {
  latest = @last_look else try @second_look
  if latest.verdict() == :safe { none } else { latest }
}

// The layers that are switched on in the evidence, but not really.
pub fn Change.switched_on(self) -> List<Text> {
  switched_names(@comparison.before.layers, @evidence().before.layers)
}

// Trying a suggestion gives the very layers that were checked, and the verdict Safe.
pub proof fn suggested_step_is_safe(suggestion: Suggestion) {
  require suggestion.edition == :current
  claim if try_step(suggestion.before, :merge(suggestion.run)) returns tried {
    tried is some(change)
      and change.comparison.after.layers == suggestion.after.layers
      and change.verdict() == :safe
  }
}

// The id of the layer that the step made or moved, which is the one to select next.
pub fn Change.made_id(self) -> Int? {
  match @step {
    :merge(run) | :group(run, _) | :ungroup(run) | :build(run, :add(_)) =>
      level_at(@comparison.after.layers, run.path).get(run.from)?.id
    :build(run, :duplicate) => level_at(@comparison.after.layers, run.path)[run.to].id
    :move(id, _, _) => id
    :merge_all(_) | :set(_, _) | :build(_, :rename(_) | :delete) | :start_here => none
  }
}

// How many pixels a safe merge would change, if the layers above it weren't there.
pub fn Change.covered_count(self) -> Int {
  claim (result > 0)
    == (@step is :merge(merged)
      and @verdict() == :safe
      and not passes_cover_check(@comparison.before.layers, @comparison.after.layers, merged))

  :merge(run) = @step else return 0
  if @verdict() != :safe { return 0 }
  cover_check(@comparison.before.layers, @comparison.after.layers, run).changed.size
}

// Only tidying is called safe or unsafe, since a setting or an edit is meant to change the picture.
pub fn Change.is_tidying(self) -> Bool { @step is not :set(_, _) | :build(_, _) | :start_here }

pub fn Change.title(self) -> Text { @step.title(@comparison.before.layers) }
