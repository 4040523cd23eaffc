// Everything that a person can do to the layers, as a value. The same value is tried out for a
// badge, shown as a preview and then applied, so those three can't disagree.
import ./arrange { Setting, free_name, is_grouping, is_move, is_ungrouping }
import ./build { Edit, build, is_edit, makes_too_many }
import ./comparison { Comparison, Picture, Verdict }
import ./cover_check { cover_check, passes_cover_check }
import ./layer { Grouping, Layer, emptied, has_distinct_ids, inventory, row_count }
import ./looks {
  is_last_look, is_second_look, last_look, passes_last_look, second_look, switched_names,
}
import ./merge { can_merge, hidden_at, hidden_work, is_merge, is_on_show, merge }
import ./merge_all { Edition, is_merge_all, merge_all }
import ./render { look_alike }
import ./run { Run, find, has_place, is_place_of, layer_with_id, layers_in, level, level_at }
import ./suggest { Suggestion, suggest }

pub type Step =
  | merge(Run)
  | merge_all(Edition)
  | group(Run, Grouping)
  | ungroup(Run)
  | move(id: Int, into: Int?, above: Int?)
  | set(Run, Setting)
  | build(Run, Edit)
  | start_here

// A step, what it does to today's picture, and what it does in each look that it gets.
pub type Change {
  pub readonly step: Step,
  pub readonly comparison: Comparison,
  pub readonly second_look: Comparison?,
  pub readonly last_look: Comparison?,
  pub readonly rounds: Int,
}
  // A merge that a person chooses keeps to neighbors and spares hidden paint, as a suggested one
  // does.
  claim if @step is :merge(run) {
    is_merge(@comparison.before.layers, @comparison.after.layers, run)
      and is_on_show(@comparison.before.layers, run.path, run.from, run.to)
  }
  // The verdict is about this step, and no other.
  claim is_outcome(@comparison.before, @step, @comparison.after)
  claim loses_no_work(@comparison.before.layers, @step, @comparison.after.layers)
  claim if has_distinct_ids(@comparison.before.layers) {
    has_distinct_ids(@comparison.after.layers)
  }
  // Merge all took as many rounds as it says, and no other step has any.
  claim match @step {
    :merge_all(edition) => is_merge_all(@comparison.before, @comparison.after, edition, @rounds)
    else => @rounds == 0
  }
  // Every grouping, ungrouping or move that leaves today's picture alone gets a second look.
  claim (@second_look is not none)
    == (@step is :group(_, _) | :ungroup(_) | :move(_, _, _)
      and look_alike(@comparison.before.layers, @comparison.after.layers))
  claim if @second_look is some(second) { is_second_look_at(@step, @comparison, second) }
  // Every merge, grouping, ungrouping or move that would otherwise be Safe gets a last look.
  claim (@last_look is not none)
    == (@step is :merge(_) | :group(_, _) | :ungroup(_) | :move(_, _, _)
      and look_alike(@comparison.before.layers, @comparison.after.layers)
      and not differs(@second_look))
  claim if @last_look is some(last) { is_last_look_at(@step, @comparison, last) }

spec fn differs(look: Comparison?) -> Bool {
  look is some(taken) and not look_alike(taken.before.layers, taken.after.layers)
}

// A grouping or an ungrouping leaves its layers in the groups that were round them already.
spec fn is_second_look_at(step: Step, today: Comparison, second: Comparison) -> Bool {
  match step {
    :group(run, _) | :ungroup(run) => is_second_look(today, run, run, second)
    :move(id, _, _) => any taken: Run {
      any put: Run {
        is_place_of(id, today.before.layers, taken)
          and is_place_of(id, today.after.layers, put)
          and is_second_look(today, taken, put, second)
      }
    }
    :merge(_) | :merge_all(_) | :set(_, _) | :build(_, _) | :start_here => false
  }
}

spec fn is_last_look_at(step: Step, today: Comparison, last: Comparison) -> Bool {
  (before, after) = (today.before.layers, today.after.layers)
  (was, now) = (last.before.layers, last.after.layers)
  match step {
    :merge(run) | :group(run, _) | :ungroup(run) => is_last_look(before, after, run, run, was, now)
    :move(id, _, _) => any taken: Run {
      any put: Run {
        is_place_of(id, before, taken)
          and is_place_of(id, after, put)
          and is_last_look(before, after, taken, put, was, now)
      }
    }
    :merge_all(_) | :set(_, _) | :build(_, _) | :start_here => false
  }
}

// Whether showing the layers that lie beneath a step would bring the artist no surprise.
spec fn spoils_nothing_beneath(before: [Layer], step: Step, after: [Layer]) -> Bool {
  match step {
    :merge(run) | :group(run, _) | :ungroup(run) => passes_last_look(before, after, run, run)
    :move(id, _, _) => any taken: Run {
      any put: Run {
        is_place_of(id, before, taken)
          and is_place_of(id, after, put)
          and passes_last_look(before, after, taken, put)
      }
    }
    // Merge all answers for each of its merges, and the rest aren't tidying.
    :merge_all(_) | :set(_, _) | :build(_, _) | :start_here => true
  }
}

// What each step has to do.
pub spec fn is_outcome(picture: Picture, step: Step, made: Picture) -> Bool {
  (before, after) = (picture.layers, made.layers)
  match step {
    :merge(run) => can_merge(before, run) and after == merge(before, run)
    :merge_all(edition) => any rounds: Int { is_merge_all(picture, made, edition, rounds) }
    :group(run, grouping) => is_grouping(before, after, run, grouping)
    :ungroup(run) => is_ungrouping(before, after, run)
    :move(id, into, above) => is_move(before, after, id, into, above)
    :set(run, setting) => run.size() == 1 and after == arrange.set(before, run, setting)
    :build(run, wanted) => is_edit(before, after, run, wanted)
    :start_here => after == before
  }
}

// What tidying must never cost the artist, however the step is defined.
pub spec fn loses_no_work(before: [Layer], step: Step, after: [Layer]) -> Bool {
  match step {
    :merge(_) => hidden_work(after) == hidden_work(before)
    :merge_all(_) => hidden_work(after) == hidden_work(before) and look_alike(before, after)
    :group(run, grouping) => level(after, run.path).get(run.from) is some(folder)
      and is_permutation(inventory(after), inventory(before) + [emptied(folder)])
      and (grouping == :private or look_alike(before, after))
    // Ungrouping a group that's switched off would make its layers appear.
    :ungroup(run) => layers_in(before, run) is [folder]
      and folder.is_visible
      and is_permutation(inventory(after) + [emptied(folder)], inventory(before))
    :move(_, _, _) => is_permutation(inventory(after), inventory(before))
    // These aren't tidying. `with_setting` and `is_edit` say what they leave alone.
    :set(_, _) | :build(_, _) => true
    :start_here => after == before
  }
}

// Whether the page has a way to ask for this step, on these layers. One from a link may name layers
// that aren't there, or are of the wrong kind.
pub fn Step.fits(self, layers: [Layer]) -> Bool {
  // It turns away nothing that the page offers for layers that are there.
  claim match self {
    :merge(place) => result or row_count(layers_in(layers, place)) <= 1
    :group(place, _) => result == (layers_in(layers, place).size > 0)
    :ungroup(place) => result == (layers_in(layers, place) is [folder] and folder.is_group())
    :set(place, :blend(_)) =>
      result == (layers_in(layers, place) is [layer] and not layer.passes_through())
    :build(place, :add(_)) =>
      result == (place.size() == 0 and has_place(layers, place.path, place.to))
    :set(place, _) | :build(place, _) => result == (layers_in(layers, place).size == 1)
    :move(_, _, _) | :merge_all(_) | :start_here => result
  }

  run = match self {
    :merge(it) | :group(it, _) | :ungroup(it) | :set(it, _) | :build(it, _) => it
    // A move looks up its own layers, and is refused if one is missing.
    :move(_, _, _) | :merge_all(_) | :start_here => return true
  }

  if not has_place(layers, run.path, run.to) { return false }
  named = run.members(layers)
  match self {
    :merge(_) => named.size > 1 or (named is [only] and only.is_group())
    :group(_, _) => not named.is_empty()
    :ungroup(_) => named is [only] and only.is_group()
    :set(_, :blend(_)) => named is [only] and not only.passes_through()
    :build(_, :add(_)) => named.is_empty()
    else => named.size == 1
  }
}

// This is none if the step isn't allowed, or is meant to change the layers and wouldn't.
pub fn try_step(picture: Picture, take step: Step) -> Change? {
  claim if result is some(change) { change.step == step and change.comparison.before == picture }

  // No edit takes the layers past the limit, or further past it.
  claim if step is :build(_, _) and result is some(change) {
    row_count(change.comparison.after.layers) <= max(row_count(picture.layers), 100)
  }

  // A step that's offered isn't refused without cause.
  claim match step {
    :merge(run) => if row_count(layers_in(picture.layers, run)) > 1 {
      (result is not none) == can_merge(picture.layers, run)
    }
    :merge_all(edition) => suggest(picture, edition).is_empty() or result is not none
    :group(_, _) => result is not none
    :ungroup(run) => (result is not none) == layers_in(picture.layers, run)[0].is_visible
    :move(id, into, above) => (result is none)
      == ((arrange.move(picture.layers, id, into, above) else picture.layers) == picture.layers)
    :set(run, setting) =>
      (result is none) == (arrange.set(picture.layers, run, setting) == picture.layers)
    :build(run, wanted) => (result is none)
      == (makes_too_many(picture.layers, run, wanted)
        or build(picture.layers, run, wanted) == picture.layers)
    :start_here => result is not none
  }

  // A merge or an ungrouping is refused just when there's a hidden layer to name.
  claim if step is :ungroup(_)
      or (step is :merge(run) and row_count(layers_in(picture.layers, run)) > 1) {
    (result is none) == (step.obstacle(picture.layers) is not none)
  }

  (after, rounds) = try outcome(picture, step)
  if after.layers == picture.layers and step != :start_here { return none }
  comparison = Comparison(copy picture, after)
  (second, last) = further_looks(step, comparison)
  Change { step, comparison, second_look: second, last_look: last, rounds }
}

// The second look and the last. Each is only taken if all has matched so far.
fn further_looks(step: Step, today: Comparison) -> (Comparison?, Comparison?) {
  if today.verdict() != :safe { return (none, none) }

  match step {
    // A merge takes in nothing that's switched off, so a second look would show nothing new.
    :merge(run) => (none, last_look(today, run, run))
    :group(run, _) | :ungroup(run) => both_looks(today, run, run)
    :move(id, _, _) => {
      taken = find(today.before.layers, id) else panic("it was there to be moved")
      put = find(today.after.layers, id) else panic("a move loses no layer")
      both_looks(today, taken, put)
    }
    :merge_all(_) | :set(_, _) | :build(_, _) | :start_here => (none, none)
  }
}

fn both_looks(today: Comparison, taken: Run, put: Run) -> (Comparison?, Comparison?) {
  second = second_look(today, taken, put)
  if second.verdict() != :safe { return (second, none) }
  (second, last_look(today, taken, put))
}

pub fn Change.verdict(self) -> Verdict {
  spec is_exposed = differs(@second_look) or differs(@last_look)
  claim (result == :safe)
    == (look_alike(@comparison.before.layers, @comparison.after.layers) and not is_exposed)
  claim result == if is_exposed { :only_while_hidden } else { @comparison.verdict() }
  claim if result == :safe {
    spoils_nothing_beneath(@comparison.before.layers, @step, @comparison.after.layers)
  }

  if @second_look is some(second) and second.verdict() != :safe { return :only_while_hidden }
  if @last_look is some(last) and last.verdict() != :safe { return :only_while_hidden }
  @comparison.verdict()
}

// The comparison that the verdict rests on.
pub fn Change.evidence(self) -> read Comparison {
  claim result
    == if @verdict() == :only_while_hidden { @last_look else @second_look } else { @comparison }

  if @second_look is some(second) and second.verdict() != :safe { return second }
  if @last_look is some(last) and last.verdict() != :safe { last } else { @comparison }
}

// The layers that are switched on in the evidence, but not really.
pub fn Change.switched_on(self) -> List<Text> {
  switched_names(@comparison.before.layers, @evidence().before.layers)
}

// Trying a suggestion gives the very layers that were checked, and the verdict Safe.
pub proof fn suggested_step_is_safe(suggestion: Suggestion) {
  require suggestion.edition == :current
  claim if try_step(suggestion.before, :merge(suggestion.run)) returns tried {
    tried is some(change)
      and change.comparison.after.layers == suggestion.after.layers
      and change.verdict() == :safe
  }
}

// The picture after a step, and how many rounds of suggested merges that took.
fn outcome(picture: Picture, step: Step) -> (Picture, Int)? {
  layers = picture.layers
  after: Picture? = match step {
    :merge(run) => if can_merge(layers, run) { Picture(merge(layers, run)) } else { none }
    :merge_all(edition) => return merge_all(picture, edition)
    :group(run, grouping) => Picture(arrange.group(layers, run, grouping))
    :ungroup(run) => if step.obstacle(layers) is none {
      Picture(arrange.ungroup(layers, run))
    } else {
      none
    }
    :move(id, into, above) => Picture(try arrange.move(layers, id, into, above))
    :set(run, setting) => Picture(arrange.set(layers, run, setting))
    :build(run, wanted) if makes_too_many(layers, run, wanted) => none
    :build(run, wanted) => Picture(build(layers, run, wanted))
    :start_here => copy picture
  }

  (try after, 0)
}

// The hidden layer that a merge or an ungrouping is refused for.
pub fn Step.obstacle(self, layers: [Layer]) -> Layer? {
  claim if result is some(layer) { not layer.is_visible or layer.opacity == 0 }

  match self {
    :merge(run) => hidden_at(layers, run.path, run.from, run.to)
    :ungroup(run) if not run.members(layers)[0].is_visible => run.members(layers)[0]
    else => none
  }
}

// The id of the layer that the step made or moved, which is the one to select next.
pub fn Change.made_id(self) -> Int? {
  match @step {
    :merge(run) | :group(run, _) | :ungroup(run) | :build(run, :add(_)) =>
      level_at(@comparison.after.layers, run.path).get(run.from)?.id
    :build(run, :duplicate) => level_at(@comparison.after.layers, run.path)[run.to].id
    :move(id, _, _) => id
    :merge_all(_) | :set(_, _) | :build(_, :rename(_) | :delete) | :start_here => none
  }
}

// How many pixels a safe merge would change, if the layers above it weren't there.
pub fn Change.covered_count(self) -> Int {
  claim (result > 0)
    == (@step is :merge(merged)
      and @verdict() == :safe
      and not passes_cover_check(@comparison.before.layers, @comparison.after.layers, merged))

  :merge(run) = @step else return 0
  if @verdict() != :safe { return 0 }
  cover_check(@comparison.before.layers, @comparison.after.layers, run).changed.size
}

// Only tidying is called safe or unsafe, since a setting or an edit is meant to change the picture.
pub fn Change.is_tidying(self) -> Bool { @step is not :set(_, _) | :build(_, _) | :start_here }

pub fn Change.title(self) -> Text { @step.title(@comparison.before.layers) }

// Says what the step does to these layers, as in "Merge Boat into Rocks".
pub fn Step.title(self, layers: [Layer]) -> Text {
  match self {
    :merge(run) => merge_title(run.members(layers))
    :merge_all(_) => "Make all the suggested merges"
    :group(run, :private) => "Group {names(run.members(layers))} privately"
    :group(run, :pass_through) => "Group {names(run.members(layers))} as pass-through"
    :ungroup(run) => "Ungroup {names(run.members(layers))}"
    :move(id, into, above) => move_title(layers, id, into, above)
    :set(run, setting) => setting_title(names(run.members(layers)), setting)
    :build(_, :add(_)) => "Add {free_name(layers, "Layer")}"
    :build(run, :duplicate) => "Duplicate {names(run.members(layers))}"
    :build(run, :rename(name)) => "Rename {names(run.members(layers))} to {name}"
    :build(run, :delete) => "Delete {names(run.members(layers))}"
    :start_here => "Start from here"
  }
}

fn merge_title(members: [Layer]) -> Text {
  if members.size == 1 { return "Flatten {members[0].name}" }
  "Merge {names(members[1..])} into {members[0].name}"
}

fn move_title(layers: [Layer], id: Int, into: Int?, above: Int?) -> Text {
  name = layer_with_id(layers, id).name
  if above is some(lower) {
    return "Move {name} above {layer_with_id(layers, lower).name}"
  }

  folder = into else return "Move {name} to the bottom"
  "Move {name} to the bottom of {layer_with_id(layers, folder).name}"
}

fn setting_title(name: Str, setting: Setting) -> Text {
  match setting {
    :visible(true) => "Show {name}"
    :visible(false) => "Hide {name}"
    :opacity(percent) => "Set {name} to {percent}% opacity"
    :blend(blend) => "Set {name} to {blend.label}"
    :mask(:unmasked) => "Take the mask off {name}"
    :mask(mask) => "Give {name} the {mask.label} mask"
    :grouping(:private) => "Make {name} private"
    :grouping(:pass_through) => "Let {name} pass through"
  }
}

// Names some layers from the top down, as the outline lists them.
fn names(layers: [Layer]) -> Text {
  match layers {
    [only] => only.name
    [lower, upper] => "{upper.name} and {lower.name}"
    [lower, middle, upper] => "{upper.name}, {middle.name} and {lower.name}"
    else => "{layers[layers.size - 1].name} and {layers.size - 1} more"
  }
}
