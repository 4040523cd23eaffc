// Looks for merges that shrink the stack and leave the picture alone. The search only proposes a
// run. It becomes a Suggestion by being merged, rendered and compared: as the layers are, without
// those above it, and with those beneath it switched on.
import ./comparison { Comparison, Picture }
import ./cover { compare_uncovered, matches_uncovered }
import ./layer { Layer, all_layers, has_distinct_ids, row_count }
import ./merge { can_merge, hidden_work, is_merge, is_on_show, merge }
import ./render { look_alike }
import ./run {
  Run, end_at, find, is_beneath, layers_in, level, level_at, start_at, swap_spares_lower,
}
import ./second_look { look_beneath, matches_beneath }

part proofs/suggest

// The page always gives a merge its last look. A link from before there was one has to make the
// merges that it made then.
pub type Checks = with_last_look | without_last_look

pub type Suggestion {
  pub readonly checks: Checks,
  pub readonly run: Run,
  pub readonly before: Picture,
  pub readonly after: Picture,
}
  // It merges neighbors in one group, and touches no other layer.
  claim is_merge(@before.layers, @after.layers, @run)
  claim look_alike(@before.layers, @after.layers)
  claim matches_uncovered(@before.layers, @after.layers, @run)
  claim if @checks == :with_last_look { matches_beneath(@before.layers, @after.layers, @run, @run) }
  // Nothing that's hidden is lost to it.
  claim is_on_show(@before.layers, @run.path, @run.from, @run.to)
  claim hidden_work(@after.layers) == hidden_work(@before.layers)
  // It shrinks the stack.
  claim row_count(@after.layers) < row_count(@before.layers)
  // What was checked is just what merging its run gives, down to the paint.
  claim can_merge(@before.layers, @run) and @after.layers == merge(@before.layers, @run)

// How many fewer rows the outline has afterward.
pub fn Suggestion.saving(self) -> Int {
  claim result == row_count(@before.layers) - row_count(@after.layers)

  all_layers(@run.members(@before.layers)).size - 1
}

fn try_merge(picture: Picture, run: Run, checks: Checks) -> Suggestion? {
  proved require row_count(layers_in(picture.layers, run)) > 1
  claim if result is some(found) {
    found.before == picture and found.run == run and found.checks == checks
  }

  claim (result is not none)
    == (can_merge(picture.layers, run)
      and look_alike(picture.layers, merge(picture.layers, run))
      and matches_uncovered(picture.layers, merge(picture.layers, run), run)
      and (checks == :without_last_look
        or matches_beneath(picture.layers, merge(picture.layers, run), run, run)))

  if not can_merge(picture.layers, run) { return none }
  trial = Comparison(copy picture, Picture(merge(picture.layers, run)))
  if trial.verdict() != :safe { return none }
  if compare_uncovered(picture.layers, trial.after.layers, run).verdict() != :safe { return none }
  if checks == :with_last_look and look_beneath(trial, run, run).verdict() != :safe { return none }
  Suggestion { checks, run, before: trial.before, after: trial.after }
}

// The suggestions are in the outline's order, from the top down, and no two share a layer.
pub fn suggest(picture: Picture, checks: Checks = :with_last_look) -> List<Suggestion> {
  claim every suggestion in result { suggestion.before == picture and suggestion.checks == checks }
  claim every later in 0..result.size {
    every earlier in 0..later { is_beneath(result[later].run, result[earlier].run) }
  }

  suggest_within(picture, [], checks).reversed()
}

spec fn goes_upward(suggestions: [Suggestion]) -> Bool {
  every later in 0..suggestions.size {
    every earlier in 0..later { is_beneath(suggestions[earlier].run, suggestions[later].run) }
  }
}

fn suggest_within(picture: Picture, path: [Size], checks: Checks) -> List<Suggestion> {
  claim every suggestion in result { suggestion.before == picture and suggestion.checks == checks }
  claim every suggestion in result { path.is_prefix_of(suggestion.run.path) }
  claim goes_upward(result)

  layers = level_at(picture.layers, path)
  var found = List<Suggestion>(), position: Size = 0
  while position < layers.size {
    invariant every done in found {
      path.is_prefix_of(done.run.path) and end_at(done.run, path.size) <= position
    }

    invariant goes_upward(found)

    if layers[position].is_group() {
      found.append(suggest_for_group(picture, path, position, checks))
      position += 1
    } else if longest_run(picture, path, position, checks) is some(suggestion) {
      position = suggestion.run.to
      found.push(suggestion)
    } else {
      position += 1
    }
  }

  found
}

// Only an innermost group is offered whole. Flattening everything is nearly always safe, but it's
// no help to someone who wants to keep working.
fn suggest_for_group(
  picture: Picture,
  path: [Size],
  position: Size,
  checks: Checks,
) -> List<Suggestion> {
  claim every suggestion in result { suggestion.before == picture and suggestion.checks == checks }
  claim every suggestion in result {
    path.is_prefix_of(suggestion.run.path)
      and start_at(suggestion.run, path.size) == position
      and end_at(suggestion.run, path.size) == position + 1
  }

  claim goes_upward(result)

  inside = level_at(picture.layers, path)[position].children()
  if not inside.is_empty() and not inside.any(layer => layer.is_group()) {
    whole = Run { path: path.list(), from: position, to: position + 1 }
    if try_merge(picture, whole, checks) is some(suggestion) { return [suggestion] }
  }

  suggest_within(picture, path + [position], checks)
}

// Takes in layers of paint from `from` upward, for as long as the merge stays safe.
fn longest_run(picture: Picture, path: [Size], from: Size, checks: Checks) -> Suggestion? {
  claim if result is some(found) {
    found.before == picture
      and found.checks == checks
      and found.run.path == path
      and found.run.from == from
  }

  layers = level_at(picture.layers, path)
  var longest: Suggestion? = none
  for last in from + 1..layers.size {
    if layers[last].is_group() { break }
    longest = try_merge(picture, Run { path: path.list(), from, to: last + 1 }, checks) else break
  }

  longest
}

// Whether `after` comes from `before` by making some of these suggestions in turn, and by nothing
// else.
pub spec fn follows_suggestions(before: [Layer], after: [Layer], listed: [Suggestion]) -> Bool {
  any trail: Trail { leads_to(before, after, listed, trail) }
}

// The layers at the start, and then after each suggestion has been made or left out.
spec data Trail { stages: List<List<Layer>> }

spec fn leads_to(before: [Layer], after: [Layer], listed: [Suggestion], trail: Trail) -> Bool {
  stages = trail.stages
  stages.size == listed.size + 1
    and stages[0] == before
    and stages[listed.size] == after
    and every i in 0..listed.size {
      stages[i + 1] == stages[i] or makes(listed[i], stages[i], stages[i + 1])
    }
}

// The merge has to take in the very layers that were suggested, whatever has been merged since.
spec fn makes(suggestion: Suggestion, before: [Layer], after: [Layer]) -> Bool {
  run = suggestion.run
  is_merge(before, after, run)
    and is_on_show(before, run.path, run.from, run.to)
    and matches_uncovered(before, after, run)
    and (suggestion.checks == :without_last_look or matches_beneath(before, after, run, run))
    and layers_in(before, run) == layers_in(suggestion.before.layers, run)
}

// Makes one round of suggested merges. Two merges that are each safe might not be safe together, so
// each is checked again after those before it, and left out if it has stopped being safe.
pub fn merge_suggested(picture: Picture, checks: Checks) -> Picture {
  claim follows_suggestions(picture.layers, result.layers, suggest(picture, checks))
  claim look_alike(picture.layers, result.layers)
  claim hidden_work(result.layers) == hidden_work(picture.layers)
  claim if has_distinct_ids(picture.layers) { has_distinct_ids(result.layers) }

  // The first suggestion is always made, so there's something to show for it.
  claim suggest(picture, checks).is_empty() or row_count(result.layers) < row_count(picture.layers)

  // Going from the top down keeps the positions of the runs that are still to come.
  listed = suggest(picture, checks)
  var tidied = copy picture
  spec var trail = Trail { stages: [picture.layers] }
  for done, suggestion in listed {
    invariant leads_to(picture.layers, tidied.layers, listed[..done], trail)
    invariant if done == 0 {
      tidied == picture
    } else {
      row_count(tidied.layers) < row_count(picture.layers)
    }

    invariant every i in done..listed.size {
      layers_in(tidied.layers, listed[i].run) == layers_in(picture.layers, listed[i].run)
    }

    if try_merge(tidied, suggestion.run, checks) is some(checked) {
      proof merge_spares_lower(checked)
      tidied = checked.after
    }

    spec trail = Trail { stages: trail.stages + [tidied.layers] }
  }

  tidied
}

// A round makes some of the merges that are suggested for the picture, and at least one.
pub spec fn is_round(before: Picture, after: [Layer], checks: Checks) -> Bool {
  follows_suggestions(before.layers, after, suggest(before, checks))
    and row_count(after) < row_count(before.layers)
}

// Whether `after` comes from `before` by just this many rounds, each on what the one before left.
pub spec fn follows_rounds(before: Picture, after: [Layer], checks: Checks, rounds: Int) -> Bool {
  any history: History { goes_by_rounds(before, after, checks, rounds, history) }
}

// The picture at the start, and then after each round.
spec data History { stages: List<Picture> }

spec fn goes_by_rounds(
  before: Picture,
  after: [Layer],
  checks: Checks,
  rounds: Int,
  history: History,
) -> Bool {
  stages = history.stages
  rounds >= 0
    and stages.size == rounds + 1
    and stages[0] == before
    and stages[rounds].layers == after
    and every i in 0..rounds { is_round(stages[i], stages[i + 1].layers, checks) }
}

// Goes on until there's nothing more to suggest, and returns how many rounds that took.
pub fn merge_all(picture: Picture, checks: Checks) -> (Picture, Int) {
  spec after = result.0
  claim follows_rounds(picture, after.layers, checks, result.1)
  claim suggest(after, checks).is_empty()
  claim look_alike(picture.layers, after.layers)
  claim hidden_work(after.layers) == hidden_work(picture.layers)
  claim if has_distinct_ids(picture.layers) { has_distinct_ids(after.layers) }
  claim suggest(picture, checks).is_empty() or row_count(after.layers) < row_count(picture.layers)

  var tidied = copy picture, rounds = 0
  spec var history = History { stages: [picture] }
  loop {
    invariant goes_by_rounds(picture, tidied.layers, checks, rounds, history)
    invariant tidied == picture or row_count(tidied.layers) < row_count(picture.layers)

    next = merge_suggested(tidied, checks)

    // A round shrinks the stack if anything is suggested, so there can't be more rounds than rows.
    if next.layers == tidied.layers { return (tidied, rounds) }
    tidied = next
    rounds += 1
    spec history = History { stages: history.stages + [tidied] }
  }
}

// The picture's suggestions that had none of their layers merged on the way to `tidied`. A merge
// keeps only its lowest row's id. So if one took in any of a suggestion's rows, then either one of
// those has gone, or the layer just above them has.
pub fn left_out(picture: Picture, tidied: [Layer], checks: Checks) -> List<Suggestion> {
  suggest(picture, checks).filter(suggestion => {
    run = suggestion.run
    var rows = all_layers(run.members(picture.layers))
    if level_at(picture.layers, run.path).get(run.to) is some(above) { rows.push(above) }
    rows.all(row => find(tidied, row.id) is not none)
  })
}
