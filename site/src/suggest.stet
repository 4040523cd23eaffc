// Finds merges that shrink the stack and leave the picture alone. The search only proposes a run.
// It becomes a Suggestion by being merged, rendered and compared: as the layers are today, in the
// cover check, and in its last look.
import ./comparison { Comparison, Picture }
import ./cover_check { cover_check, passes_cover_check }
import ./layer { all_layers, row_count }
import ./looks { last_look, passes_last_look }
import ./merge { can_merge, hidden_work, is_merge, is_on_show, merge }
import ./merge_all { Edition }
import ./render { look_alike }
import ./run { Run, end_at, is_beneath, layers_in, level_at, start_at }

// Its edition is the current one, unless it was found for Merge all in an old link.
pub type Suggestion {
  pub readonly edition: Edition,
  pub readonly run: Run,
  pub readonly before: Picture,
  pub readonly after: Picture,
}
  // It merges neighbors in one group, and touches no other layer.
  claim is_merge(@before.layers, @after.layers, @run)
  claim look_alike(@before.layers, @after.layers)
  claim passes_cover_check(@before.layers, @after.layers, @run)
  claim if @edition == :current { passes_last_look(@before.layers, @after.layers, @run, @run) }
  // Nothing that's hidden is lost to it.
  claim is_on_show(@before.layers, @run.path, @run.from, @run.to)
  claim hidden_work(@after.layers) == hidden_work(@before.layers)
  // It shrinks the stack.
  claim row_count(@after.layers) < row_count(@before.layers)
  // What was checked is just what merging its run gives, down to the paint.
  claim can_merge(@before.layers, @run) and @after.layers == merge(@before.layers, @run)

// How many fewer rows the outline has afterward.
pub fn Suggestion.saving(self) -> Int {
  claim result == row_count(@before.layers) - row_count(@after.layers)

  all_layers(@run.members(@before.layers)).size - 1
}

pub fn try_merge(picture: Picture, run: Run, edition: Edition) -> Suggestion? {
  proved require row_count(layers_in(picture.layers, run)) > 1
  claim if result is some(found) {
    found.before == picture and found.run == run and found.edition == edition
  }

  claim (result is not none)
    == (can_merge(picture.layers, run)
      and look_alike(picture.layers, merge(picture.layers, run))
      and passes_cover_check(picture.layers, merge(picture.layers, run), run)
      and (edition != :current
        or passes_last_look(picture.layers, merge(picture.layers, run), run, run)))

  if not can_merge(picture.layers, run) { return none }
  trial = Comparison(copy picture, Picture(merge(picture.layers, run)))
  if trial.verdict() != :safe { return none }
  if cover_check(picture.layers, trial.after.layers, run).verdict() != :safe { return none }
  if edition.gives_last_look and last_look(trial, run, run).verdict() != :safe { return none }
  Suggestion { edition, run, before: trial.before, after: trial.after }
}

// The suggestions are in the outline's order, from the top down, and no two share a layer.
pub fn suggest(picture: Picture, edition: Edition = :current) -> List<Suggestion> {
  claim every suggestion in result {
    suggestion.before == picture and suggestion.edition == edition
  }

  claim every later in 0..result.size {
    every earlier in 0..later { is_beneath(result[later].run, result[earlier].run) }
  }

  Search { picture, edition }.within([]).reversed()
}

// What stays the same all through one search.
data Search { picture: read Picture, edition: Edition }

spec fn Search.is_source_of(self, suggestion: Suggestion) -> Bool {
  suggestion.before == @picture and suggestion.edition == @edition
}

spec fn goes_upward(suggestions: [Suggestion]) -> Bool {
  every later in 0..suggestions.size {
    every earlier in 0..later { is_beneath(suggestions[earlier].run, suggestions[later].run) }
  }
}

fn Search.within(self, path: [Size]) -> List<Suggestion> {
  claim every suggestion in result { @is_source_of(suggestion) }
  claim every suggestion in result { path.is_prefix_of(suggestion.run.path) }
  claim goes_upward(result)

  layers = level_at(@picture.layers, path)
  var found = List<Suggestion>(), position: Size = 0
  while position < layers.size {
    invariant every done in found {
      path.is_prefix_of(done.run.path) and end_at(done.run, path.size) <= position
    }

    invariant goes_upward(found)

    if layers[position].is_group() {
      found.append(@for_group(path, position))
      position += 1
    } else if @longest_run(path, position) is some(suggestion) {
      position = suggestion.run.to
      found.push(suggestion)
    } else {
      position += 1
    }
  }

  found
}

// Only an innermost group is offered whole. Flattening everything is nearly always safe, but it's
// no help to someone who wants to keep working.
fn Search.for_group(self, path: [Size], position: Size) -> List<Suggestion> {
  claim every suggestion in result { @is_source_of(suggestion) }
  claim every suggestion in result {
    path.is_prefix_of(suggestion.run.path)
      and start_at(suggestion.run, path.size) == position
      and end_at(suggestion.run, path.size) == position + 1
  }

  claim goes_upward(result)

  inside = level_at(@picture.layers, path)[position].children()
  if not inside.is_empty() and not inside.any(layer => layer.is_group()) {
    whole = Run { path: path.list(), from: position, to: position + 1 }
    if try_merge(@picture, whole, @edition) is some(suggestion) { return [suggestion] }
  }

  @within(path + [position])
}

// Takes in layers of paint from `from` upward, for as long as the merge stays safe.
fn Search.longest_run(self, path: [Size], from: Size) -> Suggestion? {
  claim if result is some(found) {
    @is_source_of(found) and found.run.path == path and found.run.from == from
  }

  layers = level_at(@picture.layers, path)
  var longest: Suggestion? = none
  for last in from + 1..layers.size {
    if layers[last].is_group() { break }
    longest =
      try_merge(@picture, Run { path: path.list(), from, to: last + 1 }, @edition) else break
  }

  longest
}
