// Merge all makes the suggested merges, in rounds, until there's nothing more to suggest.
import ./comparison { Picture }
import ./cover_check { passes_cover_check }
import ./layer { Layer, all_layers, has_distinct_ids, row_count }
import ./looks { passes_last_look }
import ./merge { hidden_work, is_merge, is_on_show }
import ./render { look_alike }
import ./run { Run, find, is_beneath, layers_in, level, level_at, swap_spares_lower }
import ./suggest { Suggestion, suggest, try_merge }

part proofs/merge_all

// The button always makes the current edition. The other two are what it did in earlier versions of
// the page, and come only from old links, whose later steps count on the layers that it left then.
// Neither gives a merge its last look, and the older stops after one round, even if that leaves
// something to suggest.
pub table Edition  | gives_last_look: Bool | goes_on: Bool {
  current          | true                  | true
  before_last_look | false                 | true
  before_rounds    | false                 | false
}

// Whether `after` comes from `before` by making some of these suggestions in turn, and by nothing
// else.
spec fn follows_suggestions(before: [Layer], after: [Layer], listed: [Suggestion]) -> Bool {
  any trail: Trail { leads_to(before, after, listed, trail) }
}

// The layers at the start, and then after each suggestion has been made or left out.
spec data Trail { stages: List<List<Layer>> }

spec fn leads_to(before: [Layer], after: [Layer], listed: [Suggestion], trail: Trail) -> Bool {
  stages = trail.stages
  stages.size == listed.size + 1
    and stages[0] == before
    and stages[listed.size] == after
    and every i in 0..listed.size {
      stages[i + 1] == stages[i] or makes(listed[i], stages[i], stages[i + 1])
    }
}

// The merge has to take in the very layers that were suggested, whatever has been merged since.
spec fn makes(suggestion: Suggestion, before: [Layer], after: [Layer]) -> Bool {
  run = suggestion.run
  is_merge(before, after, run)
    and is_on_show(before, run.path, run.from, run.to)
    and passes_cover_check(before, after, run)
    and (suggestion.edition != :current or passes_last_look(before, after, run, run))
    and layers_in(before, run) == layers_in(suggestion.before.layers, run)
}

// Makes one round of suggested merges. Two merges that are each safe might not be safe together, so
// each is checked again after those before it, and left out if it has stopped being safe.
pub fn merge_round(picture: Picture, edition: Edition) -> Picture {
  claim follows_suggestions(picture.layers, result.layers, suggest(picture, edition))
  claim look_alike(picture.layers, result.layers)
  claim hidden_work(result.layers) == hidden_work(picture.layers)
  claim if has_distinct_ids(picture.layers) { has_distinct_ids(result.layers) }

  // The first suggestion is always made, so there's something to show for it.
  claim suggest(picture, edition).is_empty() or row_count(result.layers) < row_count(picture.layers)

  // Going from the top down keeps the positions of the runs that are still to come.
  listed = suggest(picture, edition)
  var tidied = copy picture
  spec var trail = Trail { stages: [picture.layers] }
  for done, suggestion in listed {
    invariant leads_to(picture.layers, tidied.layers, listed[..done], trail)
    invariant if done == 0 {
      tidied == picture
    } else {
      row_count(tidied.layers) < row_count(picture.layers)
    }

    invariant every i in done..listed.size {
      layers_in(tidied.layers, listed[i].run) == layers_in(picture.layers, listed[i].run)
    }

    if try_merge(tidied, suggestion.run, edition) is some(checked) {
      proof merge_spares_lower(checked)
      tidied = checked.after
    }

    spec trail = Trail { stages: trail.stages + [tidied.layers] }
  }

  tidied
}

// A round makes some of the merges that are suggested for the picture, and at least one.
spec fn is_round(before: Picture, after: [Layer], edition: Edition) -> Bool {
  follows_suggestions(before.layers, after, suggest(before, edition))
    and row_count(after) < row_count(before.layers)
}

// Whether `after` comes from `before` by just this many rounds, each on what the one before left.
spec fn follows_rounds(before: Picture, after: [Layer], edition: Edition, rounds: Int) -> Bool {
  any history: History { goes_by_rounds(before, after, edition, rounds, history) }
}

// The picture at the start, and then after each round.
spec data History { stages: List<Picture> }

spec fn goes_by_rounds(
  before: Picture,
  after: [Layer],
  edition: Edition,
  rounds: Int,
  history: History,
) -> Bool {
  stages = history.stages
  rounds >= 0
    and stages.size == rounds + 1
    and stages[0] == before
    and stages[rounds].layers == after
    and every i in 0..rounds { is_round(stages[i], stages[i + 1].layers, edition) }
}

// Whether Merge all takes `before` to `after` in just this many rounds, and is then done.
pub spec fn is_merge_all(before: Picture, after: Picture, edition: Edition, rounds: Int) -> Bool {
  follows_rounds(before, after.layers, edition, rounds)
    and row_count(after.layers) < row_count(before.layers)
    and if edition == :before_rounds { rounds == 1 } else { suggest(after, edition).is_empty() }
}

// Returns the tidied picture, and how many rounds that took.
pub fn merge_all(picture: Picture, edition: Edition) -> (Picture, Int) {
  spec after = result.0
  claim if suggest(picture, edition).is_empty() {
    after == picture and result.1 == 0
  } else {
    is_merge_all(picture, after, edition, result.1)
  }

  claim look_alike(picture.layers, after.layers)
  claim hidden_work(after.layers) == hidden_work(picture.layers)
  claim if has_distinct_ids(picture.layers) { has_distinct_ids(after.layers) }

  var tidied = copy picture, rounds = 0
  spec var history = History { stages: [picture] }
  loop {
    invariant goes_by_rounds(picture, tidied.layers, edition, rounds, history)
    invariant if rounds == 0 {
      tidied == picture
    } else {
      edition.goes_on
        and not suggest(picture, edition).is_empty()
        and row_count(tidied.layers) < row_count(picture.layers)
    }

    next = merge_round(tidied, edition)

    // A round shrinks the stack if anything is suggested, so there can't be more rounds than rows.
    if next.layers == tidied.layers { return (tidied, rounds) }
    tidied = next
    rounds += 1
    spec history = History { stages: history.stages + [tidied] }
    if not edition.goes_on { return (tidied, rounds) }
  }
}

// The picture's suggestions that had none of their layers merged on the way to `tidied`. A merge
// keeps only its lowest row's id. So if one took in any of a suggestion's rows, then either one of
// those has gone, or the layer just above them has.
pub fn left_out(picture: Picture, tidied: [Layer], edition: Edition) -> List<Suggestion> {
  suggest(picture, edition).filter(suggestion => {
    run = suggestion.run
    var rows = all_layers(run.members(picture.layers))
    if level_at(picture.layers, run.path).get(run.to) is some(above) { rows.push(above) }
    rows.all(row => find(tidied, row.id) is not none)
  })
}
