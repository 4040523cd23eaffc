// A merge can match only because other layers cover what it spoils. The cover check compares it
// with the layers above it taken away. Unlike a look, it switches nothing on.
import ./comparison { Comparison, Picture }
import ./layer { Layer }
import ./render { look_alike }
import ./run { Run, is_same_group }

// Whether `lower` is `layers` with the group at `path` ending at position `to`, with nothing above
// any group round that, and with nothing else changed.
spec fn is_uncovering(layers: [Layer], lower: [Layer], path: [Size], to: Int) -> Bool {
  decreases path.size

  if path.is_empty() { return 0 <= to <= layers.size and lower == layers[..to] }

  at = path[0]
  at < layers.size
    and lower.size == at + 1
    and every i in 0..at { lower[i] == layers[i] }
    and is_same_group(layers[at], lower[at])
    and is_uncovering(layers[at].children(), lower[at].children(), path[1..], to)
}

fn uncovered(layers: [Layer], path: [Size], to: Int) -> List<Layer> {
  claim is_uncovering(layers, result, path, to)
  claim every other: List<Layer> {
    if is_uncovering(layers, other, path, to) { other == result }
  }

  if path.is_empty() { return layers[..to].list() }

  :group(grouping, inside) = layers[path[0]].content else panic("a path only goes through groups")
  var lower = layers[..=path[0]].list()
  lower[path[0]].content = :group(grouping, uncovered(inside, path[1..], to))
  lower
}

// Whether merging a run leaves the picture alone, with the layers above it taken away.
pub spec fn passes_cover_check(before: [Layer], after: [Layer], run: Run) -> Bool {
  any was: List<Layer> {
    any now: List<Layer> {
      is_uncovering(before, was, run.path, run.to)
        and is_uncovering(after, now, run.path, run.from + 1)
        and look_alike(was, now)
    }
  }
}

// Compares the layers before and after a run is merged, with those above it taken away.
pub fn cover_check(before: [Layer], after: [Layer], run: Run) -> Comparison {
  claim is_uncovering(before, result.before.layers, run.path, run.to)
  claim is_uncovering(after, result.after.layers, run.path, run.from + 1)
  claim result.changed.is_empty() == passes_cover_check(before, after, run)

  Comparison(
    Picture(uncovered(before, run.path, run.to)),
    Picture(uncovered(after, run.path, run.from + 1)),
  )
}
