part of run

import /site/src/color { Color, clear }
import /site/src/raster { Pixel, pixel_count }
import /site/src/render { paper, stacked }

// Whether two lists of layers do the same thing to any backdrop, at every pixel.
pub spec fn act_alike(one: [Layer], other: [Layer]) -> Bool {
  every pixel: Pixel {
    every backdrop: Color {
      stacked(one, pixel, backdrop) == stacked(other, pixel, backdrop)
    }
  }
}

// Swapping a run for layers that act as it does leaves the whole picture alone.
pub proof fn swap_keeps_picture(before: [Layer], after: [Layer], run: Run, replacement: [Layer]) {
  require is_swap(before, after, run.path, run.from, run.to, replacement)
  require run.to <= level(before, run.path).size
  require act_alike(level(before, run.path)[run.from..run.to], replacement)
  claim look_alike(before, after)

  prove every pixel in 0..pixel_count {
    stacked(before, pixel, paper) == stacked(after, pixel, paper)
  } by {
    swap_keeps_pixel(before, after, run.path, run.from, run.to, replacement, pixel, paper)
  }
}

proof fn swap_keeps_pixel(
  before: [Layer],
  after: [Layer],
  path: [Size],
  from: Size,
  to: Size,
  replacement: [Layer],
  pixel: Pixel,
  backdrop: Color,
) {
  require is_swap(before, after, path, from, to, replacement)
  require from <= to <= level(before, path).size
  require act_alike(level(before, path)[from..to], replacement)
  claim stacked(before, pixel, backdrop) == stacked(after, pixel, backdrop)

  if path.is_empty() {
    split_in_three(before, from, to, pixel, backdrop)
    split_in_three(after, from, from + replacement.size, pixel, backdrop)
  } else {
    at = path[0]
    (old_inside, new_inside) = (before[at].children(), after[at].children())
    below = stacked(before[..at], pixel, backdrop)
    base = if before[at].passes_through() { below } else { clear }
    swap_keeps_pixel(old_inside, new_inside, path[1..], from, to, replacement, pixel, base)
    prove stacked(before[..at + 1], pixel, backdrop) == stacked(after[..at + 1], pixel, backdrop)

    // The layers above the group are the same on both sides, and start from the same color.
    split(before, at + 1, pixel, backdrop)
    split(after, at + 1, pixel, backdrop)
  }
}

// The upper layers only see the color that the lower ones leave.
proof fn split(layers: [Layer], at: Int, pixel: Pixel, backdrop: Color) {
  require 0 <= at <= layers.size
  claim stacked(layers, pixel, backdrop)
    == stacked(layers[at..], pixel, stacked(layers[..at], pixel, backdrop))

  if at < layers.size { split(layers[..layers.size - 1], at, pixel, backdrop) }
}

proof fn split_in_three(layers: [Layer], from: Int, to: Int, pixel: Pixel, backdrop: Color) {
  require 0 <= from <= to <= layers.size

  spec lower = stacked(layers[..from], pixel, backdrop)
  claim stacked(layers, pixel, backdrop)
    == stacked(layers[to..], pixel, stacked(layers[from..to], pixel, lower))

  split(layers, to, pixel, backdrop)
}

proof fn hidden_is_empty(layers: [Layer]) {
  require every layer in layers { not layer.is_visible }
  claim act_alike(layers, [])

  if not layers.is_empty() { hidden_is_empty(layers[..layers.size - 1]) }
}

// A swap takes out just the run, and puts in just its replacement.
pub proof fn swap_keeps_the_rest(
  before: [Layer],
  after: [Layer],
  path: [Size],
  from: Size,
  to: Size,
  replacement: [Layer],
) {
  require is_swap(before, after, path, from, to, replacement)
  claim from <= to <= level(before, path).size
  claim is_permutation(
    inventory(after) + inventory(level(before, path)[from..to]),
    inventory(before) + inventory(replacement),
  )

  if path.is_empty() {
    inventory_in_three(before, from, to)
    inventory_in_three(after, from, from + replacement.size)
  } else {
    at = path[0]
    swap_keeps_the_rest(
      before[at].children(),
      after[at].children(),
      path[1..],
      from,
      to,
      replacement,
    )
    inventory_in_three(before, at, at + 1)
    inventory_in_three(after, at, at + 1)
    prove after[..at] == before[..at] and after[at + 1..] == before[at + 1..]
    prove inventory(before[at..at + 1]) == [emptied(before[at])] + inventory(before[at].children())
    prove inventory(after[at..at + 1]) == [emptied(before[at])] + inventory(after[at].children())
  }
}

pub proof fn swap_counts_ids(before: [Layer], after: [Layer], run: Run, replacement: [Layer]) {
  require is_swap(before, after, run.path, run.from, run.to, replacement)
  claim every id: Int {
    rows_with_id(after, id) + rows_with_id(layers_in(before, run), id)
      == rows_with_id(before, id) + rows_with_id(replacement, id)
  }

  swap_keeps_the_rest(before, after, run.path, run.from, run.to, replacement)
}

proof fn inventory_in_three(layers: [Layer], from: Int, to: Int) {
  require 0 <= from <= to <= layers.size
  claim inventory(layers)
    == inventory(layers[..from]) + inventory(layers[from..to]) + inventory(layers[to..])
}

pub proof fn swap_puts_layer(
  before: [Layer],
  after: [Layer],
  path: [Size],
  from: Size,
  to: Size,
  layer: Layer,
) {
  require is_swap(before, after, path, from, to, [layer])
  claim level(after, path).get(from) == layer

  if not path.is_empty() {
    swap_puts_layer(
      before[path[0]].children(),
      after[path[0]].children(),
      path[1..],
      from,
      to,
      layer,
    )
  }
}

// An edit doesn't shift or alter a run that's beneath it.
pub proof fn swap_spares_lower(
  before: [Layer],
  after: [Layer],
  upper: Run,
  replacement: [Layer],
  lower: Run,
) {
  require is_swap(before, after, upper.path, upper.from, upper.to, replacement)
  require is_beneath(lower, upper)
  claim layers_in(after, lower) == layers_in(before, lower)
  decreases upper.path.size

  if end_at(lower, 0) > start_at(upper, 0) {
    // The two runs don't part at this level, so one group holds them both.
    prove lower.path.size > 0 and upper.path.size > 0 and lower.path[0] == upper.path[0]
    at = upper.path[0]
    (inner_upper, inner_lower) =
      (Run { ..upper, path: upper.path[1..] }, Run { ..lower, path: lower.path[1..] })

    swap_spares_lower(
      before[at].children(),
      after[at].children(),
      inner_upper,
      replacement,
      inner_lower,
    )
  }
}

// Swapping one layer and then swapping it again is the same as making just the second swap.
pub proof fn swap_again(before: [Layer], run: Run, first: Layer, second: [Layer]) {
  require run.size() == 1
  claim every middle: List<Layer> {
    if is_swap(before, middle, run.path, run.from, run.to, [first]) {
      layers_in(middle, run) == [first]
    }
  } by {
    swap_puts_layer(before, middle, run.path, run.from, run.to, first)
  }

  claim every middle: List<Layer> {
    every after: List<Layer> {
      if is_swap(before, middle, run.path, run.from, run.to, [first]) {
        is_swap(middle, after, run.path, run.from, run.to, second)
          == is_swap(before, after, run.path, run.from, run.to, second)
      }
    }
  } by {
    swaps_add_up(before, middle, after, run.path, run.from, run.to, first, second)
  }
}

proof fn swaps_add_up(
  before: [Layer],
  middle: [Layer],
  after: [Layer],
  path: [Size],
  from: Size,
  to: Size,
  first: Layer,
  second: [Layer],
) {
  require to == from + 1 and is_swap(before, middle, path, from, to, [first])
  claim is_swap(middle, after, path, from, to, second)
    == is_swap(before, after, path, from, to, second)
  decreases path.size

  if path.first() is some(at) and at < after.size {
    swaps_add_up(
      before[at].children(),
      middle[at].children(),
      after[at].children(),
      path[1..],
      from,
      to,
      first,
      second,
    )
  }
}

pub proof fn swap_for_itself(
  before: [Layer],
  after: [Layer],
  path: [Size],
  from: Size,
  to: Size,
  same: [Layer],
) {
  require is_swap(before, after, path, from, to, same)
  require from <= to <= level(before, path).size and level(before, path)[from..to] == same
  claim after == before

  if path.first() is some(at) {
    swap_for_itself(before[at].children(), after[at].children(), path[1..], from, to, same)
  }
}

// The same run, as it's seen from inside the outermost group that holds it.
spec fn inward(run: Run) -> Run { Run { ..run, path: run.path[min(1, run.path.size)..] } }

proof fn ids_round_layer(layers: [Layer], at: Int, id: Int) {
  require 0 <= at < layers.size

  spec own = if layers[at].id == id { 1 } else { 0 }
  claim rows_with_id(layers[..at + 1], id)
    == rows_with_id(layers[..at], id) + own + rows_with_id(layers[at].children(), id)
  claim every end in at + 1..=layers.size {
    rows_with_id(layers[..end], id) >= rows_with_id(layers[..at + 1], id)
  }
}

pub proof fn place_has_a_row(layers: [Layer], id: Int, run: Run) {
  require is_place_of(id, layers, run)
  claim start_at(run, 0) < layers.size and rows_with_id(layers, id) >= 1
  decreases run.path.size

  at = start_at(run, 0)
  ids_round_layer(layers, at, id)
  if not run.path.is_empty() { place_has_a_row(layers[at].children(), id, inward(run)) }
}

proof fn places_are_same(layers: [Layer], id: Int, one: Run, other: Run) {
  require rows_with_id(layers, id) <= 1
  require is_place_of(id, layers, one) and is_place_of(id, layers, other)
  claim one == other
  decreases one.path.size

  (at, other_at) = (start_at(one, 0), start_at(other, 0))
  ids_round_layer(layers, at, id)
  ids_round_layer(layers, other_at, id)
  prove layers[..layers.size] == layers
  if not one.path.is_empty() { place_has_a_row(layers[at].children(), id, inward(one)) }
  if not other.path.is_empty() {
    place_has_a_row(layers[other_at].children(), id, inward(other))
  }

  prove at == other_at
  if not one.path.is_empty() and not other.path.is_empty() {
    places_are_same(layers[at].children(), id, inward(one), inward(other))
  }
}
