part of merge

proof fn swap_puts_layer(
  before: [Layer],
  after: [Layer],
  path: [Size],
  from: Size,
  to: Size,
  layer: Layer,
) {
  require is_swap(before, after, path, from, to, [layer])
  claim level(after, path).get(from) == layer

  if not path.is_empty() {
    swap_puts_layer(
      before[path[0]].children(),
      after[path[0]].children(),
      path[1..],
      from,
      to,
      layer,
    )
  }
}
