part of merge

proof fn swap_keeps_hidden_work(
  before: [Layer],
  after: [Layer],
  path: [Size],
  from: Size,
  to: Size,
  merged: Layer,
) {
  require is_swap(before, after, path, from, to, [merged]) and is_on_show(before, path, from, to)
  require shows(merged) and not merged.is_group()
  claim hidden_work(after) == hidden_work(before)

  if path.is_empty() {
    visible_hides_nothing(before[from..to])
    hidden_work_in_three(before, from, to)
  } else {
    at = path[0]
    swap_keeps_hidden_work(before[at].children(), after[at].children(), path[1..], from, to, merged)
    hidden_work_in_three(before, at, at + 1)
    hidden_work_in_three(after, at, at + 1)
  }
}

proof fn hidden_work_in_three(layers: [Layer], from: Int, to: Int) {
  require 0 <= from <= to <= layers.size
  claim hidden_work(layers)
    == hidden_work(layers[..from]) + hidden_work(layers[from..to]) + hidden_work(layers[to..])
}

proof fn visible_hides_nothing(layers: [Layer]) {
  require all_visible(layers)
  claim hidden_work(layers).is_empty()

  if not layers.is_empty() {
    visible_hides_nothing(layers[..layers.size - 1])
    if layers[layers.size - 1].content is :group(_, inside) { visible_hides_nothing(inside) }
  }
}
