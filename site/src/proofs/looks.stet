part of looks

// A step has only one last look, so whether it matches there can be told from any.
pub proof fn last_look_decides(today: Comparison, taken: Run, put: Run, last: Comparison) {
  spec before = today.before.layers
  spec after = today.after.layers

  require is_last_look(before, after, taken, put, last.before.layers, last.after.layers)

  claim passes_last_look(before, after, taken, put)
    == look_alike(last.before.layers, last.after.layers)

  switching_gives_one_result(before)
  switching_gives_one_result(after)
}

proof fn switching_gives_one_result(layers: [Layer]) {
  claim every one: List<Layer>, other: List<Layer>, ids: List<Int>, same_ids: List<Int> {
    if is_switched_on(layers, one, ids)
        and is_switched_on(layers, other, same_ids)
        and every id: Int { ids.has(id) == same_ids.has(id) } {
      one == other
    }
  } by {
    same_switches(layers, one, other, ids, same_ids)
  }
}

proof fn same_switches(layers: [Layer], one: [Layer], other: [Layer], ids: [Int], same_ids: [Int]) {
  require is_switched_on(layers, one, ids) and is_switched_on(layers, other, same_ids)
  require every id: Int { ids.has(id) == same_ids.has(id) }
  claim one == other

  prove every i in 0..layers.size { one[i] == other[i] } by {
    if layers[i].content is :group(_, inside) {
      same_switches(inside, one[i].children(), other[i].children(), ids, same_ids)
    }
  }
}
