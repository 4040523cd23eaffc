import ./samples { gray, hidden, nested, run_of, wash }

fn titles(id: Int, reach: Size) -> List<Text> {
  steps_for(nested(), run_of(nested(), id), reach).map(step => step.title(nested()))
}

test "a layer merges down only into a visible neighbor in its own group" {
  merges = merges_down(Picture(nested() + [hidden(wash(8, gray)), wash(9, gray)]))
  expect merges.map((id, change) => "{id}: {change.title()}") == [
    "6: Merge Group 6 into Layer 1",
    "5: Merge Group 5 into Layer 2",
    "4: Merge Layer 4 into Layer 3",
    "7: Merge Layer 7 into Group 6",
  ]
}

test "the lowest layer of a group can only be grouped by itself, however far it reaches" {
  expect titles(2, 5) == ["Group Layer 2 privately", "Group Layer 2 as pass-through"]
}

test "a group can also be flattened or ungrouped" {
  expect titles(5, 1) == [
    "Merge Group 5 into Layer 2",
    "Group Group 5 and Layer 2 privately",
    "Group Group 5 and Layer 2 as pass-through",
    "Flatten Group 5",
    "Ungroup Group 5",
  ]
}
