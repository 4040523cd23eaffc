import ./change { try_step }
import ./comparison { Picture }
import ./samples { gray, group, hidden, run_of, wash }

test "a long run is named by its top layer" {
  expect names([1, 2, 3, 4].map(id => wash(id, gray))) == "Layer 4 and 3 more"
}

test "a refusal names the first hidden layer that's round the step or in it, and no other" {
  faded = Layer { ..wash(3, gray), opacity: 0 }
  inner = group(5, :private, [wash(2, gray), faded, hidden(wash(4, gray))])
  layers = [
    hidden(wash(1, gray)),
    inner,
    hidden(group(8, :private, [group(7, :private, [hidden(wash(6, gray))])])),
  ]
  expect [5, 7, 2].map(id => Step.merge(run_of(layers, id)).obstacle(layers)?.id)
    == [some(4), some(8), none]
  expect Step.merge(Run { path: [1], from: 0, to: 2 }).obstacle(layers) == faded

  // Only its own switch stops a group from being ungrouped.
  expect [5, 7, 8].map(id => Step.ungroup(run_of(layers, id)).obstacle(layers)?.id)
    == [none, none, some(8)]
  expect try_step(Picture(layers), :ungroup(run_of(layers, 8))) is none
}
