import ./merge { can_merge, merge }
import ./samples { gray, group, nested, orange, run_of, shape, slate, wash }

fn without_covers(id: Int) -> Text {
  run = run_of(nested(), id)
  shape(uncovered(nested(), run.path, run.to))
}

test "what's above a layer goes, in its own group and above each group round it" {
  expect [1, 2, 3, 5, 7].map(id => without_covers(id))
    == ["1", "1 6[2]", "1 6[2 5[3]]", "1 6[2 5[3 4]]", "1 6[2 5[3 4]] 7"]
}

test "a difference shows without the covers that are inside and outside its group" {
  // The shadow overhangs from 10 to 15, and each lid covers a part of that.
  inside = [wash(2, slate, to: 10), wash(3, gray, to: 15, blend: :multiply), wash(4, slate, to: 12)]
  layers = [wash(1, orange), group(5, :pass_through, inside), wash(6, slate, from: 12)]
  run = Run { path: [1], from: 0, to: 2 }
  if not can_merge(layers, run) { panic("nothing is hidden") }
  merged = merge(layers, run)
  expect Picture(layers).colors == Picture(merged).colors
  expect cover_check(layers, merged, run).changed == [10, 11, 12, 13, 14]
}
