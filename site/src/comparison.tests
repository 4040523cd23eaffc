import ./color { rgb }
import ./samples { orange, slate, wash }

fn against_orange(patches: [Layer]) -> Comparison {
  Comparison(Picture([wash(1, orange)]), Picture([wash(1, orange)] + patches))
}

test "different layers that look the same are safe" {
  same = against_orange([wash(2, orange, to: 50)])
  expect same.verdict() == :safe and same.largest_shift() == 0
  expect same.most_changed() is none and same.next_changed(0) is none
}

test "one level in the last pixel isn't safe" {
  nudged = against_orange([wash(2, rgb(0xc86401), from: pixel_count - 1)])
  expect nudged.verdict() == :faint and nudged.changed == [6143]
}

test "a shift of two levels is faint, and one of three isn't" {
  expect against_orange([wash(2, rgb(0xc66400))]).verdict() == :faint
  expect against_orange([wash(2, rgb(0xc86700))]).verdict() == :changed
}

test "the changed pixels can be visited in turn, or the worst one found" {
  patched =
    against_orange([wash(2, rgb(0xc86410), from: 3, to: 5), wash(3, slate, from: 9, to: 10)])
  expect patched.changed == [3, 4, 9]
  expect patched.most_changed() == 9 and patched.largest_shift() == 200
  expect [0, 3, 4, 9].map(pixel => patched.next_changed(pixel)) == [3, 4, 9, 3]
}
