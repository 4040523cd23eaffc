import ./merge_all { Edition }
import ./samples { gray, hidden, nested, run_of, shape, top_level, wash }

fn told(take step: Step) -> Text {
  change = try_step(Picture(nested()), step) else return "refused"
  "{change.title()}: {shape(change.comparison.after.layers)}"
}

test "each step does what its title says" {
  expect told(:merge(top_level(0, 3))) == "Merge Layer 7 and Group 6 into Layer 1: 1"
  expect told(:merge(run_of(nested(), 5))) == "Flatten Group 5: 1 6[2 5] 7"
  expect told(:merge_all(:current)) == "Make all the suggested merges: 1"
  expect told(:merge_all(:before_last_look)) == "Make all the suggested merges: 1"
  expect told(:merge_all(:before_rounds)) == "Make all the suggested merges: 1 6[2 5] 7"
  expect told(:group(top_level(0, 3), :private))
    == "Group Layer 7, Group 6 and Layer 1 privately: 8[1 6[2 5[3 4]] 7]"
  expect told(:ungroup(top_level(1, 2))) == "Ungroup Group 6: 1 2 5[3 4] 7"
  expect told(:move(7, 6, 2)) == "Move Layer 7 above Layer 2: 1 6[2 7 5[3 4]]"
  expect told(:move(7, 5, none)) == "Move Layer 7 to the bottom of Group 5: 1 6[2 5[7 3 4]]"
  expect told(:move(7, none, none)) == "Move Layer 7 to the bottom: 7 1 6[2 5[3 4]]"
}

test "a step that does nothing, or can't be taken, isn't a change" {
  expect told(:set(top_level(0, 1), :opacity(100))) == "refused"
  expect told(:move(7, none, 6)) == "refused" and told(:move(6, 5, none)) == "refused"
  expect try_step(Picture([wash(1, gray), hidden(wash(2, gray))]), :merge(top_level(0, 2))) is none
  expect try_step(Picture([wash(1, gray)]), Step.merge_all(each(Edition.all))) is none
}
