import ./run { Run }

test "a session remembers its original, and the picture before its last step" {
  start = Session(:lighthouse, 1)
  bottom = Run { path: [], from: 0, to: 1 }
  hidden = start.after(:set(bottom, :visible(false))) else panic("it was visible")
  shown = hidden.after(:set(bottom, :visible(true))) else panic("it was hidden")
  expect hidden.original == start.picture and hidden.picture != start.picture
  expect shown.picture == start.picture
  expect shown.last_change?.comparison.before == hidden.picture
}
