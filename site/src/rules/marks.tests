import ../tests/helpers/samples { mark }

test "a split, a merger and a moved boundary are consistent" {
  expect not contradict(mark("a", :broader, "a"), mark("a", :broader, "b"))
  expect not contradict(mark("a", :narrower, "a"), mark("b", :narrower, "a"))
  expect not contradict(mark("a", :overlapping, "b"), mark("b", :narrower, "b"))
}

test "a name can't be equal to itself once a part has been split off" {
  expect contradict(mark("a", :equal, "a"), mark("a", :broader, "b"))
  expect not contradict(mark("a", :equal, "a"), mark("a", :unrelated, "b"))
}

test "a name can't be equal to itself once another has been merged into it" {
  expect contradict(mark("a", :equal, "a"), mark("b", :narrower, "a"))
}
