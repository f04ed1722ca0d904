import ../tests/helpers/samples { major_split, specimen }

test "only named specimens in the wrong drawer move, and only to a drawer that's been chosen" {
  var lists = major_split()
  cases = plan.assess(lists, [
    specimen("1", "A major", ["South"]),
    specimen("2", "A major", ["North"]),
    specimen("3", "A major", ["Middle"]),
    specimen("4", "A major", ["South"]),
  ])
  expect moves_for(lists.revised, cases)
    == [Move { from: "1", to: "2", name: "A novus", numbers: ["1", "4"] }]

  lists.revised.species[1].drawer = ""
  expect moves_for(lists.revised, cases).is_empty()
}
