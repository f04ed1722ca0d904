import ../tests/helpers/samples { mark, synonym, with_plain_major }

test "only the plain pairs that were agreed to are marked" {
  var lists = with_plain_major()
  mark_plain_pairs(edit lists, [Pair { from: "A minor", to: "A novus" }])
  expect lists.marks.is_empty()
  mark_plain_pairs(edit lists, [Pair { from: "A major", to: "A major" }])
  expect lists.marks == [mark("A major", :equal, "A major")]
}

type Sign =
  | smaller_range
  | stated_in_part
  | second_synonym
  | own_link
  | merger
  | marked_merger
  | newcomer

test "a pair isn't plain if there's any sign of a split or a merger" (sign: Sign) {
  var lists = with_plain_major()
  agreed = plain_pairs(lists)
  expect agreed == [Pair { from: "A major", to: "A major" }]

  match sign {
    :smaller_range => lists.revised.species[0].range.truncate(2)
    :stated_in_part => lists.synonyms.push(synonym("A major", "A major", is_in_part: true))
    :second_synonym => lists.synonyms.push(synonym("A major", "A novus"))
    :own_link => lists.own_links.push(Pair { from: "A major", to: "A novus" })
    :merger => lists.synonyms.push(synonym("A minor", "A major"))
    :marked_merger => lists.marks.push(mark("A minor", :narrower, "A major"))
    :newcomer => lists.revised.species[1].range.push("South")
  }

  expect plain_pairs(lists).is_empty()

  before = copy lists
  mark_plain_pairs(edit lists, agreed)
  expect lists == before
}
