import ../tests/helpers/samples { major_split, mark, synonym, two_lists }
import ./fate
import ./marks { Relation }

fn about_major(concordance: Concordance) -> List<Finding> {
  findings_for(concordance, concordance.old_list.species[0], newcomers_in(concordance), [])
}

test "a split that covers the old range has no findings" {
  stated = Concordance { ..major_split(), synonyms: [synonym("A major", "A novus")] }
  expect about_major(stated).is_empty()
}

test "a name marked equal to itself is queried if there are signs of an unstated split" {
  expect about_major(two_lists([mark("A major", :equal, "A major")]))
    == [:range_lost(["South"]), :newcomer("A novus")]
}

test "a part that's recorded beyond the whole is queried" {
  lists = two_lists([mark("A minor", :equal, "A novus")], synonyms: [synonym("A minor", "A novus")])
  expect findings_for(lists, lists.old_list.species[1], newcomers_in(lists), [])
    == [:range_gained("A novus", ["Middle"])]
}

test "a range's entries aren't queried unless the species is split" {
  var lists =
    two_lists([mark("A minor", :narrower, "A novus")], synonyms: [synonym("A minor", "A novus")])
  lists.accepted_areas = Set()
  expect findings_for(lists, lists.old_list.species[1], newcomers_in(lists), []).is_empty()
}

test "a species is held back for a fault exactly when one is shown" (
  choices: [(Bool, Relation, Bool?)],
  is_in_part: Bool,
) {
  var lists = two_lists([], synonyms: [synonym("A major", "A novus", is_in_part: is_in_part)])
  for (is_major, relation, target) in choices {
    to = match target {
      some(true) => "A major"
      some(false) => "A novus"
      none => "A typo"
    }

    lists.set_mark(Pair { from: if is_major { "A major" } else { "A minor" }, to }, relation)
  }

  is_held = fate.fate_of(lists, "A major") is :held(hold) and hold != :unmarked
  expect is_held == about_major(lists).any(finding => finding.is_fault())
}

fn with_plain_major() -> Concordance {
  var lists = two_lists([])
  lists.revised.species[0].range.push("South")
  lists.revised.species[1].range = ["Islet"]
  lists
}

test "only the plain pairs that were agreed to are marked" {
  var lists = with_plain_major()
  mark_plain_pairs(edit lists, [Pair { from: "A minor", to: "A novus" }])
  expect lists.marks.is_empty()
  mark_plain_pairs(edit lists, [Pair { from: "A major", to: "A major" }])
  expect lists.marks == [mark("A major", :equal, "A major")]
}

type Sign =
  | smaller_range
  | stated_in_part
  | second_synonym
  | own_link
  | merger
  | marked_merger
  | newcomer

test "a pair isn't plain if there's any sign of a split or a merger" (sign: Sign) {
  var lists = with_plain_major()
  agreed = plain_pairs(lists)
  expect agreed == [Pair { from: "A major", to: "A major" }]

  match sign {
    :smaller_range => lists.revised.species[0].range.truncate(2)
    :stated_in_part => lists.synonyms.push(synonym("A major", "A major", is_in_part: true))
    :second_synonym => lists.synonyms.push(synonym("A major", "A novus"))
    :own_link => lists.own_links.push(Pair { from: "A major", to: "A novus" })
    :merger => lists.synonyms.push(synonym("A minor", "A major"))
    :marked_merger => lists.marks.push(mark("A minor", :narrower, "A major"))
    :newcomer => lists.revised.species[1].range.push("South")
  }

  expect plain_pairs(lists).is_empty()

  before = copy lists
  mark_plain_pairs(edit lists, agreed)
  expect lists == before
}

test "a new species that's unrelated to one old species may still be a part of another" {
  var lists = with_plain_major()
  lists.revised.species[1].range.push("South")
  lists.synonyms.push(synonym("A minor", "A novus"))
  lists.marks.push(mark("A minor", :unrelated, "A novus"))

  expect about_major(lists) == [:newcomer("A novus")]
  expect plain_pairs(lists).is_empty()
}

// A mark outlasts its synonym if another file of synonyms is loaded.
type Origin = stated | own | only_marked
type Relative = minor | medius | unlisted

test "a species is queried as a newcomer exactly when Names shows nothing leading to it" (
  links: [(Relative, Origin, Relation?)],
) {
  var lists = with_plain_major()
  lists.old_list.species.push(Species { name: "A medius" })
  lists.revised.species[1].range.push("South")
  for (relative, origin, relation) in links {
    pair = Pair { from: "A {relative.name}", to: "A novus" }
    if origin == :stated { lists.synonyms.push(synonym(pair.from, pair.to)) }
    if origin == :own { lists.own_links.push(pair) }
    lists.set_mark(pair, relation)
  }

  is_new = changes.changes_in(lists).any(change => change.kind == :added)
  expect about_major(lists).has(:newcomer("A novus")) == is_new
  expect plain_pairs(lists).has(Pair { from: "A major", to: "A major" }) == not is_new

  dismissed = Pair { from: "A major", to: "A novus" }
  lists.own_links.push(dismissed)
  lists.set_mark(dismissed, :unrelated)
  expect about_major(lists).is_empty()
}
