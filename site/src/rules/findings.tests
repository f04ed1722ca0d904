import ../tests/helpers/samples {
  findings_about, major_split, mark, synonym, two_lists, with_plain_major,
}
import ./fate
import ./marks { Pair, Relation }
import ./plain_pairs { plain_pairs }

fn about_major(concordance: Concordance) -> List<Finding> { findings_about(concordance, "A major") }

test "a split that covers the old range has no findings" {
  stated = Concordance { ..major_split(), synonyms: [synonym("A major", "A novus")] }
  expect about_major(stated).is_empty()
}

test "a name marked equal to itself is queried if there are signs of an unstated split" {
  expect about_major(two_lists([mark("A major", :equal, "A major")]))
    == [:range_lost(["South"]), :newcomer("A novus")]
}

test "a part that's recorded beyond the whole is queried" {
  lists = two_lists([mark("A minor", :equal, "A novus")], synonyms: [synonym("A minor", "A novus")])
  expect findings_about(lists, "A minor") == [:range_gained("A novus", ["Middle"])]
}

test "a range's entries aren't queried unless the species is split" {
  var lists =
    two_lists([mark("A minor", :narrower, "A novus")], synonyms: [synonym("A minor", "A novus")])
  lists.accepted_areas = Set()
  expect findings_about(lists, "A minor").is_empty()
}

test "a species is held back for a fault exactly when one is shown" (
  choices: [(Bool, Relation, Bool?)],
  is_in_part: Bool,
) {
  var lists = two_lists([], synonyms: [synonym("A major", "A novus", is_in_part: is_in_part)])
  for (is_major, relation, target) in choices {
    to = match target {
      some(true) => "A major"
      some(false) => "A novus"
      none => "A typo"
    }

    lists.set_mark(Pair { from: if is_major { "A major" } else { "A minor" }, to }, relation)
  }

  is_held = fate.fate_of(lists, "A major") is :held(hold) and hold != :unmarked
  expect is_held == about_major(lists).any(finding => finding.is_fault())
}

test "a new species that's unrelated to one old species may still be a part of another" {
  var lists = with_plain_major()
  lists.revised.species[1].range.push("South")
  lists.synonyms.push(synonym("A minor", "A novus"))
  lists.marks.push(mark("A minor", :unrelated, "A novus"))

  expect about_major(lists) == [:newcomer("A novus")]
  expect plain_pairs(lists).is_empty()
}

// A mark outlasts its synonym if another file of synonyms is loaded.
type Origin = stated | own | only_marked
type Relative = minor | medius | unlisted

test "a species is queried as a newcomer exactly when Names shows nothing leading to it" (
  links: [(Relative, Origin, Relation?)],
) {
  var lists = with_plain_major()
  lists.old_list.species.push(Species { name: "A medius" })
  lists.revised.species[1].range.push("South")
  for (relative, origin, relation) in links {
    pair = Pair { from: "A {relative.name}", to: "A novus" }
    if origin == :stated { lists.synonyms.push(synonym(pair.from, pair.to)) }
    if origin == :own { lists.own_links.push(pair) }
    lists.set_mark(pair, relation)
  }

  is_new = changes.changes_in(lists).any(change => change.kind == :added)
  expect about_major(lists).has(:newcomer("A novus")) == is_new
  expect plain_pairs(lists).has(Pair { from: "A major", to: "A major" }) == not is_new

  dismissed = Pair { from: "A major", to: "A novus" }
  lists.own_links.push(dismissed)
  lists.set_mark(dismissed, :unrelated)
  expect about_major(lists).is_empty()
}
