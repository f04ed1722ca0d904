import ../tests/helpers/samples { major_split, mark, synonym, two_lists }
import ./concordance { Concordance }

fn judge(concordance: Concordance, name: Str, locality: [Text]) -> Verdict {
  verdict_for(concordance.area_list, fate.fate_of(concordance, name), locality)
}

test "a renaming or a merger names a specimen wherever it's from" {
  renamed = two_lists([mark("A minor", :equal, "A novus")])
  expect judge(renamed, "A minor", []) == :suggest("A novus", :marks)

  merged = two_lists([mark("A major", :narrower, "A major"), mark("A minor", :narrower, "A major")])
  expect judge(merged, "A minor", ["South"]) == :suggest("A major", :marks)
}

test "a split is resolved by range" {
  expect judge(major_split(), "A major", ["North"]) == :suggest("A major", :range)
  expect judge(major_split(), "A major", ["South"]) == :suggest("A novus", :range)
  expect judge(major_split(), "A major", ["Middle"]) == :examine(:several_fit)
  expect judge(major_split(), "A major", []) == :examine(:no_locality)
}

test "a name that's in both lists waits to be marked" {
  expect judge(two_lists([]), "A major", ["North"]) == :wait(:unmarked)
}

test "a name marked equal to itself waits until its synonyms are marked too" {
  same = mark("A major", :equal, "A major")
  stated = [synonym("A major", "A novus")]
  expect judge(two_lists([same], synonyms: stated), "A major", ["North"]) == :wait(:unmarked)

  set_aside = two_lists([same, mark("A major", :unrelated, "A novus")], synonyms: stated)
  expect judge(set_aside, "A major", ["North"]) == :suggest("A major", :marks)
}

test "a contradiction holds back every species that it involves" {
  lists = two_lists([mark("A major", :equal, "A major"), mark("A minor", :narrower, "A major")])
  expect judge(lists, "A major", ["North"]) == :wait(:contradiction)
  expect judge(lists, "A minor", ["North"]) == :wait(:contradiction)
}

test "a synonym that's stated in part can't take the whole species" {
  stated = [synonym("A minor", "A novus", is_in_part: true)]
  lists = two_lists([mark("A minor", each(:equal, :narrower), "A novus")], synonyms: stated)
  expect judge(lists, "A minor", ["South"]) == :wait(:against_synonym)
}

test "a split with only one named part names nothing, though that part fits" {
  lists = two_lists([mark("A major", :broader, "A major")])
  expect judge(lists, "A major", ["North"]) == :examine(:part_unnamed)
}

test "names that lead nowhere get no suggestion" {
  expect judge(two_lists([]), "A minor", ["South"]) == :examine(:no_successor)
  expect judge(two_lists([]), "A novus", ["South"]) == :examine(:not_listed)
  expect judge(two_lists([mark("A minor", :equal, "A typo")]), "A minor", [])
    == :wait(:missing_species)
}
