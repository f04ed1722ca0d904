import ../example/example { orrin }
import ../tests/helpers/samples { mark, two_lists }

test "the example has a change of each ordinary kind" {
  found = changes_in(orrin().concordance)
  expect found.map(it => (it.kind, it.old_names.size, it.revised_names.size, it.links.size)) == [
    (:split, 1, 3, 3), (:unchanged, 1, 1, 1), (:renamed, 1, 1, 1), (:added, 0, 1, 0),
    (:merged, 2, 1, 2), (:redrawn, 2, 2, 4), (:unmarked, 1, 2, 2), (:unmarked, 1, 1, 1),
    (:split, 1, 2, 2), (:dropped, 1, 0, 0),
  ]
}

test "names that are marked as unrelated aren't grouped" {
  found = changes_in(two_lists([mark("A major", :unrelated, "A major")]))
  expect found.map(change => change.kind) == [:dropped, :dropped, :added, :added]
}

test "a contradiction puts its whole group at fault" {
  found =
    changes_in(two_lists([mark("A major", :equal, "A major"), mark("A minor", :equal, "A major")]))
  expect found[0].kind == :at_fault and found[0].old_names == ["A major", "A minor"]
}
