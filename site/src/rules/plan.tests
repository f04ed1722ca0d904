import ../tests/helpers/samples { major_split, names_on, register_of, specimen, two_lists }
import ./labels { Label, labels_to_pin, pin }
import ./marks { Pair }
import ./register { Identification, Register }

fn statuses(concordance: Concordance, all: Register) -> List<Status> {
  assess(concordance, all.specimens.values()).map(case => case.status)
}

test "an unchanged name still needs a new label, which is pinned only once" {
  var all = register_of([specimen("1", "A major", ["North"]), specimen("2", "A major", ["Middle"])])
  labels = labels_to_pin(assess(major_split(), all.specimens.values()))
  expect labels == [Label { number: "1", name: "A major", basis: :range }]

  expect pin(edit all, major_split(), labels[0], "Ada", "2027-01-08")
  expect not pin(edit all, major_split(), labels[0], "Ada", "2027-01-08")
  expect statuses(major_split(), all) == [:relabeled("A major"), :examine(:several_fit)]
  expect names_on(all, "1") == ["A major", "A major"]
}

test "a pinned label stops counting when its mark is withdrawn" {
  var all = register_of([specimen("1", "A major", ["South"])]), lists = major_split()
  expect pin(edit all, lists, Label { number: "1", name: "A novus", basis: :range }, "", "")
  lists.set_mark(Pair { from: "A major", to: "A novus" }, none)

  [case] = assess(lists, all.specimens.values()) else panic("there's one specimen")
  expect case.status == :examine(:part_unnamed) and case.is_superseded()
}

test "an expert's name outranks the range, for as long as it's in the checklist" {
  var all = register_of([specimen("1", "A major", ["North"])])
  all.identify("1", Identification { name: "A novus", basis: :expert })
  expect statuses(major_split(), all) == [:ready("A novus", :expert)]

  expect pin(
    edit all,
    major_split(),
    Label { number: "1", name: "A novus", basis: :expert },
    "",
    "",
  )
  expect names_on(all, "1") == ["A major", "A novus"]
  expect statuses(two_lists([]), all) == [:relabeled("A novus")]
  expect statuses(Concordance {}, all) == [:examine(:name_withdrawn)]
}
