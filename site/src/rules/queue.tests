import ../tests/helpers/samples { major_split, specimen }
import ./areas { Area, list_of }
import ./checklist
import ./plan { assess }

test "a shortlist leaves out a candidate only if the others cover the whole locality" {
  var lists = major_split()
  lists.revised.species.push(checklist.Species { name: "A insulanus", range: ["Islet"] })
  lists.marks.push(samples.mark("A major", :broader, "A insulanus"))
  lists.area_list = list_of([
    Area { name: "Town", lies_in: "Middle" },
    Area { name: "Middle", lies_in: "Mainland" },
    Area { name: "Islet" },
  ])

  cases =
    assess(lists, [specimen("1", "A major", ["Town"]), specimen("2", "A major", ["Mainland"])])
  expect queue_for(lists, cases).map(referral => referral.shortlist.join(", "))
    == ["A major, A novus", "A major, A novus, A insulanus"]
}
