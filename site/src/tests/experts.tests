// What becomes of an expert's determination when the catalog then changes the old name.
import ../files/sheet { FileProblem }
import ../files/writing { write_specimens }
import ../project { Project }
import ../rules/queue { queue_for }
import ../rules/register { Identification }
import ./helpers/outcomes { as_nigra, statuses }
import ./helpers/small_project { small_project }

// A misspelling sends the specimen to an expert, and is mended in the catalog afterward.
fn determined_as_nigra(area: Str) -> Project {
  var current = small_project(specimens: "number,name,areas\n1,Bembex albba,{area}\n")
  current.register.identify("1", Identification { name: "Bembex nigra", basis: :expert })
  current.load(:specimens, "", "number,name\n1,Bembex alba\n")
  current
}

test "mending the old name doesn't bring a label that the expert rejected" {
  expect statuses(determined_as_nigra("North")) == [:examine(:expert_differs)]
  expect statuses(determined_as_nigra("South")) == [as_nigra]
}

test "nor does carrying the download to a project that lacks the determination" {
  var other = small_project()
  written = write_specimens(determined_as_nigra("North").cases())
  expect other.load(:specimens, "", written) fails FileProblem { .. }
}

test "the expert is asked to compare both names" {
  current = determined_as_nigra("North")
  queue = queue_for(current.concordance, current.cases())
  expect queue.map(it => it.shortlist.join(", ")) == ["Bembex alba, Bembex nigra"]
}
