// Cells that have their entries on separate lines.
import ./bembex { as_alba, small_project, statuses }
import ./rules/register { Identification }

test "two lines of a cell are two areas, or two identifications" {
  var current = small_project(alba_range: "North\nSouth")
  expect statuses(current) == [:examine(:several_fit), as_alba, :examine(:several_fit)]

  cells = "\"North\nSouth\",\"Bembex sp. | Li | 1900\nBembex vetus | Roy | 1930\""
  current.load(:specimens, "", "number,name,areas,earlier identifications\n4,Bembex alba,{cells}\n")
  expect current.register.specimens["4"].areas == ["North", "South"]
  expect current.register.specimens["4"].history == [
    Identification { name: "Bembex sp.", by: "Li", date: "1900" },
    Identification { name: "Bembex vetus", by: "Roy", date: "1930" },
    Identification { name: "Bembex alba" },
  ]
  expect statuses(current)[3] == :examine(:several_fit)
}
