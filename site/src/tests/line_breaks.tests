// Cells that have their entries on separate lines.
import ../project { Project, Source }
import ../rules/register { Identification }
import ./helpers/outcomes { as_alba, statuses }
import ./helpers/small_project { small_project }

test "two lines of a cell are two areas, or two identifications" {
  var current = small_project(alba_range: "North\nSouth")
  expect statuses(current) == [:examine(:several_fit), as_alba, :examine(:several_fit)]

  cells = "\"North\nSouth\",\"Bembex sp. | Li | 1900\nBembex vetus | Roy | 1930\""
  current.load(:specimens, "", "number,name,areas,earlier identifications\n4,Bembex alba,{cells}\n")
  expect current.register.specimens["4"].areas == ["North", "South"]
  expect current.register.specimens["4"].history == [
    Identification { name: "Bembex sp.", by: "Li", date: "1900" },
    Identification { name: "Bembex vetus", by: "Roy", date: "1930" },
    Identification { name: "Bembex alba" },
  ]
  expect statuses(current)[3] == :examine(:several_fit)
}

table Gap    | text: Str {
  semicolon  | "; "
  unix       | "\n"
  windows    | "\r\n"
  old_mac    | "\r"
  blank_line | " \n\n "
  both       | ";\n"
  unicode    | "\u{2028}"
}

table Separator | text: Str {
  comma         | ","
  semicolon     | ";"
  tab           | "\t"
}

// Loads both checklists and a specimen, with `list` in each cell that takes one.
fn project_with(list: Str, locality: Str, separator: Separator) -> Project {
  checklist: List<(Text, Text)> = [("name", "A a"), ("range", list)]
  specimen: List<(Text, Text)> = [
    ("number", "1"),
    ("name", "A a"),
    ("locality", locality),
    ("areas", list),
    ("earlier identifications", list),
  ]

  var loaded = Project {}
  for source in [Source.old_list, :revised, :specimens] {
    columns = if source == :specimens { specimen } else { checklist }
    headings = columns.map(column => column.0).join(separator.text)
    row = columns.map(column => "\"{column.1}\"").join(separator.text)
    loaded.load(source, "", "{headings}\n{row}\n")
  }

  loaded
}

test "in a list a line break does what a semicolon does, and elsewhere it's a space" (
  gaps: [Gap],
  separator: Separator,
) {
  var typed = "A first", listed = "A first"
  for at, gap in gaps {
    typed.add("{gap.text}B {at} | Li, Roy")
    listed.add("; B {at} | Li, Roy")
  }

  expect project_with(typed, "Mill\nLane", separator) == project_with(listed, "Mill Lane", :comma)
}

test "a row with nothing but line breaks is blank" {
  var loaded = Project {}
  loaded.load(:revised, "", "name,range\n,\"\n \n\"\n")
  expect loaded.concordance.revised.species.is_empty()
}

test "the semicolons on a cell's lines aren't taken for the file's separator" {
  var loaded = Project {}
  loaded.load(:revised, "", "name,range\nA a,\"North; South\nEast; West\nHill; Vale\"\n")
  expect loaded.concordance.revised.species[0].range.size == 6
}
