import ../files/writing { write_localities }
import ../project { Project }
import ../tests/helpers/maps { map_of }
import ../tests/helpers/outcomes { outcomes }
import ../tests/helpers/scotland { twelve_specimens, with_areas }
import ./marks { Pair }

fn with_rows(rows: Str) -> Project {
  var current = with_areas()
  current.load(:specimens, "", "number,name,locality,areas\n{rows}\n")
  current
}

test "wordings are counted among the specimens that have no areas" {
  expect twelve_specimens().wordings() == [
    Wording { text: "Mill Lane", count: 2, split_count: 2 },
    Wording { text: "Fifeshire", offer: "Fife", count: 1, split_count: 1 },
    Wording { text: "near Oban", count: 1, split_count: 1 },
    Wording { text: "Oban", offer: "Oban", count: 1, split_count: 1 },
  ]
  expect with_rows("7,Bembex alba,,\n8,Bembex alba,.,\n9,Bembex alba,Quay,Kent")
    .wordings()
    .is_empty()
}

test "the unsettled come first, by their specimens of split species, marked or not" {
  places = ["Abbey", "Abbey", "Abbey", "Quay", "Wharf", "Wharf", "Dock", "Dock", "Dock"]
  var rows = ""
  for at, place in places {
    rows.add("N{at},Bembex {if at < 3 { "rubra" } else { "alba" }},{place},\n")
  }

  var current = with_rows(rows)
  current.load(:old_list, "", "name\nBembex alba\nBembex rubra\n")
  current.load(:localities, "", "locality,areas\nDock,Kent\nBarn,Fife\n")
  current.concordance.set_mark(Pair { from: "Bembex rubra", to: "Bembex nigra" }, :narrower)
  current.concordance.set_mark(
    Pair { from: "Bembex alba", to: "Bembex nigra" },
    each(some(:broader), none),
  )
  expect current.wordings().map(it => "{it.text} {it.count}")
    == ["Wharf 2", "Quay 1", "Abbey 3", "Dock 3", "Barn 0"]
}

test "an area is offered only for a whole wording that's listed, mapped or in a range" {
  (place, offer) = each(
    ("FIFESHIRE.", "Fife"),
    ("england", "England"),
    ("Skye", "Skye"),
    ("wales", "Wales"),
    ("Devon", ""),
    ("Kent?", ""),
    ("Oban; Kent", ""),
    ("near Oban", ""),
  )

  var current = with_rows("7,Bembex alba,{place},\n8,Bembex alba,,Devon")
  current.load(:map, "", map_of(["Skye"]))
  current.load(:old_list, "", "name,range\nBembex alba,Wales\n")
  expect current.wordings().map(it => it.offer else "") == [offer]
}

test "the download lists the unsettled too, and can be filled in and loaded unasked" {
  var current = twelve_specimens()
  current.load(:localities, "", "locality,areas\nMill Lane,Argyll\n")
  download = write_localities(current.wordings())
  expect download.lines()[1..] == ["Fifeshire,", "near Oban,", "Oban,", "Mill Lane,Argyll"]

  filled = download.replace("near Oban,", "near Oban,Argyll")
  expect current.check_file(:localities, filled).is_empty()
  current.load(:localities, "", filled)
  expect outcomes(current)[11] == "alba"
}

table Piece | text: Str {
  word      | "Mill"
  comma     | ","
  semicolon | "; "
  quote     | "\""
  tick      | "'"
  formula   | "="
  date      | "3-4"
  period    | "."
  space     | " "
}

test "whatever is settled, the download loads unasked and changes nothing" (
  wordings: [(List<Piece>, Bool)],
) {
  var current = twelve_specimens()
  for (pieces, is_vague) in wordings {
    areas: List<Text> = if is_vague { ["Fife", "Kent"] } else { ["Oban"] }
    wording = pieces.map(piece => piece.text).join("")
    current.put_locality(wording, wording, areas) catch _ { expect place_key(wording).is_empty() }
  }

  (before, download) = (copy current, write_localities(current.wordings()))
  expect current.check_file(:localities, download).is_empty()
  current.load(:localities, "", download)
  expect current == before
}
