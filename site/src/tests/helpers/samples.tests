// Short ways to write the values that the rules' tests need.
import ../../rules/checklist { Checklist, Species }
import ../../rules/concordance { Concordance, Synonym }
import ../../rules/findings { Finding, findings_in }
import ../../rules/marks { Mark, Pair, Relation }
import ../../rules/register { Identification, Register, Specimen }

pub fn mark(from: Str, relation: Relation, to: Str) -> Mark {
  Mark { pair: Pair { from, to }, relation }
}

pub fn synonym(from: Str, to: Str, is_in_part: Bool = false) -> Synonym {
  Synonym { pair: Pair { from, to }, is_in_part }
}

// The old list has A major and A minor. The revised one has A major, now only in the north and the
// middle, and A novus, in the middle and the south.
pub fn two_lists(marks: [Mark], synonyms: [Synonym] = []) -> Concordance {
  Concordance {
    old_list: Checklist {
      title: "Old",
      species: [
        Species { name: "A major", range: ["North", "Middle", "South"] },
        Species { name: "A minor", range: ["South"] },
      ],
    },
    revised: Checklist {
      title: "New",
      species: [
        Species { name: "A major", author: "Li", range: ["North", "Middle"], drawer: "1" },
        Species { name: "A novus", author: "Roy", range: ["Middle", "South"], drawer: "2" },
      ],
    },
    synonyms,
    marks,
    accepted_areas: Set.of<Text>(["North", "Middle", "South"]),
  }
}

pub fn major_split() -> Concordance {
  two_lists([mark("A major", :broader, "A major"), mark("A major", :broader, "A novus")])
}

pub fn specimen(number: Str, name: Str, areas: [Text]) -> Specimen {
  Specimen { number, history: [Identification { name }], areas, drawer: "1" }
}

pub fn register_of(specimens: [Specimen]) -> Register {
  var all = Register()
  for one in specimens { all.enter(one) }
  all
}

pub fn names_on(all: Register, number: Str) -> List<Text> {
  all.specimens[number].history.map(it => it.name)
}

pub fn findings_about(lists: Concordance, name: Str) -> List<Finding> {
  findings_in(lists).get(name) else []
}

// A major keeps its range, and A novus is clear of it, so A major is a plain pair.
pub fn with_plain_major() -> Concordance {
  var lists = two_lists([])
  lists.revised.species[0].range.push("South")
  lists.revised.species[1].range = ["Islet"]
  lists
}
