// The project that the tests of skipping start from. Bembex alba only has its author corrected,
// Cicada rubra absorbs flava, and Dorcus minor is renamed. Specimen 6 is misspelled.
import ../../project { Project }
import ../../rules/concordance { Concordance }
import ../../rules/marks { Pair, Relation }

pub const revised_file =
  "name,author,drawer\nBembex alba,\"Li, 1901\",2\nCicada rubra,,\nLucanus minor,,\n"

const old_file = "name,author\nBembex alba,Li\nCicada rubra,\nCicada flava,\nDorcus minor,\n"

const synonyms_file =
  "old name,revised name\nCicada flava,Cicada rubra\nDorcus minor,Lucanus minor\n"

pub fn three_unchanged() -> Project {
  var made = Project {}, rows = "number,name,drawer\n"
  for at, name in [
    "Bembex alba", "Bembex alba", "Cicada rubra", "Cicada flava", "Dorcus minor", "Bembex albba",
  ] {
    rows.add("{at + 1},{name},1\n")
  }

  made.load(:old_list, "Ames 1950", old_file)
  made.load(:revised, "Bell 2020", revised_file)
  made.load(:synonyms, "", synonyms_file)
  made.load(:specimens, "", rows)
  for (from, relation, to) in [
    ("Bembex alba", Relation.equal, "Bembex alba"),
    ("Cicada rubra", :narrower, "Cicada rubra"),
    ("Cicada flava", :narrower, "Cicada rubra"),
    ("Dorcus minor", :equal, "Lucanus minor"),
  ] {
    made.concordance.set_mark(Pair { from, to }, relation)
  }

  made
}

pub fn skipping(start: Project = three_unchanged()) -> Project {
  Project { ..start, concordance: Concordance { ..start.concordance, skips_unchanged: true } }
}
