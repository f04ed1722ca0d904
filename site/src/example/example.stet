// The invented beetles of the invented island of Orrin, which the page opens with.
import ../project { Project, Source }
import ../rules/marks { Pair, Relation }

const old_file: Str = embed "old.csv"
const revised_file: Str = embed "revised.csv"
const synonyms_file: Str = embed "synonyms.csv"
const specimens_file: Str = embed "specimens.csv"
const map_file: Str = embed "orrin.geojson"
const areas_file: Str = embed "areas.csv"
const localities_file: Str = embed "localities.csv"

pub table file_for(source: Source) -> Str {
  :old_list   => old_file
  :revised    => revised_file
  :synonyms   => synonyms_file
  :specimens  => specimens_file
  :map        => map_file
  :areas      => areas_file
  :localities => localities_file
}

// Noctilampra and Undinectes are left for the visitor to mark.
const first_marks: List<(Text, Relation, Text)> = [
  ("Aurocarabus regalis", :broader, "Aurocarabus regalis"),
  ("Aurocarabus regalis", :broader, "Aurocarabus borealis"),
  ("Aurocarabus regalis", :broader, "Aurocarabus insulanus"),
  ("Aurocarabus nitens", :equal, "Aurocarabus nitens"),
  ("Ramicornis grandis", :equal, "Cervonyx grandis"),
  ("Punctella rubra", :narrower, "Punctella rubra"),
  ("Punctella maculosa", :narrower, "Punctella rubra"),
  ("Glandirhinus quercus", :overlapping, "Glandirhinus montanus"),
  ("Glandirhinus quercus", :overlapping, "Glandirhinus quercus"),
  ("Glandirhinus salicis", :overlapping, "Glandirhinus montanus"),
  ("Glandirhinus salicis", :overlapping, "Glandirhinus quercus"),
  ("Filicera elegans", :broader, "Filicera elegans"),
  ("Filicera elegans", :broader, "Filicera cryptica"),
]

pub fn orrin() -> Project {
  var made = Project { is_example: true }
  for source in Source.all {
    title = if source == :old_list { "Harcourt 1968" } else { "Okafor & Lind 2026" }
    made.load(source, title, file_for(source)) catch _ { panic("the example's files are valid") }
  }

  for (from, relation, to) in first_marks { made.concordance.set_mark(Pair { from, to }, relation) }
  made
}
