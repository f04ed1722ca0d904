// A whole project as one file.
import json { Json }
import ../project { Project }
import ../refusal { Refusal }
import ../rules/checklist { Checklist }
import ../rules/place_names { place_key }

// Every field of a Project has a default, so without this wrapper any JSON object would be read as
// an empty project.
data Backup { specimen_names_project: Project }
Backup is Json { is_saved = true }

pub fn write_backup(current: Project) -> Text {
  json.encode(Backup { specimen_names_project: current })
}

// `saved` is a project as the browser stores it, which needn't be one that this page can read.
pub fn backup_of_text(saved: Str) -> Text { `{"specimen_names_project":` + saved + `}` }

pub fn read_backup(text: Str) -> Project {
  if json.try_decode<Backup>(text)?.specimen_names_project is some(restored)
      and has_no_repeats(restored.concordance.old_list)
      and has_no_repeats(restored.concordance.revised)
      and has_one_spelling_each(restored.concordance.area_list.names())
      and restored.concordance.localities.settled.all((key, it) => key == place_key(it.wording)) {
    return restored
  }

  fail Refusal { message: "That isn't a backup from this page, or it's damaged." }
}

fn has_no_repeats(list: Checklist) -> Bool {
  Set.of(list.species.map(species => species.name)).size == list.species.size
}

fn has_one_spelling_each(names: [Text]) -> Bool { Set.of(names.map(place_key)).size == names.size }
