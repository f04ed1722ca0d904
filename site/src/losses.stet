// What loading a file would lose, which the manager has to agree to first.
import ./files/gazetteer { Gazetteer }
import ./files/reading { read_specimens }
import ./files/sheet { other_columns }
import ./files/writing { register_headings }
import ./project { Project, Source }
import ./rules/omissions { Omission, omissions_from }
import ./rules/overwrites { Overwrite, overwrites_between }
import ./rules/register { Specimen }
import ./rules/replacements { AreaChange, LocalityChange, area_changes, locality_changes }
import ./source_notes { form_of }

pub data Losses {
  ignored_columns: List<Text> = [],
  overwrites: List<Overwrite> = [],
  omissions: List<Omission> = [],
  area_changes: List<AreaChange> = [],
  locality_changes: List<LocalityChange> = [],
}

pub fn Losses.is_empty(self) -> Bool {
  // app.stet lets a file through unasked on this.
  claim result
    == (@ignored_columns.size
        + @overwrites.size
        + @omissions.size
        + @area_changes.size
        + @locality_changes.size
      == 0)

  self == Losses {}
}

// `after` is what loading the file makes of `before`.
pub fn losses_in(source: Source, text: Str, before: Project, after: Project) -> Losses {
  records = if source == :specimens { records_in(text, before) } else { [] }

  Losses {
    ignored_columns: ignored_columns(source, text),
    overwrites: overwrites_between(before.register, after.register),
    omissions: omissions_from(records, after.register),
    area_changes: area_changes(before.concordance.area_list, after.concordance.area_list),
    locality_changes: locality_changes(before.concordance.localities, after.concordance.localities),
  }
}

// Only the numbers and identifications of these records are looked at, so their areas needn't be
// spelled as the project has them.
fn records_in(text: Str, before: Project) -> List<Specimen> {
  var names = before.name_index_for(:specimens), gazetteer = Gazetteer()
  read_specimens(text, before.register, edit names, edit gazetteer)
}

pub fn ignored_columns(source: Source, text: Str) -> List<Text> {
  form = form_of(source)
  match source {
    :map => []
    :specimens => other_columns(text, register_headings)
    else => other_columns(text, form.required + form.optional)
  }
}
