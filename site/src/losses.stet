// What loading a file would lose, which the manager has to agree to first.
import ./files/reading { read_specimens }
import ./files/sheet { other_columns }
import ./files/spelling { Gazetteer }
import ./files/writing { register_headings }
import ./project { Source }
import ./rules/omissions { Omission, omissions_from }
import ./rules/overwrites { Overwrite, overwrites_between }
import ./rules/register { Register }
import ./source_notes { form_of }

pub data Losses {
  ignored_columns: List<Text> = [],
  overwrites: List<Overwrite> = [],
  omissions: List<Omission> = [],
}

pub fn Losses.is_empty(self) -> Bool {
  // app.stet lets a file through unasked on this.
  claim result == (@ignored_columns.size + @overwrites.size + @omissions.size == 0)

  self == Losses {}
}

// `after` is what loading the file makes of the register `before`.
pub fn losses_in(source: Source, text: Str, before: Register, after: Register) -> Losses {
  var gazetteer = Gazetteer()
  records = if source == :specimens { read_specimens(text, before, edit gazetteer) } else { [] }

  Losses {
    ignored_columns: ignored_columns(source, text),
    overwrites: overwrites_between(before, after),
    omissions: omissions_from(records, after),
  }
}

pub fn ignored_columns(source: Source, text: Str) -> List<Text> {
  form = form_of(source)
  match source {
    :map => []
    :specimens => other_columns(text, register_headings)
    else => other_columns(text, form.required + form.optional)
  }
}
