// Everything that the page saves. Each job that changes a whole project is a part in project/.
import ./rules/atlas { Atlas }
import ./rules/concordance { Concordance }
import ./rules/doubtful_entries { has_no_doubtful_entry }
import ./rules/harms { passes_over_no_rival }
import ./rules/plan { Case, assess }
import ./rules/register { Register }
import ./rules/skipping { skips_no_needed_label }

part project/loading, project/places, project/saving, project/spellings, project/undo

pub data Project {
  concordance: Concordance = Concordance {},
  register: Register = Register(),
  atlas: Atlas = Atlas {},
  is_example: Bool = false,
}

// Where each specimen stands.
pub fn Project.cases(self) -> List<Case> {
  // Unless an expert named it, no specimen of a split has a name while a range is doubtful.
  claim every case in result {
    if case.status.revised_name() is not none and case.specimen.latest().basis != :expert {
      has_no_doubtful_entry(@concordance, case.specimen.old_name())
    }
  }

  // Nor has it while another candidate is recorded in, inside or around an area that it may be
  // from.
  claim every case in result { passes_over_no_rival(@concordance, case) }
  claim every case in result {
    skips_no_needed_label(@concordance, case.specimen, case.status)
  }

  assess(@concordance, @register.specimens.values())
}
