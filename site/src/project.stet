// Everything that the page saves. Each job that changes a whole project is a part in project/.
import ./rules/atlas { Atlas }
import ./rules/concordance { Concordance }
import ./rules/harms { does_no_harm }
import ./rules/plan { Case, assess }
import ./rules/register { Register }

part project/loading, project/places, project/saving, project/spellings, project/undo

pub data Project {
  concordance: Concordance = Concordance {},
  register: Register = Register(),
  atlas: Atlas = Atlas {},
  is_example: Bool = false,
}

// Where each specimen stands.
pub fn Project.cases(self) -> List<Case> {
  claim every case in result { does_no_harm(@concordance, case.specimen, case.status) }

  assess(@concordance, @register.specimens.values())
}
