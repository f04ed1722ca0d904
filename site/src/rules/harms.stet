// What must never be true of a specimen's case, whatever it's due. None of this runs.
import ./areas { is_within }
import ./concordance { Concordance }
import ./doubtful_entries { has_no_doubtful_entry }
import ./localities { may_be_from }
import ./plan { Case }
import ./register { Specimen }

pub spec fn rests_on_no_doubtful_entry(concordance: Concordance, case: Case) -> Bool {
  case.status.revised_name() is none
    or case.specimen.latest().basis == :expert
    or has_no_doubtful_entry(concordance, case.specimen.old_name())
}

// Unless an expert named it, no other candidate is recorded in, inside or around any area that the
// specimen could be from.
pub spec fn passes_over_no_rival(lists: Concordance, case: Case) -> Bool {
  name = case.status.revised_name() else return true
  case.specimen.latest().basis == :expert or has_no_rival(lists, case.specimen, name)
}

pub spec fn has_no_rival(lists: Concordance, specimen: Specimen, name: Str) -> Bool {
  every mark in lists.marks {
    if mark.pair.from == specimen.old_name()
        and mark.relation != :unrelated
        and mark.pair.to != name
        and lists.revised.get(mark.pair.to) is some(rival) {
      every area: Text {
        not may_be_from(lists.localities, specimen, area) or every entry in rival.range {
          not is_within(lists.area_list, area, entry)
            and not is_within(lists.area_list, entry, area)
        }
      }
    }
  }
}
