// What must never be true of a specimen's status, whatever it's due. None of this runs.
import ./areas { is_within }
import ./concordance { Concordance }
import ./doubtful_entries { has_no_doubtful_entry }
import ./localities { may_be_from }
import ./plan { Status }
import ./register { Specimen }
import ./skipping { skips_no_needed_label }

pub spec fn does_no_harm(lists: Concordance, specimen: Specimen, status: Status) -> Bool {
  guesses_no_name(lists, specimen, status) and skips_no_needed_label(lists, specimen, status)
}

// Only an expert names a specimen while its split has a doubtful range, or while it has a rival.
spec fn guesses_no_name(lists: Concordance, specimen: Specimen, status: Status) -> Bool {
  name = status.revised_name() else return true
  specimen.latest().basis == :expert
    or (has_no_doubtful_entry(lists, specimen.old_name()) and has_no_rival(lists, specimen, name))
}

// No other candidate is recorded in, inside or around any area that the specimen could be from.
spec fn has_no_rival(lists: Concordance, specimen: Specimen, name: Str) -> Bool {
  every mark in lists.marks {
    if mark.pair.from == specimen.old_name()
        and mark.relation != :unrelated
        and mark.pair.to != name
        and lists.revised.get(mark.pair.to) is some(rival) {
      every area: Text {
        not may_be_from(lists.localities, specimen, area) or every entry in rival.range {
          not is_within(lists.area_list, area, entry)
            and not is_within(lists.area_list, entry, area)
        }
      }
    }
  }
}
