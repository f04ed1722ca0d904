// The people, dates and notes in a file of specimens that the register wouldn't keep.
import ./register { Identification, Register, Specimen }

// `entry` is an identification as the row gives it.
pub data Omission { number: Text, entry: Identification, is_only_note: Bool }

// Whether one of the specimen's identifications has all that the row's entry gives.
spec fn is_kept(all: Register, number: Str, entry: Identification) -> Bool {
  all.specimens.get(number) is some(specimen) and any held in specimen.history {
    held.name == entry.name
      and (entry.by == "" or entry.by == held.by)
      and (entry.date == "" or entry.date == held.date)
      and (entry.note == "" or entry.note == held.note)
  }
}

// `after` is the register once the records have been entered.
pub spec fn lists_every_omission(listed: [Omission], records: [Specimen], after: Register) -> Bool {
  every record in records {
    every entry in record.history {
      is_kept(after, record.number, entry)
        or any one in listed { one.number == record.number and one.entry == entry }
    }
  }
}

pub fn omissions_from(records: [Specimen], after: Register) -> List<Omission> {
  claim lists_every_omission(result, records, after)
  claim every one in result { not is_kept(after, one.number, one.entry) }

  records.flat_map(
    record => record.history.filter_map(entry => omission(after, record.number, entry))
  )
}

fn omission(after: Register, number: Str, entry: Identification) -> Omission? {
  claim (result is none) == is_kept(after, number, entry)
  claim if result is some(one) { one.number == number and one.entry == entry }

  alike = (after.specimens.get(number)?.history else []).filter(held => held.covers(entry))
  if alike.any(held => entry.note.is_empty() or held.note == entry.note) { return none }
  Omission { number, entry, is_only_note: not alike.is_empty() }
}
