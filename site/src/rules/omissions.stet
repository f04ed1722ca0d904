// The people, dates and notes in a file of specimens that the register wouldn't keep.
import ./register { Identification, Register, Specimen }

// `entry` is an identification as the row gives it.
pub data Omission { number: Text, entry: Identification }

// Whether one of the specimen's identifications has all that the row's entry gives.
spec fn is_kept(all: Register, number: Str, entry: Identification) -> Bool {
  all.specimens.get(number) is some(specimen) and any held in specimen.history {
    held.name == entry.name
      and (entry.by == "" or entry.by == held.by)
      and (entry.date == "" or entry.date == held.date)
      and (entry.note == "" or entry.note == held.note)
  }
}

// `after` is the register once the records have been entered.
pub spec fn lists_every_omission(listed: [Omission], records: [Specimen], after: Register) -> Bool {
  every record in records {
    every entry in record.history {
      is_kept(after, record.number, entry)
        or any one in listed { one.number == record.number and one.entry == entry }
    }
  }
}
