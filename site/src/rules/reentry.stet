// What a record from the catalog does to a specimen that's already in the register. The page never
// runs this: it's the standard that `Register.enter` is proved against.
import ./register { Identification, LastRow, Register, Specimen }

pub spec fn is_from_catalog(record: Specimen) -> Bool {
  every entry in record.history { entry.basis == :catalog }
}

// A note isn't compared, and nor is a person or a date that the file leaves out.
spec fn holds(specimen: Specimen, entry: Identification) -> Bool {
  any held in specimen.history {
    held.name == entry.name
      and (entry.by == "" or entry.by == held.by)
      and (entry.date == "" or entry.date == held.date)
  }
}

pub spec fn holds_earlier_ones(specimen: Specimen, record: Specimen) -> Bool {
  every at in 0..record.history.size - 1 { holds(specimen, record.history[at]) }
}

// Whether this is the last name that the catalog gave, or one that has been given here since.
pub spec fn goes_by(specimen: Specimen, name: Str) -> Bool {
  history = specimen.history
  history.any(it => it.basis == :catalog) and any at, held in history {
    held.name == name and every later in at + 1..history.size { history[later].basis != :catalog }
  }
}

// A name that was given here has its own credit, so the record's isn't needed for that one.
spec fn agrees_with(record: Specimen, known: Specimen) -> Bool {
  latest = record.latest()
  goes_by(known, latest.name)
    and holds_earlier_ones(known, record)
    and (holds(known, latest) or latest.name != known.old_name())
}

// A record with a name that the specimen goes by undoes no naming, and any other's name becomes the
// old name. Either way the specimen ends up with all that the record gave, and nothing is made up.
pub spec fn takes_identifications(was: Specimen, record: Specimen, now: Specimen) -> Bool {
  if agrees_with(record, was) { return now.history == was.history }

  is_renamed = not goes_by(was, record.latest().name)
  agrees_with(record, now)
    and (if is_renamed { now.latest() == record.latest() } else { stands_as_it_did(was, now) })
    and every one: Identification {
      is_news = not holds(was, one) or (is_renamed and one == record.latest())
      now.history.count_of(one)
        <= was.history.count_of(one) + if is_news { record.history.count_of(one) } else { 0 }
    }
}

spec fn stands_as_it_did(was: Specimen, now: Specimen) -> Bool {
  now.old_name() == was.old_name()
    and (was.latest().basis == :catalog or now.latest() == was.latest())
}

// An assumed row has the areas that the specimen was saved with, which may have been narrowed.
spec fn repeats(record: Specimen, row: LastRow) -> Bool {
  has_them_all = every area in row.areas { record.areas.has(area) }
  if row.is_assumed {
    return has_them_all and row.areas.size > 0 and (record.place == "" or record.place == row.place)
  }

  has_them_all and record.place == row.place and every area in record.areas { row.areas.has(area) }
}

// A repeated row leaves the locality alone. A changed one corrects each part that it doesn't leave
// blank, and a new place never keeps the areas of the old one.
pub spec fn takes_locality(
  was: Specimen,
  last_row: LastRow?,
  record: Specimen,
  now: Specimen,
) -> Bool {
  if last_row is some(row) and repeats(record, row) {
    return now.place == was.place and now.areas == was.areas
  }

  now.place == (if record.place == "" { was.place } else { record.place })
    and now.areas
      == if record.areas.size == 0 and now.place == was.place { was.areas } else { record.areas }
}

// A row fills in a missing drawer, and never changes one. "Put back" can leave a specimen without a
// drawer after its row gave one, and the same row again mustn't undo that.
pub spec fn takes_drawer(
  was: Specimen,
  last_row: LastRow?,
  record: Specimen,
  now: Specimen,
) -> Bool {
  is_same_row = last_row is some(row) and repeats(record, row) and row.drawer == record.drawer
  now.drawer == if was.drawer == "" and not is_same_row { record.drawer } else { was.drawer }
}

// Whether the register has taken in all that this record will give it. Entering the record makes
// that true, no work on the page makes it false, and while it's true the record changes nothing.
pub spec fn has_taken_in(all: Register, record: Specimen) -> Bool {
  all.specimens.get(record.number) is some(known)
    and all.last_rows.get(record.number)
      == LastRow { place: record.place, areas: record.areas, drawer: record.drawer }
    and (record.collected == "" or record.collected == known.collected)
    and agrees_with(record, known)
}

pub spec fn has_distinct_numbers(records: [Specimen]) -> Bool {
  every later in 0..records.size {
    every earlier in 0..later { records[earlier].number != records[later].number }
  }
}
