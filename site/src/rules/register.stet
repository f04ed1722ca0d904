// The museum's specimens, each with every identification that it has had.
import json { Json }
import ./reentry {
  goes_by, has_distinct_numbers, has_taken_in, holds_earlier_ones, is_from_catalog, takes_drawer,
  takes_identifications, takes_locality,
}

// What an identification rests on. `catalog` is one that came with the specimen's record.
pub table Basis | label: Str {
  catalog       | "from the catalog"
  marks         | "by synonymy"
  range         | "by locality"
  expert        | "by examination"
}

// `date` is text, since an old label may give only a year. `source` is the checklist it follows.
pub data Identification {
  name: Text,
  basis: Basis = :catalog,
  by: Text = "",
  date: Text = "",
  source: Text = "",
  note: Text = "",
}

// `place` is the locality as the label words it, and `areas` are those that it could mean. The
// history has the oldest identification first.
pub data Specimen {
  key number: Text,
  history: List<Identification>,
  place: Text = "",
  areas: List<Text> = [],
  collected: Text = "",
  drawer: Text = "",
  awaits_label: Bool = false,
} where history.size > 0

pub fn Specimen.latest(self) -> read Identification {
  claim @history.last() == result

  @history[@history.size - 1]
}

// The name that the specimen has under the old checklist, whatever it has been called since.
pub fn Specimen.old_name(self) -> Text {
  // It's the last name that the catalog gave, and never one that was given here.
  claim every at, entry in @history {
    if entry.basis == :catalog
        and every later in at + 1..@history.size { @history[later].basis != :catalog } {
      result == entry.name
    }
  }

  @history[@old_name_position()].name
}

pub fn Specimen.old_name_position(self) -> Size {
  @history.find_last_where(it => it.basis == :catalog) else 0
}

pub fn Specimen.expert_name(self) -> Text? { @history.last_where(it => it.basis == :expert)?.name }

// The last name that was given here. It's on the pin, unless the specimen awaits its label.
pub fn Specimen.name_given_here(self) -> Text? {
  @history.last_where(it => it.basis != :catalog)?.name
}

// The locality and drawer that a number's record gave when it was last entered. If a project was
// saved without them, the locality that the specimen had then is assumed.
pub data LastRow { place: Text, areas: List<Text>, drawer: Text = "", is_assumed: Bool = false }

fn LastRow.is_repeated_by(self, record: Specimen) -> Bool {
  if not @areas.all(area => record.areas.has(area)) { return false }

  // Assumed areas may have been narrowed on the page, so the real row may have had more.
  if @is_assumed {
    return not @areas.is_empty() and (record.place.is_empty() or record.place == @place)
  }

  record.place == @place and record.areas.all(area => @areas.has(area))
}

// Every specimen is still there under its number, with all of its identifications in their order.
pub spec fn keeps_everything(before: Register, after: Register) -> Bool {
  every number, was in before.specimens {
    after.specimens.get(number) is some(now) and keeps_in_order(was.history, now.history)
  }
}

spec fn keeps_in_order(was: [Identification], now: [Identification]) -> Bool {
  (every one: Identification { was.count_of(one) <= now.count_of(one) })
    and every later in 0..was.size {
      every earlier in 0..later { comes_before(now, was[earlier], was[later]) }
    }
}

spec fn comes_before(history: [Identification], a: Identification, b: Identification) -> Bool {
  any later in 0..history.size {
    history[later] == b and any earlier in 0..later { history[earlier] == a }
  }
}

// No specimen with another number has come, gone or changed.
pub spec fn changes_only(before: Register, after: Register, number: Str) -> Bool {
  every other: Text {
    other == number or after.specimens.get(other) == before.specimens.get(other)
  }
}

// Other files can't write `specimens`, so only the methods below have to keep these claims.
pub type Register {
  pub readonly specimens: Map<Text, Specimen> = Map(),
  pub readonly last_rows: Map<Text, LastRow> = Map(),
}
  claim every number, specimen in @specimens { specimen.number == number }
  claim every method { keeps_everything(old self, self) }
  claim every method except [enter, enter_all, assume_last_rows] {
    identical(@last_rows, old @last_rows)
  }
  // Only a record from the catalog can change an old name, so a new name is never revised again.
  claim every method except [enter, enter_all] {
    every number, was in old @specimens {
      @specimens.get(number) is some(now) and now.old_name() == was.old_name()
    }
  }
  // Only the catalog can put an identification in among the others.
  claim every method except [enter, enter_all] {
    every number, was in old @specimens {
      @specimens.get(number) is some(now)
        and every at, entry in was.history { now.history.get(at) == entry }
    }
  }
  // No work on the page lets the file that was loaded last change anything.
  claim every method except [enter, enter_all, assume_last_rows] {
    every record: Specimen {
      if has_taken_in(old self, record) { has_taken_in(self, record) }
    }
  }

pub Register is Json

// Most of a specimen's fields are blank, and a browser has little room.
pub Specimen is Json { omits_defaults = true }
pub Identification is Json { omits_defaults = true }
pub LastRow is Json { omits_defaults = true }

pub fn Register.new() -> Register { Register {} }

// This is for a register that was saved without its last rows.
pub fn Register.assume_last_rows(edit self) {
  @last_rows = Map.of(@specimens.values(), it => {
    (it.number, LastRow { place: it.place, areas: it.areas, is_assumed: true })
  })
}

// Enters the records of one file.
pub fn Register.enter_all(edit self, records: [Specimen]) {
  proved require has_distinct_numbers(records)
    and every record in records { is_from_catalog(record) }
  claim every record in records { has_taken_in(self, record) }
  claim if every record in records { has_taken_in(old self, record) } { self == old self }

  for done, record in records {
    invariant every at in 0..done { has_taken_in(self, records[at]) }
    invariant if every one in records { has_taken_in(old self, one) } { self == old self }

    @enter(record)
  }
}

// Enters a record from the catalog. If its number is already here, the record can correct the
// locality and bring a newer identification, and fill in a drawer but never change one.
pub fn Register.enter(edit self, record: Specimen) {
  proved require is_from_catalog(record)
  claim changes_only(old self, self, record.number)
  claim if not (old @specimens).has(record.number) { @specimens.get(record.number) == record }
  claim @last_rows.get(record.number)
    == LastRow { place: record.place, areas: record.areas, drawer: record.drawer }
  claim every number, row in old @last_rows {
    number == record.number or @last_rows.get(number) == row
  }

  claim if (old @specimens).get(record.number) is some(was) {
    @specimens.get(record.number) is some(now)
      and takes_identifications(was, record, now)
      and takes_locality(was, (old @last_rows).get(record.number), record, now)
      and now.collected == (if record.collected == "" { was.collected } else { record.collected })
      and takes_drawer(was, (old @last_rows).get(record.number), record, now)
      and now.awaits_label == was.awaits_label
  }

  claim has_taken_in(self, record)
  claim if has_taken_in(old self, record) { self == old self }

  // No specimen is left under a name that the catalog has since corrected.
  claim @specimens.get(record.number) is some(now) and goes_by(now, record.latest().name)

  // None of a row's earlier identifications is lost, whatever has been done here.
  claim @specimens.get(record.number) is some(now) and holds_earlier_ones(now, record)

  // Only a row whose locality has changed can change a specimen's areas.
  claim every number, was in old @specimens {
    if @last_rows.get(number).map(row => LastRow { ..row, drawer: "" })
        == (old @last_rows).get(number).map(row => LastRow { ..row, drawer: "" }) {
      @specimens.get(number)?.areas == was.areas
    }
  }

  is_repeat = @last_rows.get(record.number) is some(row) and row.is_repeated_by(record)
  has_given_drawer = is_repeat and @last_rows[record.number].drawer == record.drawer
  @last_rows[record.number] = LastRow {
    place: record.place,
    areas: record.areas,
    drawer: record.drawer,
  }

  if edit @specimens.get(record.number) is some(known) {
    if not is_repeat { known.correct_locality(record) }
    if known.drawer.is_empty() and not has_given_drawer { known.drawer = record.drawer }
    if not record.collected.is_empty() { known.collected = record.collected }
    known.history = merged_history(known, record)
  } else {
    @specimens[record.number] = record
  }
}

fn Specimen.correct_locality(edit self, record: Specimen) {
  // Areas that were worked out for one place say nothing about another.
  is_elsewhere = not record.place.is_empty() and record.place != @place
  if is_elsewhere { @place = record.place }
  if is_elsewhere or not record.areas.is_empty() { @areas = record.areas }
}

// A record that repeats the old name, or one that was given here since, mustn't undo a relabeling.
// So what it adds goes in beside the old name, and not at the end.
fn merged_history(known: Specimen, record: Specimen) -> List<Identification> {
  (history, at, latest) = (known.history, known.old_name_position(), record.latest())
  earlier = record.history[..record.history.size - 1].filter(it => not known.has_had(it))
  is_repeat = history[at].basis == :catalog and history[at..].any(it => it.name == latest.name)
  if not is_repeat { return history + earlier + [latest] }

  if latest.name == history[at].name and not known.has_had(latest) {
    history[..at] + earlier + [history[at], latest] + history[at + 1..]
  } else {
    history[..at] + earlier + history[at..]
  }
}

fn Specimen.has_had(self, other: Identification) -> Bool { @history.any(it => it.covers(other)) }

// A file may leave out who made an identification, and when.
pub fn Identification.covers(self, other: Identification) -> Bool {
  @name == other.name
    and (other.by.is_empty() or @by == other.by)
    and (other.date.is_empty() or @date == other.date)
}

// Adds an identification, whose label has yet to be pinned.
pub fn Register.identify(edit self, number: Str, identification: Identification) {
  proved require identification.basis != :catalog
  claim changes_only(old self, self, number)
  claim if (old @specimens).get(number) is some(was) {
    @specimens.get(number) is some(now)
      and now.history == was.history + [identification]
      and now == Specimen { ..was, history: now.history, awaits_label: true }
  }

  if edit @specimens.get(number) is some(specimen) {
    specimen.history.push(identification)
    specimen.awaits_label = true
  }
}

pub fn Register.pin_label(edit self, number: Str) {
  claim changes_only(old self, self, number)
  claim @specimens.get(number)
    == (old @specimens).get(number).map(was => Specimen { ..was, awaits_label: false })

  if edit @specimens.get(number) is some(specimen) { specimen.awaits_label = false }
}

pub fn Register.move_to(edit self, number: Str, drawer: Str) {
  claim changes_only(old self, self, number)
  claim @specimens.get(number)
    == (old @specimens).get(number).map(was => Specimen { ..was, drawer })

  if edit @specimens.get(number) is some(specimen) { specimen.drawer = drawer }
}

pub fn Register.set_areas(edit self, number: Str, areas: [Text]) {
  claim changes_only(old self, self, number)
  claim @specimens.get(number) == (old @specimens).get(number).map(was => Specimen { ..was, areas })

  if edit @specimens.get(number) is some(specimen) { specimen.areas = areas }
}
