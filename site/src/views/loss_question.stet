// The one question about all that loading a file would lose.
import fields
import extra/data_table
import widgets/dialog
import ../losses { Losses }
import ../refusal { Refusal }
import ../rules/areas { Area }
import ../rules/omissions { Omission }
import ../rules/overwrites { Overwrite }
import ../rules/replacements { AreaChange, LocalityChange }

data Question { file_name: Text, at_stake: Losses }

var question: Question? = none
var answer: Bool? = none

// dialog.confirm shows only a sentence, and this may have thousands of rows to show.
pub fn agrees_to(file_name: Str, at_stake: Losses) -> Bool {
  if @question is not none { fail Refusal { message: "Give one file at a time." } }

  (@question, @answer) = (Question { file_name, at_stake }, none)
  on_exit(() => @question = none)
  await until @answer is not none
  @answer == true
}

pub view LossQuestion() {
  asked = @question else return

  <dialog.AlertDialog
    class="losses"
    aria-label="Load {asked.file_name}?"
    on.close={@answer = false}
  >
    // With the focus on a button, a long question would open at its end.
    <h2 tabindex="-1" autofocus>"Load {asked.file_name}?"</h2>
    <IgnoredColumns names={asked.at_stake.ignored_columns}/>
    <Overwrites overwrites={asked.at_stake.overwrites}/>
    <Omissions omissions={asked.at_stake.omissions}/>
    <Replacements
      rows={asked.at_stake.area_changes.map(area_row)}
      one="area"
      many="areas"
      heading="Area"
    />
    <Replacements
      rows={asked.at_stake.locality_changes.map(locality_row)}
      one="wording"
      many="wordings"
      heading="Locality"
    />
    <footer>
      <button on.click={@answer = false}>"Cancel"</button>
      <button class="primary" on.click={@answer = true}>"Load it"</button>
    </footer>
  </dialog.AlertDialog>
}

view IgnoredColumns(names: List<Text>) {
  if names.is_empty() { return }
  <section>
    <h3>"{names.size.with_noun("column", "columns")} would be ignored"</h3>
    <p class="muted">"To have one read, give it a heading that its card lists."</p>
    <ul>
      for at, name in names key at { <li>{name}</li> }
    </ul>
  </section>
}

data Difference is fields.Fields { number: Text, part: Text, present: Text, new: Text }

fn differences_in(overwrite: Overwrite) -> List<Difference> {
  Overwrite { number, present, new } = overwrite
  parts: List<(Text, Text, Text)> = [
    ("Old name", present.old_name, new.old_name),
    ("Locality", present.place, new.place),
    ("Areas", present.areas.sorted().join("; "), new.areas.sorted().join("; ")),
    ("Collected", present.collected, new.collected),
  ]

  parts
    .filter(((_, was, now)) => was != now)
    .map(((part, was, now)) => Difference { number, part, present: shown(was), new: shown(now) })
}

fn shown(cell: Str) -> Text {
  if cell.is_empty() { "(blank)" } else { cell }
}

view Overwrites(overwrites: List<Overwrite>) {
  live differences = overwrites.flat_map(differences_in)
  live columns = [
    data_table.column("number", "Number"),
    data_table.column("part", "What"),
    data_table.column("present", "Present", cell_class: "wrap"),
    data_table.column("new", "New", cell_class: "wrap"),
  ]
  live table = data_table.table(@differences, it => "{it.part} {it.number}", @columns)

  if overwrites.is_empty() { return }
  <section class="overwrites">
    <h3>"{overwrites.size.with_noun("specimen", "specimens")} would be overwritten"</h3>
    <p class="muted">"The file reuses these numbers. Undo can't bring back what they have now."</p>
    <LongTable table={@table} label="Overwritten specimens"/>
  </section>
}

data Unkept is fields.Fields { number: Text, name: Text, words: Text }

fn unkept_in(omission: Omission) -> Unkept {
  entry = omission.entry
  credit: List<Text> = if omission.is_only_note { [] } else { [entry.by, entry.date] }
  parts = credit + if entry.note.is_empty() { [] } else { ["“{entry.note}”"] }
  Unkept {
    number: omission.number,
    name: entry.name,
    words: parts.filter(part => not part.is_empty()).join(", "),
  }
}

view Omissions(omissions: List<Omission>) {
  live unkept = Set.of(omissions.map(unkept_in)).keys()
  live row_count = Set.of(omissions.map(omission => omission.number)).size
  live columns = [
    data_table.column("number", "Number"),
    data_table.column("name", "Identification", cell_class: "wrap"),
    data_table.column("words", "Won't be kept", cell_class: "wrap"),
  ]
  live table = data_table.table(@unkept, it => "{it.number}\n{it.name}\n{it.words}", @columns)

  if omissions.is_empty() { return }
  <section class="omissions">
    <h3>
      "{@row_count.with_noun("row has", "rows have")} a person, date or note that won't be kept"
    </h3>
    <p class="muted">"Each specimen has that name already, and it stays as it was recorded."</p>
    <LongTable table={@table} label="What won't be kept"/>
  </section>
}

data Replacement is fields.Fields { name: Text, present: Text, new: Text }

fn area_row(change: AreaChange) -> Replacement {
  (name, present) = (change.present.name, particulars_of(change.present))
  now = change.new else return Replacement { name, present, new: "(dropped)" }
  renaming = if now.name == name { "" } else { "Named {now.name}. " }
  Replacement { name, present, new: "{renaming}{particulars_of(now)}" }
}

fn particulars_of(area: Area) -> Text {
  place = "In {area.lies_in else "no area"}"
  if area.other_names.is_empty() {
    place
  } else {
    "{place}. Also called {area.other_names.join("; ")}"
  }
}

fn locality_row(change: LocalityChange) -> Replacement {
  Replacement {
    name: change.present.wording,
    present: change.present.areas.join("; "),
    new: if change.new.is_empty() { "(dropped)" } else { change.new.join("; ") },
  }
}

view Replacements(rows: List<Replacement>, one: Str, many: Str, heading: Str) {
  live columns = [
    data_table.column("name", heading, cell_class: "wrap"),
    data_table.column("present", "Present", cell_class: "wrap"),
    data_table.column("new", "New", cell_class: "wrap"),
  ]
  live table = data_table.table(rows.sorted_by(it => it.name), it => it.name, @columns)

  if rows.is_empty() { return }
  <section>
    <h3>"{rows.size.with_noun(one, many)} would be changed or dropped"</h3>
    <p class="muted">"The file replaces the whole list."</p>
    <LongTable table={@table} label="Changed {many}"/>
  </section>
}

view LongTable<T: fields.Fields + Owned + Copy>(table: data_table.table<T>, label: Str) {
  if table.records.size > 10 { <data_table.Search table={table} label="Search: {label}"/> }
  <data_table.Table table={table} label={label} style.max-height="18rem"/>
  if table.page_count > 1 { <data_table.Footer table={table} label="Pages: {label}"/> }
}
