// The list of areas, and the form for one of them.
import fields
import icons { Icon }
import extra/data_table
import widgets/combobox
import ../files/places { AreaEntry }
import ../files/writing { write_areas }
import ../rules/areas { Area }
import ../state
import ./area_field { areas_to_offer }
import ./download_button { DownloadButton, download }
import ./place_list { EntryDialog, ListHead, RowButtons, searchable }

// `replaced` is the listed area that's being changed, and is none for a new one.
data Opened { replaced: Text? = none, entry: AreaEntry = AreaEntry {} }

data Line is fields.Fields { name: Text, lies_in: Text, also_called: Text, searched: Text }

fn line_for(area: Area) -> Line {
  lies_in = area.lies_in else ""
  Line {
    name: area.name,
    lies_in,
    also_called: area.other_names.join("; "),
    searched: searchable([area.name, lies_in] + area.other_names),
  }
}

fn Line.opened(self) -> Opened {
  Opened {
    replaced: @name,
    entry: AreaEntry { name: @name, lies_in: @lies_in, also_called: @also_called },
  }
}

pub view Areas() {
  var opened: Opened? = none
  live lines = state.concordance.area_list.areas.map(line_for)
  live columns = [
    data_table.column("name", "Area", cell_class: "wrap", also_shows: ["searched"]),
    data_table.column("lies_in", "Lies in", cell_class: "wrap"),
    data_table.column("also_called", "Also called", cell_class: "wrap"),
    data_table.actions_column("Change or remove", width: 88),
  ]
  live table = data_table.table(@lines, line => line.name, @columns, default_sort: "name")

  <section class="areas sheet" aria-label="Areas">
    <ListHead
      title="Areas"
      advice="A species is recorded in all the areas inside its range, and isn't ruled out of those around it."
    >
      <DownloadButton
        aria-label="Download CSV: Areas"
        on.click={download("areas.csv", write_areas(state.concordance.area_list))}
      />
      <button on.click={@opened = Opened {}}><Icon name={icons.plus}/>"Add an area"</button>
    </ListHead>
    <Unlisted on.pick={@opened = Opened { entry: AreaEntry { name: value } }}/>
    <data_table.Search table={@table} label="Search the areas"/>
    <data_table.Table table={@table} label="Areas" empty="No areas are listed yet.">
      view cell(line, field) {
        if field is "name" | "lies_in" | "also_called" {
          "{@table.cell_text(line, field)}"
        } else {
          <RowButtons
            name="the area {line.name}"
            on.edit={@opened = line.opened()}
            on.remove={state.remove_area(line.name)}
          />
        }
      }
    </data_table.Table>
    <data_table.Footer table={@table} label="Pages: Areas"/>
  </section>
  if @opened is some(opened) { <AreaForm opened={opened} on.close={@opened = none}/> }
}

view Unlisted(on.pick: Text) {
  live unlisted = state.current.unlisted_areas()

  if @unlisted.is_empty() { return }
  <div class="unlisted alert warning">
    <div>
      <p>
        <strong>"{@unlisted.size.with_noun("area is", "areas are")} in use but not listed."</strong>
        " An unlisted area lies in nothing and contains nothing. Pick one to list it."
      </p>
      <div class="row">
        for area in @unlisted {
          <button class="small" aria-label="List {area}" on.click={on.pick(area)}>{area}</button>
        }
      </div>
    </div>
  </div>
}

view AreaForm(opened: Opened, on.close) {
  var entry = opened.entry
  var problem: Text? = none
  live offered = areas_to_offer(@entry.lies_in)

  fn save() {
    state.put_area(opened.replaced, @entry) catch refusal {
      @problem = refusal.message
      return
    }

    on.close()
  }

  <EntryDialog
    title={if opened.replaced is some(name) { "Change {name}" } else { "Add an area" }}
    problem={@problem}
    on.save={save()}
    on.close={on.close()}
  >
    <label>"Name" <input value={edit @entry.name}/></label>
    <label>
      "Lies in"
      <combobox.Combobox
        aria-label="Lies in"
        text={@entry.lies_in}
        options={@offered}
        on.input={@entry.lies_in = value}
        on.pick={@entry.lies_in = value}
      >
        view row(area) { {area} }
      </combobox.Combobox>
      <small>"One area, or none. It's listed too, if it isn't yet."</small>
    </label>
    <label>
      "Also called"
      <input aria-label="Also called" value={edit @entry.also_called}/>
      <small>
        "Put semicolons between several names. If you rename an area, its old name is added here if that's in use."
      </small>
    </label>
  </EntryDialog>
}
