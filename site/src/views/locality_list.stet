// The list of wordings, and the form that settles one.
import fields
import icons { Icon }
import extra/data_table
import ../files/writing { write_localities }
import ../rules/localities { Locality }
import ../rules/wordings { Wording }
import ../state
import ./area_field { AreaField, not_added, with_typed }
import ./download_button { DownloadButton, download }
import ./place_list { EntryDialog, ListHead, RowButtons, searchable }

data Line is fields.Fields {
  text: Text,
  count: Int,
  split_count: Int,
  areas: Text,
  offer: Text,
  searched: Text,
}

fn line_for(wording: Wording) -> Line {
  Line {
    text: wording.text,
    count: wording.count,
    split_count: wording.split_count,
    areas: wording.areas.join(" or "),
    offer: wording.offer else "",
    searched: searchable([wording.text] + wording.areas),
  }
}

pub view Localities() {
  // This is blank for a new wording.
  var opened: Text? = none
  live wordings = state.current.wordings()
  live offers = @wordings.filter_map(it => Locality { wording: it.text, areas: [try it.offer] })
  live lines = @wordings.map(line_for)
  live columns = [
    data_table.column("text", "Locality", cell_class: "wrap", also_shows: ["searched"]),
    data_table.column("count", "Specimens", numeric: true, searchable: false),
    data_table.column("split_count", "Of splits", numeric: true, searchable: false),
    data_table.column("areas", "Areas", cell_class: "wrap"),
    data_table.actions_column("Settle, change or remove", width: 96),
  ]
  live table = data_table.table(@lines, line => line.text, @columns)

  <section class="localities sheet" aria-label="Localities">
    <ListHead
      title="Localities"
      advice="Settle a wording once, for every specimen that has it and no areas of its own."
    >
      <DownloadButton
        aria-label="Download CSV: Localities"
        on.click={download("localities.csv", write_localities(@wordings))}
      />
      <button on.click={@opened = ""}><Icon name={icons.plus}/>"Add a wording"</button>
      if not @offers.is_empty() {
        <button class="primary" on.click={state.take_offers(@offers)}>
          if @offers.size == 1 {
            "Take the offer"
          } else {
            "Take all {@offers.size.with_commas()} offers"
          }
        </button>
      }
    </ListHead>
    <data_table.Search table={@table} label="Search the localities"/>
    <data_table.Table
      table={@table}
      label="Localities"
      empty="No specimen needs a wording settled."
    >
      view cell(line, field) {
        match field {
          "areas" if line.areas.is_empty() => <Offer line={line}/>
          "actions" => if line.areas.is_empty() {
            <button class="small" aria-label="Settle {line.text}" on.click={@opened = line.text}>
              "Settle…"
            </button>
          } else {
            <RowButtons
              name="the wording {line.text}"
              on.edit={@opened = line.text}
              on.remove={state.unsettle(line.text)}
            />
          }
          else => "{@table.cell_text(line, field)}"
        }
      }
    </data_table.Table>
    <data_table.Footer table={@table} label="Pages: Localities"/>
  </section>
  if @opened is some(opened) {
    <LocalityForm opened={opened} on.close={@opened = none}/>
  }
}

view Offer(line: Line) {
  if line.offer.is_empty() {
    <span class="muted">"Unsettled"</span>
  } else {
    <button
      class="offer small"
      aria-label="Take {line.offer} for {line.text}"
      on.click={state.take_offers([Locality { wording: line.text, areas: [line.offer] }])}
    >
      "Take {line.offer}"
    </button>
  }
}

view LocalityForm(opened: Text, on.close) {
  var wording = opened
  var areas = state.concordance.localities.areas_for(opened)
  var typed = ""
  var problem: Text? = none

  // An unsettled wording is only what its specimens say.
  var is_rewordable = opened.is_empty() or not @areas.is_empty()

  fn save() {
    meant = with_typed(@areas, @typed) else {
      @problem = not_added(@typed)
      return
    }

    state.put_locality(opened, @wording, meant) catch refusal {
      @problem = refusal.message
      return
    }

    on.close()
  }

  <EntryDialog
    title={if opened.is_empty() { "Add a wording" } else { "Settle “{opened}”" }}
    problem={@problem}
    on.save={save()}
    on.close={on.close()}
  >
    if @is_rewordable { <label>"Wording" <input value={edit @wording}/></label> }
    <div class="meanings">
      <span>"Areas that it could mean"</span>
      <AreaField
        label="Areas that it could mean"
        areas={@areas}
        typed={edit @typed}
        on.change={@areas = value}
      />
      <small class="muted">
        "If an area isn't offered here, add it to the list of areas first."
      </small>
    </div>
  </EntryDialog>
}
