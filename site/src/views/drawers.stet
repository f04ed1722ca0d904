// The screen of drawer moves.
import fields
import extra/data_table
import widgets/toasts
import ../files/writing { write_moves }
import ../rules/moves { Move }
import ../state
import ./cabinet { Cabinet, drawer_label }
import ./download_button { DownloadButton, download }

pub view Drawers() {
  var shows_after = false

  <header class="screen-head">
    <hgroup>
      <h2>"Drawer moves"</h2>
      <p>
        "A specimen moves to its species' drawer once its name is settled. Until then it stays where it is."
      </p>
    </hgroup>
    <DownloadButton
      disabled={state.pending_moves.is_empty()}
      on.click={download("moves.csv", write_moves(state.pending_moves))}
    />
  </header>
  <div class="drawers">
    if not state.cases.is_empty() {
      <div class="stack screen-only">
        <div class="row">
          <div class="segmented" role="group" aria-label="Show the drawers">
            <button aria-pressed={not @shows_after} on.click={@shows_after = false}>"Now"</button>
            <button aria-pressed={@shows_after} on.click={@shows_after = true}>
              "After the moves"
            </button>
          </div>
          <span class="key moving end">"To move"</span>
          <span class="key needs-expert">"For an expert"</span>
        </div>
        <Cabinet shows_after={@shows_after}/>
      </div>
    }
    <div class="stack"><MoveTable/><HomeTable/></div>
  </div>
}

view MoveTable() {
  live columns = [
    data_table.column("name", "Specimens", cell_class: "wrap"),
    data_table.column("from", "From"),
    data_table.column("to", "To"),
    data_table.actions_column("Record", width: 130),
  ]
  live table = data_table.table(
    state.pending_moves,
    move => "{move.name}→{move.from}",
    @columns,
    default_sort: "from",
  )

  <section class="moves sheet">
    <h3>"To move"</h3>
    <data_table.Table table={@table} label="Moves" empty="There's nothing to move.">
      view cell(move, field) {
        match field {
          "name" => <div><i>{move.name}</i><Numbers numbers={move.numbers}/></div>
          "actions" => <button
            class="small"
            aria-label="Record move of {move.name} from {drawer_label(move.from)}"
            on.click={make(move)}
          >
            "Record move"
          </button>
          else => "{@table.cell_text(move, field)}"
        }
      }
    </data_table.Table>
    if @table.page_count > 1 { <data_table.Footer table={@table}/> }
  </section>
}

view Numbers(numbers: List<Text>) {
  <small>
    for at, number in numbers key number {
      if at > 0 { ", " }
      <span class="specimen-number">{number}</span>
    }
  </small>
}

action make(move: Move) {
  overlap if running

  state.make_move(move)
  notice = "{move.numbers.size.with_noun("specimen is", "specimens are")} now in drawer {move.to}."
  if await toasts.show_with_button(notice, "Put back") {
    state.make_move(Move { ..move, from: move.to, to: move.from })
  }
}

data Home is fields.Fields { name: Text, specimens: Int, drawer: Text }

view HomeTable() {
  live named = state.cases.filter_map(case => case.status.revised_name())
  live homes = state.concordance.revised.species.map(it => Home {
    name: it.name,
    specimens: @named.count(name => name == it.name),
    drawer: it.drawer,
  })

  live homeless = @homes.filter(home => home.drawer.is_empty()).sum(home => home.specimens)
  live columns = [
    data_table.column("name", "Revised species"),
    data_table.column("specimens", "Named"),
    data_table.column("drawer", "Drawer"),
  ]
  live table = data_table.table(@homes, home => home.name, @columns)

  <section class="homes sheet screen-only">
    <h3>"Where each species belongs"</h3>
    if @homeless > 0 {
      <p class="alert warning">
        "{@homeless.with_noun("named specimen has", "named specimens have")} no drawer to go to."
      </p>
    }
    <data_table.Table
      table={@table}
      label="Drawers of the revised species"
      empty="The revised checklist is empty."
      cards={false}
      style.max-height="20rem"
    >
      view cell(home, field) {
        match field {
          "name" => <i>{home.name}</i>
          "drawer" => <input
            aria-label="Drawer for {home.name}"
            value={home.drawer}
            on.change={state.set_drawer(home.name, value)}
          />
          else => "{home.specimens}"
        }
      }
    </data_table.Table>
    if @table.page_count > 1 { <data_table.Footer table={@table}/> }
  </section>
}
