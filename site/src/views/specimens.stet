// The screen with the whole register.
import fields
import extra/data_table { DataTable }
import ../files/writing { write_specimens }
import ../navigation
import ../phrases { locality_of }
import ../rules/plan { Case, Stage }
import ../state
import ./beetle { Beetle }
import ./download_button { DownloadButton, download }

data Line is fields.Fields {
  number: Text,
  old_name: Text,
  locality: Text,
  drawer: Text,
  revised_name: Text,
  stage: Stage,
  is_superseded: Bool,
}

fn line_for(case: Case) -> Line {
  Line {
    number: case.specimen.number,
    old_name: case.specimen.old_name(),
    locality: locality_of(case.specimen, case.areas),
    drawer: case.specimen.drawer,
    revised_name: case.status.revised_name() else "",
    stage: case.status.stage(),
    is_superseded: case.is_superseded(),
  }
}

pub view Specimens() {
  var shows_only_superseded = false
  live lines = state.cases.map(line_for)
  live superseded = @lines.filter(line => line.is_superseded)
  live shown = if @shows_only_superseded and not @superseded.is_empty() {
    @superseded
  } else {
    @lines
  }

  live stages =
    state.stages.map(stage => data_table.FilterOption { value: stage.name, label: stage.label })
  live columns = [
    data_table.column("number", "Number"),
    data_table.column("old_name", "Old name", filter: true),
    data_table.column("locality", "Locality", cell_class: "wrap"),
    data_table.column("drawer", "Drawer", filter: true),
    data_table.column("revised_name", "Revised name"),
    data_table.column("stage", "Status", options: @stages),
  ]
  live table = data_table.table(@shown, line => line.number, @columns)

  <header class="screen-head">
    <hgroup>
      <h2>"Register of specimens"</h2>
      <p>
        "Every specimen keeps its number and its earlier identifications. Open one to see them."
      </p>
    </hgroup>
    <DownloadButton on.click={download("specimens.csv", write_specimens(state.cases))}/>
  </header>
  <div class="sheet">
    <DataTable table={@table} label="Specimens" empty="Load some specimens under Sources.">
      view filters() {
        if not @superseded.is_empty() {
          <label>
            <input type="checkbox" checked={edit @shows_only_superseded}/>
            "Only names that no longer hold ({@superseded.size})"
          </label>
        }
      }
      view cell(line, field) {
        match field {
          "number" => <button
            class="link catalog-number"
            on.click={navigation.open_specimen(line.number)}
          >
            {line.number}
          </button>
          "old_name" => <span class="with-beetle">
            <Beetle old_name={line.old_name}/><i>{line.old_name}</i>
          </span>
          "revised_name" => <i>{line.revised_name}</i>
          "stage" => <span class="stage stage-{line.stage.name}">{line.stage.label}</span>
          else => "{@table.cell_text(line, field)}"
        }
      }
    </DataTable>
  </div>
}
