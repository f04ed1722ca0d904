// The form in which an expert names a specimen.
import ../rules/checklist { Species }
import ../state

pub view DeterminationForm(number: Str, candidates: List<Species>) {
  var name = ""
  var note = ""
  live others = state.concordance.revised.species.filter(species => not candidates.has(species))
  live is_complete = state.concordance.revised.has(@name) and not state.signatures.expert.is_blank()

  fn record() {
    if not @is_complete { return }
    state.determine(number, @name, @note.trim())
    (@name, @note) = ("", "")
  }

  <form class="determination" on.submit={record()}>
    <h3>"An expert's determination"</h3>
    <div class="pair">
      <label>
        "Determined as"
        <select value={edit @name}>
          <option value="">"Choose a species"</option>
          <Options label="Candidates" species={candidates}/>
          <Options label="Other revised species" species={@others}/>
        </select>
      </label>
      <label>
        "Determined by"
        <input value={state.signatures.expert} on.input={state.sign_as_expert(value)}/>
      </label>
    </div>
    <label>"What settled it (optional)" <input value={edit @note}/></label>
    <footer>
      <button class="primary" disabled={not @is_complete}>"Record determination"</button>
    </footer>
  </form>
}

view Options(label: Str, species: List<Species>) {
  if species.is_empty() { return }
  <optgroup label={label}>
    for one in species { <option value={one.name}>{one.name}</option> }
  </optgroup>
}
