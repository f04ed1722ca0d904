// The form in which an expert names a specimen.
import ../rules/checklist { Species }
import ../state

// What has been filled in, and not yet recorded.
pub data Draft { name: Text = "", note: Text = "" }

pub fn Draft.is_blank(self) -> Bool { @name.is_empty() and @note.is_blank() }

pub view DeterminationForm(number: Str, candidates: List<Species>, edit draft: Draft) {
  live others = state.concordance.revised.species.filter(species => not candidates.has(species))
  live is_complete =
    state.concordance.revised.has(@draft.name) and not state.signatures.expert.is_blank()

  fn record() {
    if not @is_complete { return }
    state.determine(number, @draft.name, @draft.note.trim())
    @draft = Draft {}
  }

  <form class="determination" on.submit={record()}>
    <h3>"An expert's determination"</h3>
    <div class="pair">
      <label>
        "Determined as"
        <select value={edit @draft.name}>
          <option value="">"Choose a species"</option>
          <Options label="Candidates" species={candidates}/>
          <Options label="Other revised species" species={@others}/>
        </select>
      </label>
      <label>
        "Determined by"
        <input value={state.signatures.expert} on.input={state.sign_as_expert(value)}/>
      </label>
    </div>
    <label>"What settled it (optional)" <input value={edit @draft.note}/></label>
    <footer>
      <button class="primary" disabled={not @is_complete}>"Record determination"</button>
    </footer>
  </form>
}

view Options(label: Str, species: List<Species>) {
  if species.is_empty() { return }
  <optgroup label={label}>
    for one in species { <option value={one.name}>{one.name}</option> }
  </optgroup>
}
