// The screen on which the two checklists are related.
import widgets/dialog
import ../navigation
import ../rules/plain_pairs { plain_pairs }
import ../state
import ./alignment { Alignment }
import ./species_panel { SpeciesPanel }

pub view Names() {
  if state.concordance.old_list.species.is_empty() or state.concordance.revised.species.is_empty() {
    <div class="empty">
      <p>"Load both checklists, and their names will be laid side by side here."</p>
      <button class="primary" on.click={navigation.show(:sources)}>"Go to Sources"</button>
    </div>
    return
  }

  if state.current.is_example {
    <p class="story">
      "A revised checklist of the beetles of Orrin has arrived, and the museum's drawers still follow the old one. Which specimens can be relabeled, and which need an expert?"
    </p>
  }
  <Reminder/>
  <div class="names">
    <Alignment/>
    <div id="species">
      if navigation.species is some(species) {
        <SpeciesPanel key={species.name} species={species}/>
      }
    </div>
  </div>
}

// Says how many marks and ranges are left to settle, and offers the quickest ways to go on.
view Reminder() {
  live held = state.concordance.old_list.species.filter(it => state.fate_for(it) is :held(_))
  live doubtful = @held.count(it => state.fate_for(it) is :held(:doubtful_range))
  live plain = plain_pairs(state.concordance)

  action mark_plain_pairs() {
    skip if running

    pairs = copy @plain
    question = "Mark {pairs.size.with_noun("pair", "pairs")} as equal?"
    detail = "Each is one old name and one revised name, with no other link and no change of range. Go on only if you know that the revision hasn't split them."
    if await dialog.confirm(question, detail: detail, accept: "Mark as equal") {
      state.mark_equal(pairs)
    }
  }

  if @held.is_empty() { return }
  <div class="reminder">
    <p>
      to_mark = @held.size - @doubtful
      if to_mark > 0 {
        <strong>"{to_mark.with_noun("old species needs", "old species need")} your marks."</strong>
        " Say how each relates to the revised names, and the labels follow. "
      }
      if @doubtful > 0 {
        <strong>"{@doubtful.with_noun("split waits", "splits wait")} on a doubtful range."</strong>
      }
    </p>
    if @held.first_where(it => it.name != navigation.species?.name) is some(next) {
      <button class="small" on.click={navigation.open_species(next.name)}>
        <span>"Go to "<i>{next.name}</i></span>
      </button>
    }
    if not @plain.is_empty() {
      <button class="small" on.click={mark_plain_pairs()}>
        "Mark {@plain.size.with_noun("plain pair", "plain pairs")} equal…"
      </button>
    }
  </div>
}
