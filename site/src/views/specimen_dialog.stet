// One specimen: the labels on its pin, the evidence for its name, and the form for an expert.
import icons { Icon }
import widgets/dialog
import ../navigation
import ../phrases { credit, explanation_of, locality_of, title_of }
import ../rules/checklist { Species }
import ../rules/place_names { place_key }
import ../rules/plan { Case }
import ../rules/ranges { fit }
import ../rules/register { Specimen }
import ../state
import ./area_field { AreaField, not_added, with_typed }
import ./beetle { Beetle }
import ./determination { DeterminationForm, Draft }

pub view SpecimenDialog(case: Case) {
  var draft = Draft {}
  var typed = ""

  // The text that was in the field for areas when it last kept this open.
  var refused: Text? = none
  live specimen = case.specimen
  live candidates = state.concordance.candidates(@specimen.old_name())

  action close() {
    skip if running

    areas = with_typed(@specimen.areas, @typed) else {
      @refused = @typed
      Window.scroll_into_view("unadded")
      return
    }

    if areas != @specimen.areas { state.set_areas(@specimen.number, areas) }
    if @draft.is_blank() or await wants_to_discard() { navigation.close_specimen() }
  }

  // A stray click outside doesn't close this, since that would lose an expert's notes.
  <dialog.AlertDialog class="specimen" aria-label="Specimen {@specimen.number}" on.close={close()}>
    <header>
      <h2>{@specimen.number}</h2>
      <span class="stage stage-{case.status.stage().name}">{case.status.stage().label}</span>
      <button class="ghost icon end" aria-label="Close" on.click={close()}>
        <Icon name={icons.x}/>
      </button>
    </header>
    <div class="sides">
      <PinnedLabels specimen={@specimen} areas={case.areas}/>
      <div class="stack">
        <Standing case={case}/>
        <div class="areas">
          <h3 class="eyebrow">"Areas that it may be from"</h3>
          <AreaField
            label="Areas that it may be from"
            areas={@specimen.areas}
            typed={edit @typed}
            on.change={state.set_areas(@specimen.number, value)}
          />
          if @refused == @typed {
            <p id="unadded" class="alert danger" role="alert">{not_added(@typed)}</p>
          }
          <p class="origin muted">{origin_of_areas(@specimen)}</p>
        </div>
        if @candidates.size > 1 and not case.areas.is_empty() {
          <Fits candidates={@candidates} areas={case.areas}/>
        }
        <DeterminationForm number={@specimen.number} candidates={@candidates} draft={edit @draft}/>
      </div>
    </div>
  </dialog.AlertDialog>
}

fn origin_of_areas(specimen: Specimen) -> Text {
  (own, wording) = (specimen.areas.join(" or "), "“{specimen.place}”")
  settled = state.concordance.localities.areas_for(specimen.place).join(" or ")
  match (own.is_empty(), settled.is_empty()) {
    (false, true) => "Its own areas apply: {own}."
    (false, false) => "Its own areas apply: {own}. Without them, {wording} would give it {settled}."
    (true, false) => "Its wording's areas apply: {settled}. {wording} is settled under Places."
    (true, true) if place_key(specimen.place).is_empty() =>
      "No areas apply, and it has no locality."
    (true, true) => "No areas apply. Give it its own, or settle {wording} under Places."
  }
}

fn wants_to_discard() -> Bool {
  await dialog.confirm(
    "Discard this determination?",
    detail: "The name or note that you've filled in hasn't been recorded.",
    accept: "Discard",
    decline: "Keep editing",
    is_destructive: true,
  )
}

// As on a real pin, each new label goes under the ones before it.
view PinnedLabels(specimen: Specimen, areas: List<Text>) {
  <div class="mount">
    <Beetle old_name={specimen.old_name()}/>
    <div class="slip">
      <span class="catalog-number">{specimen.number}</span>
      <span>{locality_of(specimen, areas)}</span>
      <small>{specimen.collected}</small>
    </div>
    <ol class="history" aria-label="Identifications, oldest first">
      for at, entry in specimen.history key at {
        <li class="slip" class.aged={entry.basis == :catalog}>
          <i>{entry.name}</i>
          <small>{credit(entry.by, entry.date)}</small>
          if entry.basis != :catalog { <small>"{entry.source}, {entry.basis.label}"</small> }
          if not entry.note.is_empty() { <small>{entry.note}</small> }
        </li>
      }
    </ol>
  </div>
}

view Standing(case: Case) {
  <p class="standing" role="status">
    match case.status {
      :relabeled(name) => <span>"It has its new label, as "<i>{name}</i>"."</span>
      :stands(name) => <span>"It's still "<i>{name}</i>", so it needs no new label."</span>
      :ready(name, basis) => <span>"It can be relabeled as "<i>{name}</i>", {basis.label}."</span>
      :examine(reason) => <span>
        <strong>"{title_of(reason)}. "</strong>{explanation_of(reason)}
      </span>
      :wait(:doubtful_range) => <span>
        "It waits on a doubtful range. See "<i>{case.specimen.old_name()}</i>" under Names."
      </span>
      :wait(_) => <span>
        "The marks for "<i>{case.specimen.old_name()}</i>" aren't settled yet."
      </span>
    }
  </p>
  if case.is_superseded() {
    <div class="superseded alert warning">
      <p>
        "It was named "
        <i>{case.specimen.latest().name}</i>
        " on grounds that no longer hold. That identification stays in its history."
      </p>
    </div>
  }
}

view Fits(candidates: List<Species>, areas: List<Text>) {
  <ul class="fits">
    for species in candidates {
      found = fit(state.concordance.area_list, species.range, areas)
      <li class.muted={found == :outside}><i>{species.name}</i>" "<span>{found.label}</span></li>
    }
  </ul>
}
