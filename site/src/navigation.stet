// What the person is looking at.
import ./state

pub table Screen | label: Str {
  names          | "Names"
  labels         | "Labels"
  drawers        | "Drawers"
  examination    | "Examination"
  register       | "Register"
  places         | "Places"
  sources        | "Sources"
}

pub var screen = Screen.names
var chosen_species = ""
var open_number: Text? = none

pub live open_case = state.cases.first_where(case => case.specimen.number == @open_number)

// The old species that's open, which is the first until another is chosen.
pub live species =
  state.concordance.old_list.get(@chosen_species) else state.concordance.old_list.species.first()

pub fn show(chosen: Screen) { @screen = chosen }

pub fn open_species(name: Str) {
  @chosen_species = name

  // On a narrow screen the species opens under the checklists, where it would be missed.
  if Window.matches_media("(max-width: 60rem)") { Window.scroll_to("species") }
}

pub fn open_specimen(number: Str) { @open_number = number }

pub fn close_specimen() { @open_number = none }
