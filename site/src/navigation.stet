// What the person is looking at.
import ./state

var chosen_species = ""

// The old species that's open, which is the first until another is chosen.
pub live species =
  state.concordance.old_list.get(@chosen_species) else state.concordance.old_list.species.first()

pub fn open_species(name: Str) {
  @chosen_species = name

  // On a narrow screen the species opens under the checklists, where it would be missed.
  if Window.matches_media("(max-width: 60rem)") { Window.scroll_to("species") }
}
