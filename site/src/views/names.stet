// The screen on which the two checklists are related.
import ../navigation
import ./alignment { Alignment }
import ./species_panel { SpeciesPanel }

pub view Names() {
  <div class="names">
    <Alignment/>
    <div id="species">
      if navigation.species is some(species) {
        <SpeciesPanel key={species.name} species={species}/>
      }
    </div>
  </div>
}
