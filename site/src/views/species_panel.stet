// One old species: its marks, and what follows from them.
import ../rules/changes { links_from }
import ../rules/checklist { Species }
import ../rules/fate { Fate }
import ../state
import ./beetle { Beetle }
import ./colors { color_of }
import ./finding_list { FindingList }
import ./link_editor { AddLink, LinkEditor }
import ./outcomes { Outcomes }
import ./range_map { RangeMap }

pub view SpeciesPanel(species: Species) {
  var lit_areas = List<Text>()
  live cases = state.cases.filter(case => case.specimen.old_name() == species.name)
  live links = links_from(state.concordance, species.name)
  live outcome = state.fate_for(species)

  <article class="panel sheet">
    <header>
      <Beetle old_name={species.name}/>
      <div>
        <h2><i>{species.name}</i>" "<small>{species.author}</small></h2>
        <p class="fate" role="status"><FateSentence outcome={@outcome}/></p>
      </div>
    </header>
    <div class="halves">
      <div class="stack">
        for link in @links key link.pair.to {
          <LinkEditor link={link} color={color_of(@links, link.pair.to)}/>
        }
        <FindingList species={species}/>
        <AddLink name={species.name} links={@links}/>
      </div>
      if not state.current.atlas.regions.is_empty() {
        <RangeMap links={@links} cases={@cases} lit_areas={@lit_areas}/>
      }
    </div>
    <Outcomes links={@links} cases={@cases} on.point={@lit_areas = value}/>
  </article>
}

view FateSentence(outcome: Fate) {
  match outcome {
    :whole(heir) => <span>
      "All of it goes to "<i>{heir.name}</i>", wherever it was collected."
    </span>
    :split(
      candidates
    ) => "Split among {candidates.size} species. A specimen gets a name only if exactly one of them fits its locality."
    :part_unnamed(heir) => <span>
      "Only part of it goes to "
      <i>{heir.name}</i>
      ". Link the species that takes the rest, or every specimen needs an expert."
    </span>
    :no_successor => "No revised species is linked to it, so its specimens need an expert."
    :not_listed => "It isn't in the old checklist."
    :held(
      :unmarked
    ) => "Mark each link below. Until then its specimens wait, even where the name is the same."
    :held(
      :doubtful_range
    ) => "Its specimens wait, since a candidate's range has an entry that may not be an area. Mend the range, or accept the entry below."
    :held(_) => "Its specimens wait until the marks are mended."
  }
}
