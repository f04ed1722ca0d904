// A newcomer is a revised species that nothing leads to. It may come from a split that nobody has
// stated.
import ./areas { AreaList }
import ./checklist { Species, share_genus }
import ./concordance { Concordance }
import ./marks { Pair }

// A link that has been set aside leads nowhere.
pub fn newcomers_in(concordance: Concordance) -> List<Species> {
  old_names = Set.of(concordance.old_list.species.map(species => species.name))
  relations = Map.of(concordance.marks, mark => (mark.pair, mark.relation))
  pairs = old_names.keys().map(name => Pair { from: name, to: name })
    + concordance.synonyms.map(synonym => synonym.pair)
    + concordance.own_links
    + relations.keys()

  standing = pairs.filter(pair => old_names.has(pair.from) and relations.get(pair) != :unrelated)
  reached = Set.of(standing.map(pair => pair.to))
  concordance.revised.species.filter(species => not reached.has(species.name))
}

// Those that may share this species' genus and range, and haven't been marked unrelated to it.
pub fn newcomers_near(
  concordance: Concordance,
  species: Species,
  newcomers: [Species],
) -> List<Species> {
  relatives = concordance.leads(species.name) + [species.name]
  own = concordance.marks.filter(mark => mark.pair.from == species.name)
  newcomers.filter(other => {
    relatives.any(name => share_genus(name, other.name))
      and may_meet(concordance.area_list, species, other)
      and not own.any(mark => mark.pair.to == other.name)
  })
}

fn may_meet(list: AreaList, a: Species, b: Species) -> Bool {
  a.range.is_empty() or b.range.is_empty() or a.range.any(area => list.touches(b.range, area))
}
