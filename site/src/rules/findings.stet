// What the page has to say about an old species' marks.
import ./areas { AreaList }
import ./changes { links_from }
import ./checklist { Species }
import ./concordance { Concordance, Synonym }
import ./doubtful_entries { doubtful_entries }
import ./marks { Mark, contradict }
import ./newcomers { newcomers_in, newcomers_near }
import ./unused_synonyms { UnusedSynonym, unused_for, unused_synonyms_in }

pub type Finding =
  | contradiction(Mark, Mark)
  | against_synonym(Mark)
  | missing_species(Text)
  | synonym_overruled(Text)
  // The old species is recorded in these areas, and none of its successors is.
  | range_lost(List<Text>)
  // A species that's said to lie within the old one is recorded where the old one isn't.
  | range_gained(name: Text, areas: List<Text>)
  // Nothing leads to this revised species, which could have been split from the old one.
  | newcomer(Text)
  // A split's candidate has these doubtful entries in its range.
  | doubtful_range(name: Text, entries: List<Text>)
  // This synonym is of no old species, but its old name begins with this one's.
  | unused_synonym(Synonym)

// A fault in the marks holds back every suggestion for the species, and so does a doubtful range.
// Any other finding is only worth a look.
pub fn Finding.is_fault(self) -> Bool {
  self is :contradiction(_, _) | :against_synonym(_) | :missing_species(_)
}

pub fn Finding.doubtful_entries(self) -> List<Text> {
  if self is :doubtful_range(_, entries) { entries } else { [] }
}

// Has each old species that there's anything to say about, under its name.
pub fn findings_in(concordance: Concordance) -> Map<Text, List<Finding>> {
  // These go through the whole project, so they're worked out once, and not for each species.
  (newcomers, unused) = (newcomers_in(concordance), unused_synonyms_in(concordance))

  var by_species = Map<Text, List<Finding>>()
  for species in concordance.old_list.species {
    found = findings_for(concordance, species, newcomers, unused)
    if not found.is_empty() { by_species[species.name] = found }
  }

  by_species
}

fn findings_for(
  concordance: Concordance,
  species: Species,
  newcomers: [Species],
  unused: [UnusedSynonym],
) -> List<Finding> {
  own = concordance.marks.filter(mark => mark.pair.from == species.name)
  var found = own.flat_map(mark => findings_on(concordance, species, mark))

  links = links_from(concordance, species.name)
  successors =
    concordance.successions(species.name).filter_map(it => concordance.revised.get(it.pair.to))
  lost = areas_lost(concordance.area_list, species, successors)
  if links.all(link => link.relation is not none) and not lost.is_empty() {
    found.push(:range_lost(lost))
  }

  if successors.size > 1 {
    for candidate in successors {
      entries = doubtful_entries(concordance, candidate)
      if not entries.is_empty() { found.push(:doubtful_range(candidate.name, entries)) }
    }
  }

  for other in newcomers_near(concordance, species, newcomers) { found.push(:newcomer(other.name)) }
  for one in unused_for(species.name, unused) { found.push(:unused_synonym(one.synonym)) }

  found.sorted_by(finding => not finding.is_fault())
}

fn findings_on(concordance: Concordance, species: Species, mark: Mark) -> List<Finding> {
  to = mark.pair.to
  if mark.relation == :unrelated {
    is_stated = concordance.synonyms.any(synonym => synonym.pair == mark.pair)
    return if is_stated { [:synonym_overruled(to)] } else { [] }
  }

  var found = List<Finding>()
  for other in concordance.marks.filter(it => contradict(mark, it)) {
    // Two marks on the same species would otherwise be reported from each side.
    if other.pair.from != species.name or to <= other.pair.to {
      found.push(:contradiction(mark, other))
    }
  }

  if mark.relation.takes_all_of_old() and concordance.is_stated_in_part(mark.pair) {
    found.push(:against_synonym(mark))
  }

  successor = concordance.revised.get(to) else return found + [:missing_species(to)]
  gained = areas_lost(concordance.area_list, successor, [species])
  if mark.relation.takes_all_of_revised() and not gained.is_empty() {
    found.push(:range_gained(to, gained))
  }

  found
}

// Nothing is known to be lost if one of the heirs has no recorded range. If the heirs have only
// parts of an area, what's lost is the rest of it, such as "Scotland outside Fife".
fn areas_lost(list: AreaList, species: Species, heirs: [Species]) -> List<Text> {
  if heirs.is_empty() or heirs.any(heir => heir.range.is_empty()) { return [] }
  species.range.filter(area => not heirs.any(heir => list.covers(heir.range, area))).map(area => {
    parts = heirs.flat_map(heir => heir.range.filter(entry => list.lies_within(entry, area)))
    if parts.is_empty() { area } else { "{area} outside {Set.of(parts).keys().join(" and ")}" }
  })
}
