// What the page has to say about an old species' marks.
import unicode
import ./areas { AreaList }
import ./changes { links_from }
import ./checklist { Species, begins_with_words, share_genus }
import ./concordance { Concordance, Synonym }
import ./doubtful_entries { doubtful_entries }
import ./marks { Mark, Pair, contradict }

pub type Finding =
  | contradiction(Mark, Mark)
  | against_synonym(Mark)
  | missing_species(Text)
  | synonym_overruled(Text)
  // The old species is recorded in these areas, and none of its successors is.
  | range_lost(List<Text>)
  // A species that's said to lie within the old one is recorded where the old one isn't.
  | range_gained(name: Text, areas: List<Text>)
  // Nothing leads to this revised species, which could have been split from the old one.
  | newcomer(Text)
  // A split's candidate has these doubtful entries in its range.
  | doubtful_range(name: Text, entries: List<Text>)
  // This synonym is of no old species, but its old name begins with this one's.
  | unused_synonym(Synonym)

// A fault in the marks holds back every suggestion for the species, and so does a doubtful range.
// Any other finding is only worth a look.
pub fn Finding.is_fault(self) -> Bool {
  self is :contradiction(_, _) | :against_synonym(_) | :missing_species(_)
}

pub fn Finding.doubtful_entries(self) -> List<Text> {
  if self is :doubtful_range(_, entries) { entries } else { [] }
}

pub fn findings_for(
  concordance: Concordance,
  species: Species,
  newcomers: [Species],
  unused: [UnusedSynonym],
) -> List<Finding> {
  own = concordance.marks.filter(mark => mark.pair.from == species.name)
  var found = own.flat_map(mark => findings_on(concordance, species, mark))

  links = links_from(concordance, species.name)
  successors =
    concordance.successions(species.name).filter_map(it => concordance.revised.get(it.pair.to))
  lost = areas_lost(concordance.area_list, species, successors)
  if links.all(link => link.relation is not none) and not lost.is_empty() {
    found.push(:range_lost(lost))
  }

  if successors.size > 1 {
    for candidate in successors {
      entries = doubtful_entries(concordance, candidate)
      if not entries.is_empty() { found.push(:doubtful_range(candidate.name, entries)) }
    }
  }

  for other in newcomers_near(concordance, species, newcomers) { found.push(:newcomer(other.name)) }
  for one in unused_for(species.name, unused) { found.push(:unused_synonym(one.synonym)) }

  found.sorted_by(finding => not finding.is_fault())
}

fn findings_on(concordance: Concordance, species: Species, mark: Mark) -> List<Finding> {
  to = mark.pair.to
  if mark.relation == :unrelated {
    is_stated = concordance.synonyms.any(synonym => synonym.pair == mark.pair)
    return if is_stated { [:synonym_overruled(to)] } else { [] }
  }

  var found = List<Finding>()
  for other in concordance.marks.filter(it => contradict(mark, it)) {
    // Two marks on the same species would otherwise be reported from each side.
    if other.pair.from != species.name or to <= other.pair.to {
      found.push(:contradiction(mark, other))
    }
  }

  if mark.relation.takes_all_of_old() and concordance.is_stated_in_part(mark.pair) {
    found.push(:against_synonym(mark))
  }

  successor = concordance.revised.get(to) else return found + [:missing_species(to)]
  gained = areas_lost(concordance.area_list, successor, [species])
  if mark.relation.takes_all_of_revised() and not gained.is_empty() {
    found.push(:range_gained(to, gained))
  }

  found
}

// Nothing is known to be lost if one of the heirs has no recorded range. If the heirs have only
// parts of an area, what's lost is the rest of it, such as "Scotland outside Fife".
fn areas_lost(list: AreaList, species: Species, heirs: [Species]) -> List<Text> {
  if heirs.is_empty() or heirs.any(heir => heir.range.is_empty()) { return [] }
  species.range.filter(area => not heirs.any(heir => list.covers(heir.range, area))).map(area => {
    parts = heirs.flat_map(heir => heir.range.filter(entry => list.lies_within(entry, area)))
    if parts.is_empty() { area } else { "{area} outside {Set.of(parts).keys().join(" and ")}" }
  })
}

// The revised species that nothing leads to, once the links that were set aside are left out.
pub fn newcomers_in(concordance: Concordance) -> List<Species> {
  old_names = Set.of(concordance.old_list.species.map(species => species.name))
  relations = Map.of(concordance.marks, mark => (mark.pair, mark.relation))
  pairs = old_names.keys().map(name => Pair { from: name, to: name })
    + concordance.synonyms.map(synonym => synonym.pair)
    + concordance.own_links
    + relations.keys()

  standing = pairs.filter(pair => old_names.has(pair.from) and relations.get(pair) != :unrelated)
  reached = Set.of(standing.map(pair => pair.to))
  concordance.revised.species.filter(species => not reached.has(species.name))
}

// Those that may share this species' genus and range, and haven't been marked unrelated to it.
fn newcomers_near(
  concordance: Concordance,
  species: Species,
  newcomers: [Species],
) -> List<Species> {
  relatives = concordance.leads(species.name) + [species.name]
  own = concordance.marks.filter(mark => mark.pair.from == species.name)
  newcomers.filter(other => {
    relatives.any(name => share_genus(name, other.name))
      and may_meet(concordance.area_list, species, other)
      and not own.any(mark => mark.pair.to == other.name)
  })
}

fn may_meet(list: AreaList, a: Species, b: Species) -> Bool {
  a.range.is_empty() or b.range.is_empty() or a.range.any(area => list.touches(b.range, area))
}

// A synonym whose old name isn't in the old checklist. `name_key` is that name without its
// capitals.
pub data UnusedSynonym { synonym: Synonym, name_key: Text }

pub fn unused_synonyms_in(concordance: Concordance) -> List<UnusedSynonym> {
  claim every synonym in concordance.synonyms {
    concordance.old_list.has(synonym.pair.from)
      or result.has(UnusedSynonym { synonym, name_key: unicode.name_key(synonym.pair.from) })
  }

  old_names = Set.of(concordance.old_list.species.map(species => species.name))
  concordance.synonyms
    .filter(synonym => not old_names.has(synonym.pair.from))
    .map(synonym => UnusedSynonym { synonym, name_key: unicode.name_key(synonym.pair.from) })
}

// Those that may be about this species, as "Bembex alba Li, 1901" may be about Bembex alba.
fn unused_for(name: Str, unused: [UnusedSynonym]) -> List<UnusedSynonym> {
  key = unicode.name_key(name)
  unused.filter(one => begins_with_words(one.name_key, key))
}

// Whether anything says that some of the pair's old species goes under another name.
spec fn is_stated_split(concordance: Concordance, pair: Pair) -> Bool {
  leads_elsewhere(concordance, pair)
    or has_unused_synonym(concordance, pair.from)
    or any synonym in concordance.synonyms { synonym.pair == pair and synonym.is_in_part }
}

// Whether a synonym of no old species begins with this name, in any capitals.
spec fn has_unused_synonym(concordance: Concordance, name: Str) -> Bool {
  any synonym in concordance.synonyms {
    not concordance.old_list.has(synonym.pair.from)
      and begins_with_words(unicode.name_key(synonym.pair.from), unicode.name_key(name))
  }
}

spec fn leads_elsewhere(concordance: Concordance, pair: Pair) -> Bool {
  (concordance.revised.has(pair.from) and pair.to != pair.from)
    or (any synonym in concordance.synonyms {
      synonym.pair.from == pair.from and synonym.pair.to != pair.to
    })
    or any link in concordance.own_links { link.from == pair.from and link.to != pair.to }
}

spec fn is_unmarked(concordance: Concordance, name: Str) -> Bool {
  every mark in concordance.marks { mark.pair.from != name }
}

// A pair is skipped if it has stopped being plain since the manager agreed to it.
pub fn mark_plain_pairs(edit concordance: Concordance, agreed: [Pair]) {
  claim every mark in (old concordance).marks { concordance.marks.has(mark) }
  claim every mark in concordance.marks {
    if not (old concordance).marks.has(mark) {
      agreed.has(mark.pair)
        and mark.relation == :equal
        and is_unmarked(old concordance, mark.pair.from)
        and not is_stated_split(old concordance, mark.pair)
    }
  }

  for pair in plain_pairs(concordance).filter(plain => agreed.has(plain)) {
    concordance.set_mark(pair, :equal)
  }
}

// The unmarked pairs that show no sign of a split or a merger, which the manager may want to mark
// as equal all at once.
pub fn plain_pairs(concordance: Concordance) -> List<Pair> {
  claim every pair in result {
    is_unmarked(concordance, pair.from) and not is_stated_split(concordance, pair)
  }

  var arrivals = Map<Text, Int>(), lone = List<(Species, Pair)>()
  for species in concordance.old_list.species {
    invariant every entry in lone {
      is_unmarked(concordance, entry.1.from) and not leads_elsewhere(concordance, entry.1)
    }

    links = links_from(concordance, species.name)
    for link in links { arrivals.get_or_insert(link.pair.to, 0) += 1 }
    if links is [link] and link.relation is none { lone.push((species, link.pair)) }
  }

  (newcomers, unused) = (newcomers_in(concordance), unused_synonyms_in(concordance))
  lone
    .filter(((species, pair)) => {
      arrivals[pair.to] == 1
        and not concordance.is_stated_in_part(pair)
        and unused_for(pair.from, unused).is_empty()
        and has_one_range(concordance, pair)
        and newcomers_near(concordance, species, newcomers).is_empty()
    })
    .map(((_, pair)) => pair)
}

fn has_one_range(concordance: Concordance, pair: Pair) -> Bool {
  concordance.old_list.get(pair.from) is some(was)
    and concordance.revised.get(pair.to) is some(now)
    and concordance.area_list.is_same_range(was.range, now.range)
}
