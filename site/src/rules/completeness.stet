// When a name has to be suggested. A page that suggested nothing would keep every claim in
// guarantees.stet, and these rule that out.
import ./concordance { Concordance }
import ./fate { fate_of }
import ./guarantees { is_recorded_only_elsewhere, is_recorded_throughout, is_successor }
import ./marks { Mark, Pair, contradict }
import ./ranges { fits_alone }
import ./verdict { verdict_for }

spec fn is_marked(concordance: Concordance, from: Str, to: Str) -> Bool {
  any mark in concordance.marks { mark.pair.from == from and mark.pair.to == to }
}

// The same name, every stated synonym and each of the manager's own links has a mark.
spec fn is_fully_marked(concordance: Concordance, name: Str) -> Bool {
  (not concordance.revised.has(name) or is_marked(concordance, name, name))
    and (every synonym in concordance.synonyms {
      if synonym.pair.from == name { is_marked(concordance, name, synonym.pair.to) }
    })
    and every link in concordance.own_links {
      if link.from == name { is_marked(concordance, name, link.to) }
    }
}

// The mark leads to a listed species, and goes against no other mark and no synonym in part.
spec fn is_sound(concordance: Concordance, mark: Mark) -> Bool {
  (any species in concordance.revised.species { species.name == mark.pair.to })
    and (every other in concordance.marks { not contradict(mark, other) })
    and every synonym in concordance.synonyms {
      if synonym.is_in_part and synonym.pair == mark.pair {
        mark.relation is :broader | :overlapping
      }
    }
}

// The manager has no mark left to make or to mend for this old species.
spec fn is_settled(concordance: Concordance, name: Str) -> Bool {
  is_fully_marked(concordance, name) and every mark in concordance.marks {
    if is_successor(mark, name) { is_sound(concordance, mark) }
  }
}

// The species is split, and a candidate's range has a doubtful entry.
spec fn has_doubtful_range(concordance: Concordance, name: Str) -> Bool {
  concordance.marks.count(mark => is_successor(mark, name)) > 1 and any mark in concordance.marks {
    is_successor(mark, name)
      and concordance.revised.get(mark.pair.to) is some(candidate)
      and any entry in candidate.range {
        not concordance.accepted_areas.has(entry) and not concordance.area_list.has(entry)
      }
  }
}

spec fn is_listed(concordance: Concordance, name: Str) -> Bool {
  any species in concordance.old_list.species { species.name == name }
}

// A specimen waits exactly when there's a mark to make or to mend, or a doubtful range. Any other
// gets a name or goes to an expert.
pub proof fn nothing_waits_needlessly(concordance: Concordance, name: Str, locality: [Text]) {
  claim (verdict_for(concordance.area_list, fate_of(concordance, name), locality) is :wait(_))
    == (is_listed(concordance, name)
      and (not is_settled(concordance, name) or has_doubtful_range(concordance, name)))

  leads_are_marked(concordance, name)
  prove concordance.successions(name).size == concordance.marks.count(it => is_successor(it, name))
  prove if fate_of(concordance, name) is :held(:doubtful_range) {
    has_doubtful_range(concordance, name)
  }

  prove if is_listed(concordance, name) and fate_of(concordance, name) is not :held(_) {
    not has_doubtful_range(concordance, name)
  }

  prove if is_listed(concordance, name) and fate_of(concordance, name) is not :held(_) {
    every mark in concordance.successions(name) { is_sound(concordance, mark) }
  }
}

// A renamed or merged species names each of its specimens, wherever that's from.
pub proof fn a_whole_species_is_named(concordance: Concordance, mark: Mark, locality: [Text]) {
  require concordance.marks.count(it => it.pair == mark.pair) == 1 and concordance.marks.has(mark)
  require is_listed(concordance, mark.pair.from) and is_settled(concordance, mark.pair.from)
  require mark.relation is :equal | :narrower

  claim verdict_for(concordance.area_list, fate_of(concordance, mark.pair.from), locality)
    == :suggest(mark.pair.to, :marks)
}

// A split species names each specimen whose locality one candidate fits alone.
pub proof fn a_lone_fit_is_named(concordance: Concordance, mark: Mark, locality: [Text]) {
  require concordance.marks.count(it => it.pair == mark.pair) == 1 and concordance.marks.has(mark)
  require is_listed(concordance, mark.pair.from) and is_settled(concordance, mark.pair.from)
  require not has_doubtful_range(concordance, mark.pair.from)
  require mark.relation != :unrelated
    and is_recorded_throughout(concordance, mark.pair.to, locality)
  require any other in concordance.marks { is_rival(other, mark) }
  require every other in concordance.marks {
    if is_rival(other, mark) {
      is_recorded_only_elsewhere(concordance, other.pair.to, locality)
    }
  }

  claim verdict_for(concordance.area_list, fate_of(concordance, mark.pair.from), locality)
    == :suggest(mark.pair.to, :range)

  spec parts = concordance.successions(mark.pair.from)
  nothing_waits_needlessly(concordance, mark.pair.from, locality)
  prove parts.has(mark) and parts.size > 1
  prove parts.count(it => it.pair == mark.pair) == 1
  if parts.find(mark) is some(at) and fate_of(concordance, mark.pair.from) is :split(candidates) {
    prove every other in 0..parts.size { other == at or is_rival(parts[other], mark) }
    prove candidates.size == parts.size and every other in 0..parts.size {
      concordance.revised.get(parts[other].pair.to) == candidates[other]
    }

    prove fits_alone(concordance.area_list, candidates, at, locality)
  }
}

spec fn is_rival(other: Mark, mark: Mark) -> Bool {
  is_successor(other, mark.pair.from) and other.pair.to != mark.pair.to
}

proof fn leads_are_marked(concordance: Concordance, name: Str) {
  claim is_fully_marked(concordance, name)
    == every to in concordance.leads(name) { is_marked(concordance, name, to) }
}
