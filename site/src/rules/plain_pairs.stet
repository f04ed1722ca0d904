// A plain pair is an unmarked one that shows no sign of a split or a merger. The manager may want
// to mark them all as equal at once.
import ./changes { links_from }
import ./checklist { Species }
import ./concordance { Concordance }
import ./marks { Pair }
import ./newcomers { newcomers_in, newcomers_near }
import ./unused_synonyms { has_unused_synonym, unused_for, unused_synonyms_in }

pub fn plain_pairs(concordance: Concordance) -> List<Pair> {
  claim every pair in result {
    is_unmarked(concordance, pair.from) and not is_stated_split(concordance, pair)
  }

  var arrivals = Map<Text, Int>(), lone = List<(Species, Pair)>()
  for species in concordance.old_list.species {
    invariant every entry in lone {
      is_unmarked(concordance, entry.1.from) and not leads_elsewhere(concordance, entry.1)
    }

    links = links_from(concordance, species.name)
    for link in links { arrivals.get_or_insert(link.pair.to, 0) += 1 }
    if links is [link] and link.relation is none { lone.push((species, link.pair)) }
  }

  (newcomers, unused) = (newcomers_in(concordance), unused_synonyms_in(concordance))
  lone
    .filter(((species, pair)) => {
      arrivals[pair.to] == 1
        and not concordance.is_stated_in_part(pair)
        and unused_for(pair.from, unused).is_empty()
        and has_one_range(concordance, pair)
        and newcomers_near(concordance, species, newcomers).is_empty()
    })
    .map(((_, pair)) => pair)
}

fn has_one_range(concordance: Concordance, pair: Pair) -> Bool {
  concordance.old_list.get(pair.from) is some(was)
    and concordance.revised.get(pair.to) is some(now)
    and concordance.area_list.is_same_range(was.range, now.range)
}

// A pair is skipped if it has stopped being plain since the manager agreed to it.
pub fn mark_plain_pairs(edit concordance: Concordance, agreed: [Pair]) {
  claim every mark in (old concordance).marks { concordance.marks.has(mark) }
  claim every mark in concordance.marks {
    if not (old concordance).marks.has(mark) {
      agreed.has(mark.pair)
        and mark.relation == :equal
        and is_unmarked(old concordance, mark.pair.from)
        and not is_stated_split(old concordance, mark.pair)
    }
  }

  for pair in plain_pairs(concordance).filter(plain => agreed.has(plain)) {
    concordance.set_mark(pair, :equal)
  }
}

spec fn is_unmarked(concordance: Concordance, name: Str) -> Bool {
  every mark in concordance.marks { mark.pair.from != name }
}

// Whether anything says that some of the pair's old species goes under another name.
spec fn is_stated_split(concordance: Concordance, pair: Pair) -> Bool {
  leads_elsewhere(concordance, pair)
    or has_unused_synonym(concordance, pair.from)
    or any synonym in concordance.synonyms { synonym.pair == pair and synonym.is_in_part }
}

spec fn leads_elsewhere(concordance: Concordance, pair: Pair) -> Bool {
  (concordance.revised.has(pair.from) and pair.to != pair.from)
    or (any synonym in concordance.synonyms {
      synonym.pair.from == pair.from and synonym.pair.to != pair.to
    })
    or any link in concordance.own_links { link.from == pair.from and link.to != pair.to }
}
