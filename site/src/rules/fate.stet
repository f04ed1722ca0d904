// What has become of an old species, as far as the marks say.
import ./checklist { Species }
import ./concordance { Concordance }
import ./doubtful_entries { doubtful_entries, has_no_doubtful_entry }
import ./marks { Pair, contradict }

// Why nothing can be said yet about an old species. The manager can clear each of these herself.
pub type Hold = contradiction | against_synonym | missing_species | unmarked | doubtful_range

pub type Fate =
  // Every beetle goes to this revised species.
  | whole(Species)
  | split(List<Species>)
  // Some beetles go to this revised species, and nothing says where the rest go.
  | part_unnamed(Species)
  | no_successor
  | not_listed
  | held(Hold)

pub fn fate_of(concordance: Concordance, name: Str) -> Fate {
  claim is_well_founded(concordance, name, result)

  if not concordance.old_list.has(name) { return :not_listed }
  if hold_on_marks(concordance, name) is some(hold) { return :held(hold) }

  successions = concordance.successions(name)
  first = successions.first() else return :no_successor
  successors = successions.map(mark => {
    concordance.revised.get(mark.pair.to) else panic("a missing species is a hold")
  })

  if successors.size > 1 {
    is_doubtful = successors.any(it => not doubtful_entries(concordance, it).is_empty())
    return if is_doubtful { :held(:doubtful_range) } else { :split(successors) }
  }

  if first.relation.takes_all_of_old() {
    :whole(successors[0])
  } else {
    :part_unnamed(successors[0])
  }
}

// What has to be true of a fate before it can give a name.
pub spec fn is_well_founded(concordance: Concordance, name: Str, fate: Fate) -> Bool {
  leaves_out_no_successor(concordance, name, fate) and match fate {
    :whole(heir) =>
      has_no_doubtful_entry(concordance, name) and goes_whole_to(concordance, name, heir.name)
    :split(_) => has_no_doubtful_entry(concordance, name)
    else => true
  }
}

// Whether a fate that can give a name has every species that the marks lead to.
spec fn leaves_out_no_successor(concordance: Concordance, name: Str, fate: Fate) -> Bool {
  every mark in concordance.marks {
    if mark.pair.from == name
        and mark.relation != :unrelated
        and concordance.revised.get(mark.pair.to) is some(successor) {
      match fate {
        :whole(heir) => heir == successor
        :split(candidates) => candidates.has(successor)
        else => true
      }
    }
  }
}

// Whether no mark gives any of the species to a name but `heir`, or only a part of it to that.
pub spec fn goes_whole_to(concordance: Concordance, name: Str, heir: Str) -> Bool {
  every mark in concordance.marks {
    if mark.pair.from == name and mark.relation != :unrelated {
      mark.pair.to == heir and mark.relation is :equal | :narrower
    }
  }
}

pub fn hold_on_marks(concordance: Concordance, name: Str) -> Hold? {
  successions = concordance.successions(name)
  if successions.any(mark => concordance.marks.any(other => contradict(mark, other))) {
    return :contradiction
  }

  if successions.any(
    it => it.relation.takes_all_of_old() and concordance.is_stated_in_part(it.pair)
  ) {
    return :against_synonym
  }

  if successions.any(mark => not concordance.revised.has(mark.pair.to)) { return :missing_species }
  if concordance.leads(name).any(to => concordance.relation(Pair { from: name, to }) is none) {
    return :unmarked
  }

  none
}
