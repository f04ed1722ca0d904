// What has become of an old species, as far as the marks say.
import ./checklist { Species }
import ./concordance { Concordance }
import ./marks { Pair, contradict }

// Why nothing can be said yet about an old species. The manager can clear each of these herself.
pub type Hold = contradiction | against_synonym | missing_species | unmarked

pub type Fate =
  // Every beetle goes to this revised species.
  | whole(Species)
  | split(List<Species>)
  // Some beetles go to this revised species, and nothing says where the rest go.
  | part_unnamed(Species)
  | no_successor
  | not_listed
  | held(Hold)

pub fn fate_of(concordance: Concordance, name: Str) -> Fate {
  if not concordance.old_list.has(name) { return :not_listed }
  if hold_on(concordance, name) is some(hold) { return :held(hold) }

  successions = concordance.successions(name)
  first = successions.first() else return :no_successor
  successors = successions.map(mark => {
    concordance.revised.get(mark.pair.to) else panic("a missing species is a hold")
  })

  if successors.size > 1 { return :split(successors) }
  if first.relation.takes_all_of_old() {
    :whole(successors[0])
  } else {
    :part_unnamed(successors[0])
  }
}

fn hold_on(concordance: Concordance, name: Str) -> Hold? {
  successions = concordance.successions(name)
  if successions.any(mark => concordance.marks.any(other => contradict(mark, other))) {
    return :contradiction
  }

  if successions.any(
    it => it.relation.takes_all_of_old() and concordance.is_stated_in_part(it.pair)
  ) {
    return :against_synonym
  }

  if successions.any(mark => not concordance.revised.has(mark.pair.to)) { return :missing_species }
  if concordance.leads(name).any(to => concordance.relation(Pair { from: name, to }) is none) {
    return :unmarked
  }

  none
}
