// An entry in a range is doubtful until the manager has listed it under Places or accepted it. It
// may be no area at all, as with "NA" or "South (introduced)", and even a plain "Fife" may lie in
// some other. Only she can vouch for one, since a specimen or a map may repeat the range's own
// mistake. A range with such an entry is doubtful too, and a split waits while a candidate has one.
import ./checklist { Species }
import ./concordance { Concordance }

pub fn doubtful_entries(concordance: Concordance, species: Species) -> List<Text> {
  species.range.filter(entry => {
    not concordance.accepted_areas.has(entry) and not concordance.area_list.has(entry)
  })
}

// Whether every entry in the ranges of a split's candidates has been listed or accepted.
pub spec fn has_no_doubtful_entry(concordance: Concordance, name: Str) -> Bool {
  every mark in concordance.marks {
    if mark.pair.from == name
        and mark.relation is :broader | :overlapping
        and concordance.revised.get(mark.pair.to) is some(candidate) {
      every entry in candidate.range {
        concordance.accepted_areas.has(entry) or concordance.area_list.has(entry)
      }
    }
  }
}
