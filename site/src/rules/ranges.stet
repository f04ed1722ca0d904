// Choosing among the parts of a split species by where a specimen was collected.
//
// A locality is the list of areas that the specimen may have come from. A precise label gives one,
// a vague label such as "west coast" gives several, and a label with no place gives none.
import ./areas { AreaList, is_clear_of, is_covered }
import ./checklist { Species }
import ./reasons { Reason }

pub table Fit | label: Str {
  inside      | "Recorded there"
  partly      | "Recorded in part of that locality"
  outside     | "Not recorded there"
  unknown     | "No range recorded"
}

pub type Choice = only(Species) | undecided(Reason)

pub fn fit(list: AreaList, range: [Text], locality: [Text]) -> Fit {
  claim (result == :unknown) == range.is_empty()
  claim (result == :outside)
    == (not range.is_empty() and every area in locality { is_clear_of(list, range, area) })
  claim (result == :inside)
    == (not locality.is_empty() and every area in locality { is_covered(list, range, area) })

  if range.is_empty() { return :unknown }
  if not locality.any(area => list.touches(range, area)) { return :outside }
  if locality.all(area => list.covers(range, area)) { :inside } else { :partly }
}

// A species with no recorded range could live anywhere, so it's never ruled out.
pub spec fn is_ruled_out(list: AreaList, species: Species, locality: [Text]) -> Bool {
  not species.range.is_empty() and every area in locality { is_clear_of(list, species.range, area) }
}

// Whether this candidate is recorded throughout the locality, and every other is ruled out.
pub spec fn fits_alone(list: AreaList, candidates: [Species], at: Int, locality: [Text]) -> Bool {
  0 <= at < candidates.size
    and not locality.is_empty()
    and (every area in locality { is_covered(list, candidates[at].range, area) })
    and every other in 0..candidates.size {
      other == at or is_ruled_out(list, candidates[other], locality)
    }
}

pub fn choose(list: AreaList, candidates: [Species], locality: [Text]) -> Choice {
  claim if result is :only(chosen) {
    any at in 0..candidates.size {
      candidates[at] == chosen and fits_alone(list, candidates, at, locality)
    }
  }

  claim every at in 0..candidates.size {
    if fits_alone(list, candidates, at, locality) { result == :only(candidates[at]) }
  }

  if locality.is_empty() { return :undecided(:no_locality) }
  if candidates.any(species => species.range.is_empty()) { return :undecided(:range_unrecorded) }

  first = candidates.find_where(species => fit(list, species.range, locality) != :outside)
    else return :undecided(:none_fits)
  last = candidates.find_last_where(species => fit(list, species.range, locality) != :outside)
  if last != first { return :undecided(:several_fit) }
  if fit(list, candidates[first].range, locality) == :partly { return :undecided(:partly_fits) }
  :only(candidates[first])
}
