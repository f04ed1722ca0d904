// The specimens that need an expert.
import ./concordance { Concordance }
import ./plan { Case }
import ./ranges { fit, is_ruled_out }
import ./reasons { Reason }
import ./register { Specimen }

pub data Referral { specimen: Specimen, areas: List<Text>, reason: Reason, shortlist: List<Text> }

spec fn has_every_candidate(
  names: [Text],
  concordance: Concordance,
  specimen: Specimen,
  areas: [Text],
) -> Bool {
  every species in concordance.candidates(specimen.old_name()) {
    names.has(species.name)
      or (not areas.is_empty() and is_ruled_out(concordance.area_list, species, areas))
  }
}

// Those with the same reason come together.
pub fn queue_for(concordance: Concordance, cases: [Case]) -> List<Referral> {
  claim result.size == cases.count(case => case.status.stage() == :examine)
  claim every case in cases {
    if case.status is :examine(reason) {
      any referral in result {
        referral.specimen == case.specimen
          and referral.areas == case.areas
          and referral.reason == reason
      }
    }
  }

  claim every referral in result {
    has_every_candidate(referral.shortlist, concordance, referral.specimen, referral.areas)
  }

  referrals = cases.filter_map(case => {
    :examine(reason) = case.status else return none
    Referral {
      specimen: case.specimen,
      areas: case.areas,
      reason,
      shortlist: shortlist(concordance, case.specimen, case.areas),
    }
  })

  referrals.sorted_by(referral => Int(referral.reason))
}

// The names for the expert to choose among. A specimen that may be from outside every range could
// be any of the candidates.
fn shortlist(concordance: Concordance, specimen: Specimen, areas: [Text]) -> List<Text> {
  claim has_every_candidate(result, concordance, specimen, areas)

  list = concordance.area_list
  candidates = concordance.candidates(specimen.old_name())
  is_covered = not areas.is_empty()
    and areas.all(area => candidates.any(species => list.covers(species.range, area)))

  var names = candidates
    .filter(species => not is_covered or fit(list, species.range, areas) != :outside)
    .map(species => species.name)
  if specimen.expert_name() is some(name)
      and concordance.revised.has(name)
      and not names.has(name) {
    names.push(name)
  }

  names
}
