// What a file of specimens would take away from those that are here.
import ./register { Register, Specimen }

// The parts of a specimen that a row can replace or clear.
pub data Particulars { old_name: Text, place: Text, areas: List<Text>, collected: Text }

pub data Overwrite { number: Text, present: Particulars, new: Particulars }

fn particulars_of(specimen: Specimen) -> Particulars {
  Particulars {
    old_name: specimen.old_name(),
    place: specimen.place,
    areas: specimen.areas,
    collected: specimen.collected,
  }
}

// Filling a blank loses nothing, and nor does putting the areas in another order.
spec fn is_overwritten(was: Specimen, now: Specimen) -> Bool {
  was.old_name() != now.old_name()
    or (was.place != "" and was.place != now.place)
    or (was.collected != "" and was.collected != now.collected)
    or (was.areas.size > 0 and not is_permutation(was.areas, now.areas))
}

// Whether each specimen that has been overwritten is listed, with what it had and what it has.
pub spec fn lists_every_overwrite(listed: [Overwrite], before: Register, after: Register) -> Bool {
  every number, was in before.specimens {
    if after.specimens.get(number) is some(now) and is_overwritten(was, now) {
      listed.has(Overwrite { number, present: particulars_of(was), new: particulars_of(now) })
    }
  }
}

pub fn overwrites_between(before: Register, after: Register) -> List<Overwrite> {
  claim lists_every_overwrite(result, before, after)

  // Nobody is asked about a new number, a filled blank or an added identification.
  claim every one in result {
    before.specimens.get(one.number) is some(was)
      and after.specimens.get(one.number) is some(now)
      and is_overwritten(was, now)
  }

  before.specimens.values().filter_map(was => {
    now = try after.specimens.get(was.number)
    if survives(was, now) { return none }
    Overwrite { number: was.number, present: particulars_of(was), new: particulars_of(now) }
  })
}

fn survives(was: Specimen, now: Specimen) -> Bool {
  claim result == not is_overwritten(was, now)

  was.old_name() == now.old_name()
    and (was.place.is_empty() or was.place == now.place)
    and (was.collected.is_empty() or was.collected == now.collected)
    and (was.areas.is_empty() or was.areas.sorted() == now.areas.sorted())
}
