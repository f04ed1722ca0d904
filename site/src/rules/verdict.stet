// What can be said of one specimen, from its old name and its locality. guarantees.stet proves what
// a verdict can be relied on for.
import ./areas { AreaList }
import ./fate { Fate, Hold }
import ./ranges
import ./reasons { Reason }

// A name rests on the marks alone if the whole species went one way, and on a range if it was
// split.
pub type Grounds = marks | range

pub type Verdict = suggest(name: Text, grounds: Grounds) | examine(Reason) | wait(Hold)

pub fn verdict_for(list: AreaList, fate: Fate, locality: [Text]) -> Verdict {
  match fate {
    :whole(species) => :suggest(species.name, :marks)
    :split(candidates) => match ranges.choose(list, candidates, locality) {
      :only(species) => :suggest(species.name, :range)
      :undecided(reason) => :examine(reason)
    }
    :part_unnamed(_) => :examine(:part_unnamed)
    :no_successor => :examine(:no_successor)
    :not_listed => :examine(:not_listed)
    :held(hold) => :wait(hold)
  }
}
