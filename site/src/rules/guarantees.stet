// What a suggested name can be relied on for. Each is proved for every pair of checklists, every
// set of marks and every locality.
import ./areas { is_clear_of, is_covered, is_within }
import ./concordance { Concordance, keeps_all_or_none }
import ./fate { fate_of }
import ./marks { Mark, Pair }
import ./meaning { Beetle, is_true }
import ./nesting { areas_that_meet_are_nested }
import ./verdict { verdict_for }

pub spec fn is_successor(mark: Mark, name: Str) -> Bool {
  mark.pair.from == name and mark.relation != :unrelated
}

pub spec fn is_recorded_throughout(concordance: Concordance, name: Str, locality: [Text]) -> Bool {
  concordance.revised.get(name) is some(species)
    and not locality.is_empty()
    and every area in locality { is_covered(concordance.area_list, species.range, area) }
}

pub spec fn is_recorded_only_elsewhere(
  concordance: Concordance,
  name: Str,
  locality: [Text],
) -> Bool {
  concordance.revised.get(name) is some(species)
    and not species.range.is_empty()
    and every area in locality { is_clear_of(concordance.area_list, species.range, area) }
}

// A specimen of a split species gets a name only if that candidate fits its locality, and no other
// candidate does.
pub proof fn a_split_needs_exactly_one_fit(concordance: Concordance, name: Str, locality: [Text]) {
  require any mark in concordance.marks {
    mark.pair.from == name and mark.relation is :broader | :overlapping
  }

  claim if verdict_for(concordance.area_list, fate_of(concordance, name), locality)
      is :suggest(suggested, _) {
    is_recorded_throughout(concordance, suggested, locality) and every mark in concordance.marks {
      if is_successor(mark, name) and mark.pair.to != suggested {
        is_recorded_only_elsewhere(concordance, mark.pair.to, locality)
      }
    }
  }
}

// A name is never suggested just because it's the same name, or a stated synonym. The manager has
// to have marked it, and every stated synonym of the old name too, since any of them may be a
// split.
pub proof fn nothing_is_assumed(concordance: Concordance, name: Str, locality: [Text]) {
  claim if verdict_for(concordance.area_list, fate_of(concordance, name), locality)
      is :suggest(suggested, _) {
    concordance.revised.has(suggested)
      and (any mark in concordance.marks { is_successor(mark, name) and mark.pair.to == suggested })
      and every synonym in concordance.synonyms {
        if synonym.pair.from == name {
          any mark in concordance.marks { mark.pair == synonym.pair }
        }
      }
  }
}

// Once any part of a species has gone to another name, a specimen keeps its old name only on the
// evidence of its locality, even if the name has been marked as equal to itself.
pub proof fn an_unchanged_name_is_earned(concordance: Concordance, name: Str, locality: [Text]) {
  claim if verdict_for(concordance.area_list, fate_of(concordance, name), locality)
        is :suggest(suggested, grounds)
      and suggested == name {
    every mark in concordance.marks {
      if is_successor(mark, name) and mark.pair.to != name {
        grounds == :range
          and is_recorded_throughout(concordance, name, locality)
          and is_recorded_only_elsewhere(concordance, mark.pair.to, locality)
      }
    }
  }
}

// Whatever file has been loaded, a name is suggested only if each other part that had been marked
// before is ruled out by the locality. `Project.load` claims what this requires.
pub proof fn loading_hides_no_split(
  before: Concordance,
  after: Concordance,
  name: Str,
  locality: [Text],
) {
  require keeps_all_or_none(before.marks, after.marks)

  claim if verdict_for(after.area_list, fate_of(after, name), locality) is :suggest(suggested, _) {
    every mark in before.marks {
      if is_successor(mark, name) and mark.pair.to != suggested {
        is_recorded_only_elsewhere(after, mark.pair.to, locality)
      }
    }
  }

  other_parts_are_ruled_out(after, name, locality)
}

proof fn other_parts_are_ruled_out(concordance: Concordance, name: Str, locality: [Text]) {
  claim if verdict_for(concordance.area_list, fate_of(concordance, name), locality)
      is :suggest(suggested, _) {
    every mark in concordance.marks {
      if is_successor(mark, name) and mark.pair.to != suggested {
        is_recorded_only_elsewhere(concordance, mark.pair.to, locality)
      }
    }
  }
}

// The harm to avoid is a wrong label. If the marks are true, a name that rests on them is the
// beetle's true name. So is one that rests on a range, as long as the beetle belongs to a marked
// candidate and wasn't collected outside that candidate's recorded range.
pub proof fn no_wrong_label(
  concordance: Concordance,
  world: [Beetle],
  beetle: Beetle,
  name: Str,
  locality: [Text],
) {
  require every mark in concordance.marks { is_true(mark, world) }
  require world.has(beetle) and beetle.old_name == name

  spec found = verdict_for(concordance.area_list, fate_of(concordance, name), locality)
  spec is_at_home = any mark in concordance.marks {
    is_successor(mark, name)
      and beetle.revised_name == mark.pair.to
      and not is_recorded_only_elsewhere(concordance, mark.pair.to, locality)
  }

  claim if found is :suggest(suggested, :marks) { beetle.revised_name == suggested }
  claim if found is :suggest(suggested, :range) and is_at_home { beetle.revised_name == suggested }
}

// A species is never ruled out of a locality if some one place is both in that and in its range.
pub proof fn no_species_is_ruled_out_at_home(
  concordance: Concordance,
  name: Str,
  locality: [Text],
  place: Str,
  area: Str,
  entry: Str,
) {
  require locality.has(area) and is_within(concordance.area_list, place, area)
  require concordance.revised.get(name) is some(species) and species.range.has(entry)
  require is_within(concordance.area_list, place, entry)

  claim not is_recorded_only_elsewhere(concordance, name, locality)

  // It's enough to look inside and around an area, since two areas can meet in no other way.
  areas_that_meet_are_nested(concordance.area_list, place, area, entry)
}
