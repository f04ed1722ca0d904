// What marks say about real beetles. The page never runs this: it's the standard that the check for
// contradictions is proved against.
import ./marks { Mark, contradict }

// A beetle's true name in each checklist. It has none in a checklist that doesn't cover it.
pub data Beetle { old_name: Text?, revised_name: Text? }

// Whether a mark is true, if `world` is all the beetles that there are.
pub spec fn is_true(mark: Mark, world: [Beetle]) -> Bool {
  (from, to) = (mark.pair.from, mark.pair.to)
  in_both = any beetle in world { beetle.old_name == from and beetle.revised_name == to }
  only_in_old = any beetle in world { beetle.old_name == from and beetle.revised_name != to }
  only_in_revised = any beetle in world { beetle.old_name != from and beetle.revised_name == to }

  match mark.relation {
    :equal => in_both and not only_in_old and not only_in_revised
    :broader => in_both and only_in_old and not only_in_revised
    :narrower => in_both and not only_in_old and only_in_revised
    :overlapping => in_both and only_in_old and only_in_revised
    :unrelated => not in_both
  }
}

// Marks that are said to contradict each other aren't both true in any world.
pub proof fn no_false_alarm(a: Mark, b: Mark, world: [Beetle]) {
  claim if contradict(a, b) { not (is_true(a, world) and is_true(b, world)) }
}

// If no two marks contradict each other, there's a world in which all of them are true at once.
pub proof fn no_missed_contradiction(all: [Mark]) {
  require every a in all {
    every b in all { not contradict(a, b) }
  }

  claim every mark in all { is_true(mark, all.flat_map(witnesses)) }
}

// The fewest beetles that a mark needs in order to be true.
spec fn witnesses(mark: Mark) -> [Beetle] {
  in_both = Beetle { old_name: mark.pair.from, revised_name: mark.pair.to }
  only_in_old = Beetle { old_name: mark.pair.from, revised_name: none }
  only_in_revised = Beetle { old_name: none, revised_name: mark.pair.to }

  match mark.relation {
    :equal => [in_both]
    :broader => [in_both, only_in_old]
    :narrower => [in_both, only_in_revised]
    :overlapping => [in_both, only_in_old, only_in_revised]
    :unrelated => []
  }
}
