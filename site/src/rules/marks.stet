// A mark is the manager's claim about how an old species relates to a revised one. What each
// relation means, and the proof that `contradict` agrees with that, are in meaning.stet.

// A relation reads from old to revised, so `broader` says that the old species is the larger one.
// `unrelated` sets aside a synonym or a shared name that turns out to be misleading.
pub table Relation | label: Str    | phrase: Str        | symbol: Str {
  equal            | "Equal"       | "is equal to"      | "="
  broader          | "Broader"     | "is broader than"  | ">"
  narrower         | "Narrower"    | "is narrower than" | "<"
  overlapping      | "Overlapping" | "overlaps"         | "><"
  unrelated        | "Unrelated"   | "is unrelated to"  | "×"
}

// A name from the old checklist, and one from the revised checklist.
pub data Pair { from: Text, to: Text }

pub data Mark { pair: Pair, relation: Relation }

// Whether some beetles belong to both species.
pub fn Relation.shares_beetles(self) -> Bool { self != :unrelated }

// Whether every beetle of the old species belongs to the revised one.
pub fn Relation.takes_all_of_old(self) -> Bool { self is :equal | :narrower }

// Whether every beetle of the revised species belongs to the old one.
pub fn Relation.takes_all_of_revised(self) -> Bool { self is :equal | :broader }

// Whether two marks can't both be true. A beetle has only one name in each checklist, so a species
// that lies wholly inside another has no beetles left to share with a third.
pub fn contradict(a: Mark, b: Mark) -> Bool {
  if a.pair == b.pair { return a.relation != b.relation }
  if not a.relation.shares_beetles() or not b.relation.shares_beetles() { return false }
  if a.pair.from == b.pair.from {
    return a.relation.takes_all_of_old() or b.relation.takes_all_of_old()
  }

  a.pair.to == b.pair.to
    and (a.relation.takes_all_of_revised() or b.relation.takes_all_of_revised())
}
