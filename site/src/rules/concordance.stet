// The two checklists, and everything that relates them.
import ./areas { AreaList, is_covered }
import ./checklist { Checklist, Species }
import ./localities { Localities }
import ./marks { Mark, Pair, Relation }

// The revision's statement that an old name now goes under a revised one. If it's stated "in part",
// only some of the old species does.
pub data Synonym { pair: Pair, is_in_part: Bool = false }

// `accepted_areas` are entries in ranges that the manager has said are areas of their own.
// `skips_unchanged` is her choice to do without the labels that would say nothing new.
pub data Concordance {
  old_list: Checklist = Checklist { title: "Old checklist" },
  revised: Checklist = Checklist { title: "Revised checklist" },
  synonyms: List<Synonym> = [],
  own_links: List<Pair> = [],
  marks: List<Mark> = [],
  accepted_areas: Set<Text> = Set(),
  area_list: AreaList = AreaList(),
  localities: Localities = Localities(),
  skips_unchanged: Bool = false,
}

// Whether the name is in a checklist, a synonym, a link or a mark.
pub spec fn has_name(lists: Concordance, name: Str) -> Bool {
  lists.old_list.has(name)
    or lists.revised.has(name)
    or (any synonym in lists.synonyms { synonym.pair.from == name or synonym.pair.to == name })
    or (any link in lists.own_links { link.from == name or link.to == name })
    or any mark in lists.marks { mark.pair.from == name or mark.pair.to == name }
}

pub fn Concordance.names(self) -> Set<Text> {
  claim every name: Text { result.has(name) == has_name(self, name) }

  var names = Set.of((@old_list.species + @revised.species).map(species => species.name))
  pairs = @synonyms.map(it => it.pair) + @own_links + @marks.map(it => it.pair)
  for done, pair in pairs {
    invariant every name: Text {
      names.has(name)
        == (@old_list.has(name)
          or @revised.has(name)
          or any seen in pairs[..done] { seen.from == name or seen.to == name })
    }

    names.add(pair.from)
    names.add(pair.to)
  }

  names
}

// `spellings` has the new spelling of each name that's to change.
pub fn Concordance.respell_names(edit self, spellings: Map<Text, Text>) {
  claim @marks.size == (old @marks).size and every at, was in old @marks {
    @marks[at] == Mark { ..was, pair: respelled_pair(was.pair, spellings) }
  }

  for edit species in @old_list.species { species.name = new_spelling(species.name, spellings) }
  for edit species in @revised.species { species.name = new_spelling(species.name, spellings) }
  for edit synonym in @synonyms { synonym.pair = respelled_pair(synonym.pair, spellings) }
  @own_links = @own_links.map(pair => respelled_pair(pair, spellings))
  @marks = @marks.map(mark => Mark { ..mark, pair: respelled_pair(mark.pair, spellings) })
}

fn new_spelling(name: Str, spellings: Map<Text, Text>) -> Text { spellings.get(name) else name }

fn respelled_pair(pair: Pair, spellings: Map<Text, Text>) -> Pair {
  Pair { from: new_spelling(pair.from, spellings), to: new_spelling(pair.to, spellings) }
}

// A lead is a revised name that's connected with this old one by a stated synonym, by being the
// same name, or by a link of the manager's own. It says nothing about scope until it has been
// marked.
pub fn Concordance.leads(self, name: Str) -> List<Text> {
  claim if @revised.has(name) { result.has(name) }
  claim every synonym in @synonyms {
    if synonym.pair.from == name { result.has(synonym.pair.to) }
  }

  claim every link in @own_links {
    if link.from == name { result.has(link.to) }
  }

  claim every to in result {
    (to == name and @revised.has(name))
      or (any synonym in @synonyms { synonym.pair.from == name and synonym.pair.to == to })
      or any link in @own_links { link.from == name and link.to == to }
  }

  var found = @synonyms.filter(it => it.pair.from == name).map(it => it.pair.to)
  found += @own_links.filter(pair => pair.from == name).map(pair => pair.to)
  if @revised.has(name) { found.push(name) }
  found
}

pub fn Concordance.relation(self, pair: Pair) -> Relation? {
  claim (result is none) == not @marks.any(mark => mark.pair == pair)

  @marks.first_where(mark => mark.pair == pair)?.relation
}

// The marks which say that some of this old species' beetles go to a revised one.
pub fn Concordance.successions(self, name: Str) -> List<Mark> {
  @marks.filter(mark => mark.pair.from == name and mark.relation.shares_beetles())
}

pub fn Concordance.candidates(self, name: Str) -> List<Species> {
  claim every mark in @marks {
    if mark.pair.from == name
        and mark.relation != :unrelated
        and @revised.get(mark.pair.to) is some(species) {
      result.has(species)
    }
  }

  @successions(name).filter_map(mark => @revised.get(mark.pair.to))
}

pub fn Concordance.accept_areas(edit self, entries: [Text]) {
  claim every area: Text {
    @accepted_areas.has(area) == (entries.has(area) or (old @accepted_areas).has(area))
  }

  claim identical(self, Concordance { ..old self, accepted_areas: @accepted_areas })

  @accepted_areas = Set.of(@accepted_areas.keys() + entries)
}

pub fn Concordance.withdraw_acceptance(edit self, entry: Str) {
  claim every area: Text {
    @accepted_areas.has(area) == (area != entry and (old @accepted_areas).has(area))
  }

  claim identical(self, Concordance { ..old self, accepted_areas: @accepted_areas })

  _ = @accepted_areas.swap_remove(entry)
}

pub fn Concordance.is_stated_in_part(self, pair: Pair) -> Bool {
  @synonyms.any(synonym => synonym.is_in_part and synonym.pair == pair)
}

// Marks a pair, or with none takes its mark off.
pub fn Concordance.set_mark(edit self, pair: Pair, relation: Relation?) {
  claim @marks.count(mark => mark.pair == pair) == if relation is none { 0 } else { 1 }
  claim every mark: Mark {
    @marks.has(mark)
      == if mark.pair == pair { relation == mark.relation } else { (old @marks).has(mark) }
  }

  claim identical(self, Concordance { ..old self, marks: @marks })

  @marks.retain(mark => mark.pair != pair)
  if relation is some(chosen) { @marks.push(Mark { pair, relation: chosen }) }
}

pub fn Concordance.remove_link(edit self, pair: Pair) {
  @own_links.retain(other => other != pair)
  @set_mark(pair, none)
}

// No mark is new, and each old species has all of its marks or none. What was left of a split could
// otherwise pass for an unchanged name.
pub spec fn keeps_all_or_none(before: [Mark], after: [Mark]) -> Bool {
  every kept in after {
    before.has(kept) and every mark in before {
      if mark.pair.from == kept.pair.from { after.has(mark) }
    }
  }
}

// Whether the name is in both lists with one author and the same ground, or is in neither.
spec fn means_the_same(places: AreaList, before: Checklist, after: Checklist, name: Str) -> Bool {
  was = before.get(name) else return not after.has(name)
  after.get(name) is some(now)
    and now.author == was.author
    and (every area in was.range { is_covered(places, now.range, area) })
    and every area in now.range { is_covered(places, was.range, area) }
}

pub fn Concordance.replace_old_list(edit self, title: Str, species: [Species]) {
  claim @old_list.species == species
  claim keeps_all_or_none(old @marks, @marks)
  claim every mark in old @marks {
    @marks.has(mark) == means_the_same(@area_list, old @old_list, @old_list, mark.pair.from)
  }

  list = @old_list.reloaded(title, species)
  @unmark_species_of(
    @marks.filter(mark => not is_same_entry(@area_list, @old_list, list, mark.pair.from))
  )
  @old_list = list
}

// A species keeps the drawer that was chosen for it, unless the new list gives one.
pub fn Concordance.replace_revised(edit self, title: Str, species: [Species]) {
  claim @revised.species.size == species.size and every at, given in species {
    chosen = (old @revised).get(given.name)?.drawer else ""
    @revised.species[at]
      == if given.drawer == "" { Species { ..given, drawer: chosen } } else { given }
  }

  claim keeps_all_or_none(old @marks, @marks)
  claim every mark in old @marks {
    @marks.has(mark) == every other in old @marks {
      if other.pair.from == mark.pair.from {
        means_the_same(@area_list, old @revised, @revised, other.pair.to)
      }
    }
  }

  var list = @revised.reloaded(title, species)
  for edit entry in list.species {
    if entry.drawer.is_empty() { entry.drawer = @revised.get(entry.name)?.drawer else "" }
  }

  @unmark_species_of(
    @marks.filter(mark => not is_same_entry(@area_list, @revised, list, mark.pair.to))
  )
  @revised = list
}

// A mark was made about one entry. If that has gone, or has a new author or range, the name may no
// longer mean what it did.
fn is_same_entry(places: AreaList, before: Checklist, after: Checklist, name: Str) -> Bool {
  claim result == means_the_same(places, before, after, name)

  match (before.get(name), after.get(name)) {
    (some(was), some(now)) =>
      was.author == now.author and places.is_same_range(was.range, now.range)
    (none, none) => true
    else => false
  }
}

// All of an old species' marks go together, or what's left of a split would look complete.
fn Concordance.unmark_species_of(edit self, take stale: List<Mark>) {
  @marks.retain(mark => not stale.any(it => it.pair.from == mark.pair.from))
}
