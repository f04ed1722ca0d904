// Sorting the two checklists into groups of linked names, such as one split or one merger.
import ./checklist
import ./concordance { Concordance }
import ./fate { hold_on_marks }
import ./marks { Pair, Relation }

// A pair that has a lead or a mark. It has no relation until it's marked.
pub data Link { pair: Pair, relation: Relation? }

pub table Kind | label: Str {
  at_fault     | "Marks at fault"
  unmarked     | "To mark"
  split        | "Split"
  merged       | "Merged"
  redrawn      | "Redrawn"
  renamed      | "Renamed"
  unchanged    | "Unchanged"
  dropped      | "No successor"
  added        | "New to the list"
}

pub data Change { kind: Kind, old_names: List<Text>, revised_names: List<Text>, links: List<Link> }

// These are in the order of the revised checklist, so marking one never moves it.
pub fn links_from(concordance: Concordance, name: Str) -> List<Link> {
  claim every link in result {
    link.pair.from == name and link.relation == concordance.relation(link.pair)
  }

  claim every to in concordance.leads(name) {
    any link in result { link.pair.to == to }
  }

  claim every mark in concordance.marks {
    if mark.pair.from == name {
      any link in result { link.pair.to == mark.pair.to }
    }
  }

  marked = concordance.marks.filter(mark => mark.pair.from == name).map(mark => mark.pair.to)
  prove every mark in concordance.marks {
    if mark.pair.from == name { marked.has(mark.pair.to) }
  }

  listed = concordance.revised.species
  targets = Set.of(concordance.leads(name) + marked)
    .keys()
    .sorted_by(to => listed.find_where(species => species.name == to) else listed.size)
  prove every mark in concordance.marks {
    if mark.pair.from == name { targets.has(mark.pair.to) }
  }

  targets
    .map(to => Pair { from: name, to })
    .map(pair => Link { pair, relation: concordance.relation(pair) })
}

// Every name of either checklist is in exactly one change. Those of one genus come together.
pub fn changes_in(concordance: Concordance) -> List<Change> {
  old_names = concordance.old_list.species.map(species => species.name)
  links = old_names
    .flat_map(name => links_from(concordance, name))
    .filter(link => link.relation != :unrelated)

  var found = List<Change>()
  for name in old_names {
    if not found.any(change => change.old_names.has(name)) {
      found.push(change_round(concordance, name, links))
    }
  }

  for species in concordance.revised.species {
    if not links.any(link => link.pair.to == species.name) {
      add_by_genus(edit found, species.name)
    }
  }

  found
}

fn add_by_genus(edit found: List<Change>, name: Str) {
  relative =
    found.find_last_where(change => change.revised_names.any(it => checklist.share_genus(it, name)))
  added = Change { kind: :added, old_names: [], revised_names: [name], links: [] }
  found.insert(relative.map(at => at + 1) else found.size, added)
}

// Follows links both ways from an old name, until they lead to no new ones.
fn change_round(concordance: Concordance, start: Str, all_links: [Link]) -> Change {
  var old_names: List<Text> = [start], revised_names = List<Text>(), links = List<Link>(), next = 0
  while next < old_names.size {
    own = all_links.filter(link => link.pair.from == old_names[next])
    for link in own.filter(it => not revised_names.has(it.pair.to)) {
      revised_names.push(link.pair.to)
      others =
        all_links.filter(it => it.pair.to == link.pair.to and not old_names.has(it.pair.from))
      old_names += others.map(other => other.pair.from)
    }

    links += own
    next += 1
  }

  Change {
    kind: kind_of(concordance, old_names, revised_names, links),
    old_names,
    revised_names,
    links,
  }
}

fn kind_of(
  concordance: Concordance,
  old_names: [Text],
  revised_names: [Text],
  links: [Link],
) -> Kind {
  holds = old_names.filter_map(name => hold_on_marks(concordance, name))
  if holds.any(hold => hold != :unmarked) { return :at_fault }
  if holds.has(:unmarked) { return :unmarked }

  match (old_names.size, revised_names.size) {
    (_, 0) => :dropped
    (1, 1) if links[0].relation == :equal => if old_names == revised_names {
      :unchanged
    } else {
      :renamed
    }
    (1, 1) => :redrawn
    (1, _) => :split
    (_, 1) => :merged
    else => :redrawn
  }
}
