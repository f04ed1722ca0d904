// Marking how an old species relates to a revised one.
import icons { Icon }
import text_search
import widgets/combobox
import ../rules/changes { Link }
import ../rules/checklist { Species }
import ../rules/marks { Pair, Relation }
import ../state
import ./area_field { AreaField }

// style.css has this many `candidate-` classes.
pub const color_count = 6

pub view LinkEditor(link: Link, color: Int) {
  to = link.pair.to

  <section
    class="link-editor candidate-{color}"
    class.unmarked={link.relation is none}
    aria-label="Link to {to}"
  >
    <header>
      <h3><small>"{link.relation?.phrase else "is not yet marked against"} "</small><i>{to}</i></h3>
      <span class="badge">{origin_of(link.pair)}</span>
      if state.concordance.own_links.has(link.pair) {
        <button
          class="ghost icon small"
          aria-label="Remove the link to {to}"
          on.click={state.remove_link(link.pair)}
        >
          <Icon name={icons.x}/>
        </button>
      }
    </header>
    <div class="relations">
      for relation in Relation.all {
        is_marked = link.relation == relation
        <button
          class="plain"
          aria-label="{relation.label}: {to}"
          aria-pressed={is_marked}
          data-tip={
            if is_marked { "Press again to take this mark off." } else { meaning_of(relation) }
          }
          on.click={state.set_mark(link.pair, if is_marked { none } else { relation })}
        >
          <Circles relation={relation}/>{relation.label}
        </button>
      }
    </div>
    if state.concordance.revised.get(to) is some(species) { <RangeEditor species={species}/> }
  </section>
}

view RangeEditor(species: Species) {
  var typed = ""

  <details>
    <summary>
      <span>
        if species.range.is_empty() {
          "No range recorded"
        } else {
          "Range: {species.range.join(", ")}"
        }
      </span>
    </summary>
    <AreaField
      label="Range of {species.name}"
      areas={species.range}
      typed={edit @typed}
      on.change={state.set_range(species.name, value)}
    />
  </details>
}

fn origin_of(pair: Pair) -> Str {
  if state.concordance.is_stated_in_part(pair) { return "Synonym, in part" }
  if pair.from == pair.to { return "Same name" }
  if state.concordance.synonyms.any(it => it.pair == pair) { "Synonym" } else { "Your link" }
}

table meaning_of(relation: Relation) -> Str {
  :equal       => "Both names cover exactly the same beetles."
  :broader     => "The old species has all of this one and more, as after a split."
  :narrower    => "The old species is only a part of this one, as after a merger."
  :overlapping => "They share some beetles, and each has others too."
  :unrelated   => "They share no beetles."
}

// The old species is the ring, and the revised one is the colored disk.
view Circles(relation: Relation) {
  (old_x, old_radius, revised_x, revised_radius) = match relation {
    :equal => (20, 11, 20, 11)
    :broader => (20, 11, 23, 6)
    :narrower => (17, 6, 20, 11)
    :overlapping => (14, 10, 26, 10)
    :unrelated => (9, 8, 31, 8)
  }

  <svg viewBox="0 0 40 24" aria-hidden="true">
    <circle class="revised" cx={revised_x} cy="12" r={revised_radius}/>
    <circle class="former" cx={old_x} cy="12" r={old_radius}/>
  </svg>
}

// For a link that the sources leave out. It starts unmarked, as any other does.
pub view AddLink(name: Str, links: List<Link>) {
  var typed = ""
  live matches = state.concordance.revised.species
    .map(species => species.name)
    .filter(to => text_search.contains(to, @typed) and not links.any(link => link.pair.to == to))

  fn add(to: Str) {
    state.add_link(Pair { from: name, to })
    @typed = ""
  }

  <combobox.Combobox
    aria-label="Link a revised species"
    placeholder="Link a revised species…"
    text={@typed}
    options={@matches[..min(@matches.size, 100)]}
    on.input={@typed = value}
    on.pick={add(value)}
  >
    view row(to) { <i>{to}</i> }
  </combobox.Combobox>
}
