// The two checklists side by side, with a thread for each link.
import icons { Icon }
import text_search
import ../navigation
import ../rules/changes { Change, Link, changes_in }
import ../rules/findings { findings_for }
import ../state
import ./beetle { Beetle }

// These are in pixels, and alignment.css has the same numbers.
const row_height = 34
const gap_width = 84

live all_changes = changes_in(state.concordance)

live flagged = state.concordance.old_list.species
  .filter(species => not findings_for(state.concordance, species, state.attested_areas).is_empty())
  .map(species => species.name)

pub view Alignment() {
  var search = ""
  var hides_settled = false
  live shown = @all_changes.filter(change => {
    (not @hides_settled or is_unsettled(change))
      and (change.old_names + change.revised_names).any(name => text_search.contains(name, @search))
  })

  <section class="alignment sheet" aria-label="Both checklists">
    <div class="filters">
      <input type="search" aria-label="Find a name" placeholder="Find a name" value={edit @search}/>
      <label><input type="checkbox" checked={edit @hides_settled}/>"Only unsettled"</label>
    </div>
    <div class="heads">
      <h2><small class="eyebrow">"Old checklist"</small>{state.concordance.old_list.title}</h2>
      <h2><small class="eyebrow">"Revised checklist"</small>{state.concordance.revised.title}</h2>
    </div>
    <ul class="changes">
      for change in @shown key key_of(change) { <ChangeRow change={change}/> }
    </ul>
    if @shown.is_empty() { <p class="empty">"No names match."</p> }
  </section>
}

fn is_unsettled(change: Change) -> Bool {
  change.kind == :unmarked or change.old_names.any(name => @flagged.has(name))
}

fn key_of(change: Change) -> Text {
  if change.old_names.first() is some(name) {
    "old {name}"
  } else {
    "new {change.revised_names[0]}"
  }
}

view ChangeRow(change: Change) {
  rows = max(change.old_names.size, change.revised_names.size)
  is_open = change.old_names.any(name => name == navigation.species?.name)

  <li class="change kind-{change.kind.name}" class.open={is_open}>
    <span class="kind eyebrow">{change.kind.label}</span>
    <div class="old-names">
      for name in change.old_names {
        <button
          class="plain"
          aria-current={if name == navigation.species?.name { "true" }}
          on.click={navigation.open_species(name)}
        >
          <Beetle old_name={name}/><i>{name}</i>
          if @flagged.has(name) {
            <span class="flag"><Icon name={icons.triangle_alert}/></span>
          }
        </button>
      }
    </div>
    <svg class="threads" width={gap_width} height={rows * row_height} aria-hidden="true">
      for link in change.links key "{link.pair.from}→{link.pair.to}" {
        <Thread link={link} change={change} rows={rows}/>
      }
    </svg>
    <div class="revised-names">
      for name in change.revised_names { <i>{name}</i> }
    </div>
  </li>
}

// The shorter side of a change is centered against the longer.
fn height_of(name: Str, side: [Text], rows: Int) -> Int {
  at = side.find_where(other => other == name) else panic("a change has both ends of its links")
  (rows - side.size + 2 * at + 1) * row_height / 2
}

view Thread(link: Link, change: Change, rows: Int) {
  from = height_of(link.pair.from, change.old_names, rows)
  to = height_of(link.pair.to, change.revised_names, rows)

  // The symbol sits on the curve, toward the end where it won't cover another. These are
  // percentages.
  is_near_old = change.old_names.size > 1 and (change.revised_names.size == 1 or from == to)
  (across, down) = if rows == 1 { (50, 50) } else if is_near_old { (30, 16) } else { (70, 84) }
  middle = gap_width / 2

  <g class="thread" class.loose={link.relation is none}>
    <path d="M2 {from}C{middle} {from} {middle} {to} {gap_width - 2} {to}"/>
    <g transform="translate({gap_width * across / 100} {from + (to - from) * down / 100})">
      <rect x="-11" y="-7" width="22" height="14" rx="7"/>
      <text>{link.relation?.symbol else "?"}</text>
    </g>
  </g>
}
