// The two checklists side by side, with a thread for each link.
import icons { Icon }
import text_search
import ../navigation
import ../rules/changes { Change, Link, changes_in }
import ../state
import ./beetle { Beetle }

// These are in pixels, and alignment.css has the same numbers.
const row_height = 34
const gap_width = 84

// Each thread has a level lane to itself, at least this high, where its mark is drawn.
const lane_height = 22
const mark_width = 22

live all_changes = changes_in(state.concordance)

pub view Alignment() {
  var search = ""
  var hides_settled = false
  live shown = @all_changes.filter(change => {
    (not @hides_settled or is_unsettled(change))
      and (change.old_names + change.revised_names).any(name => text_search.contains(name, @search))
  })

  <section class="alignment sheet" aria-label="Both checklists">
    <div class="filters">
      <input type="search" aria-label="Find a name" placeholder="Find a name" value={edit @search}/>
      <label><input type="checkbox" checked={edit @hides_settled}/>"Only unsettled"</label>
    </div>
    <div class="heads">
      <h2><small class="eyebrow">"Old checklist"</small>{state.concordance.old_list.title}</h2>
      <h2><small class="eyebrow">"Revised checklist"</small>{state.concordance.revised.title}</h2>
    </div>
    <ul class="changes">
      for change in @shown key key_of(change) { <ChangeRow change={change}/> }
    </ul>
    if @shown.is_empty() { <p class="empty">"No names match."</p> }
  </section>
}

fn is_unsettled(change: Change) -> Bool {
  change.kind == :unmarked or change.old_names.any(name => state.findings.has(name))
}

fn key_of(change: Change) -> Text {
  if change.old_names.first() is some(name) {
    "old {name}"
  } else {
    "new {change.revised_names[0]}"
  }
}

view ChangeRow(change: Change) {
  rows = max(change.old_names.size, change.revised_names.size)
  height = max(rows * row_height, change.links.size * lane_height)
  is_open = change.old_names.any(name => name == navigation.species?.name)

  <li class="change kind-{change.kind.name}" class.open={is_open}>
    <span class="kind eyebrow">{change.kind.label}</span>
    <div class="old-names">
      for name in change.old_names {
        <button
          class="plain"
          aria-current={if name == navigation.species?.name { "true" }}
          on.click={navigation.open_species(name)}
        >
          <Beetle old_name={name}/><i>{name}</i>
          if state.findings.has(name) {
            <span class="flag"><Icon name={icons.triangle_alert}/></span>
          }
        </button>
      }
    </div>
    <svg class="threads" width={gap_width} height={height} aria-hidden="true">
      for at, link in change.links key "{link.pair.from}→{link.pair.to}" {
        <Thread link={link} position={at} change={change} height={height}/>
      }
    </svg>
    <div class="revised-names">
      for name in change.revised_names { <i>{name}</i> }
    </div>
  </li>
}

// Each side of a change is centered.
fn height_of(name: Str, side: [Text], height: Int) -> Int {
  at = side.find_where(other => other == name) else panic("a change has both ends of its links")
  (height + (2 * at + 1 - side.size) * row_height) / 2
}

// A piece of a path that's level at both ends.
fn curve(from_x: Int, from_y: Int, to_x: Int, to_y: Int) -> Text {
  middle = (from_x + to_x) / 2
  "C{middle} {from_y} {middle} {to_y} {to_x} {to_y}"
}

view Thread(link: Link, position: Int, change: Change, height: Int) {
  from = height_of(link.pair.from, change.old_names, height)
  to = height_of(link.pair.to, change.revised_names, height)
  lane = (2 * position + 1) * height / (2 * change.links.size)

  // A split or a merger has its marks toward the end where it fans out.
  percent_across = match (change.old_names.size, change.revised_names.size) {
    (1, 1) => 50
    (1, _) => 75
    (_, 1) => 25
    else => 50
  }

  across = gap_width * percent_across / 100
  (left, right) = (across - mark_width / 2 - 1, across + mark_width / 2 + 1)
  route = curve(2, from, left, lane)
    + curve(left, lane, right, lane)
    + curve(right, lane, gap_width - 2, to)

  <g class="thread" class.loose={link.relation is none}>
    <path d="M2 {from}{route}"/>
    <g transform="translate({across} {lane})">
      <rect x={-mark_width / 2} y="-7" width={mark_width} height="14" rx="7"/>
      <text>{link.relation?.symbol else "?"}</text>
    </g>
  </g>
}
