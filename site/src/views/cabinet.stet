// A picture of the drawers, as they are or as they will be. The beetles glide between the two.
import ../navigation
import ../rules/moves { destination }
import ../rules/plan { Case }
import ../state
import ./beetle { Beetle }

// cabinet.css lays out the same grid.
const drawers_across = 3
const slots_across = 7
const slots_in_drawer = 21

// A large collection would have more beetles than a browser can draw smoothly.
const max_drawers = 18

data Placed { case: Case, drawer: Text, slot: Int }

pub view Cabinet(shows_after: Bool) {
  live all_drawers = drawers_in_use()
  live drawers =
    @all_drawers[..min(@all_drawers.size, max_drawers)].sorted_by(name => (name.size, name[..]))
  live placed = place(shows_after)

  <div class="cabinet">
    for drawer in @drawers {
      count = @placed.count(it => it.drawer == drawer)
      <div class="drawer">
        <span class="plate">
          <b>{drawer_label(drawer)}</b>
          if count > slots_in_drawer { " · {slots_in_drawer} of {count}" } else { " · {count}" }
        </span>
      </div>
    }
    for one in @placed key one.case.specimen.number {
      if one.slot < slots_in_drawer and @drawers.find(one.drawer) is some(at) {
        <Mounted
          case={one.case}
          column={at % drawers_across}
          row={at / drawers_across}
          slot={one.slot}
        />
      }
    }
  </div>
  if @all_drawers.size > max_drawers {
    <p class="muted">
      "This shows {max_drawers} of the {@all_drawers.size} drawers, starting with those that have moves."
    </p>
  }
}

view Mounted(case: Case, column: Int, row: Int, slot: Int) {
  specimen = case.specimen

  <button
    class="plain mounted"
    class.moving={destination(state.concordance.revised, case) != specimen.drawer}
    class.needs-expert={case.status is :examine(_)}
    tabindex="-1"
    aria-label={specimen.number}
    data-tip="{specimen.number}, {case.status.revised_name() else specimen.old_name()}"
    style.--column={column}
    style.--row={row}
    style.--across={slot % slots_across}
    style.--down={slot / slots_across}
    on.click={navigation.open_specimen(specimen.number)}
  >
    <Beetle old_name={specimen.old_name()}/>
  </button>
}

pub fn drawer_label(drawer: Str) -> Text {
  if drawer.is_empty() { "No drawer" } else { "Drawer {drawer}" }
}

// Those that have moves come first.
fn drawers_in_use() -> List<Text> {
  busy = state.pending_moves.flat_map(move => [move.from, move.to])
  occupied = state.cases.map(case => case.specimen.drawer)
  planned = state.concordance.revised.species.map(it => it.drawer).filter(it => not it.is_empty())
  Set.of(busy + occupied + planned).keys()
}

fn place(shows_after: Bool) -> List<Placed> {
  var filled = Map<Text, Int>(), placed = List<Placed>()
  for case in state.cases {
    drawer = if shows_after {
      destination(state.concordance.revised, case)
    } else {
      case.specimen.drawer
    }

    placed.push(Placed { case, drawer, slot: filled.get(drawer) else 0 })
    filled.get_or_insert(drawer, 0) += 1
  }

  placed
}
