// One old species' specimens, sorted by what becomes of them.
import ../navigation
import ../phrases { caption_for, locality_of }
import ../rules/changes { Link }
import ../rules/plan { Case }
import ./colors { color_of }

// `on.point` has the areas of the specimen that the pointer or the focus is on.
pub view Outcomes(links: List<Link>, cases: List<Case>, on.point: List<Text>) {
  if cases.is_empty() {
    <p class="muted">"The museum has no specimens under this name."</p>
  }
  <ul class="outcomes">
    for heading, group in by_outcome(links, cases) {
      status = group[0].status
      is_named = status.revised_name() is not none
      <li
        class="candidate-{color_of(links, status.revised_name())} stage-{status.stage().name}"
        class.named={is_named}
      >
        <h3>
          <span class="count">{group.size}</span>
          if is_named { <i>{heading}</i> } else { <span>{heading}</span> }
        </h3>
        <div class="numbers">
          for case in group key case.specimen.number {
            <button
              class="plain catalog-number"
              data-tip={locality_of(case.specimen, case.areas)}
              on.click={navigation.open_specimen(case.specimen.number)}
              on.pointerenter={on.point(case.areas)}
              on.pointerleave={on.point([])}
              on.focus={on.point(case.areas)}
              on.blur={on.point([])}
            >
              {case.specimen.number}
            </button>
          }
        </div>
      </li>
    }
  </ul>
}

// A heading is a revised name, or else the reason for having none. The candidates come first.
fn by_outcome(links: [Link], cases: [Case]) -> Map<Text, List<Case>> {
  var groups = Map<Text, List<Case>>()
  in_order = cases.sorted_by(
    case => links.find_where(link => link.pair.to == case.status.revised_name()) else links.size
  )
  for case in in_order {
    groups.get_or_insert(case.status.revised_name() else caption_for(case.status), []).push(case)
  }

  groups
}
