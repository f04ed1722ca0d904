// The candidates' ranges on the map, with a pin wherever specimens were collected.
import extra/zoomable { Zoomable }
import ../rules/areas { AreaList }
import ../rules/atlas { Atlas, Region }
import ../rules/changes { Link }
import ../rules/plan { Case }
import ../state
import ./colors { color_of }

const margin = 30
const room_for_buttons = 130
const pin_spacing = 58

// The specimens that share a locality and an outcome. `name` is none if they haven't been named.
data Pin { regions: List<Region>, name: Text?, needs_expert: Bool, count: Int, x: Int, y: Int }

pub view RangeMap(links: List<Link>, cases: List<Case>, lit_areas: List<Text>) {
  live map = state.current.atlas
  live list = state.concordance.area_list

  <figure class="range-map">
    <Zoomable label="Ranges and specimens">
      <svg
        viewBox="{-margin} {-margin} {@map.width + 2 * margin} {@map.height + margin + room_for_buttons}"
        role="img"
        aria-label="A map of the ranges and specimens that are listed on this page"
      >
        for region in @map.regions { <path class="shore" d={region.outline}/> }
        for region in @map.regions { <path class="land" d={region.outline}/> }
        for at, link in links key link.pair.to {
          if link.relation != :unrelated {
            <Range name={link.pair.to} position={at} color={color_of(links, link.pair.to)}/>
          }
        }
        for region in regions_for(@map, @list, lit_areas) {
          <path class="lit" d={region.outline}/>
        }
        for at, pin in pins_for(@map, @list, cases) key at { <PinMark pin={pin} links={links}/> }
        for region in @map.regions {
          <text class="area" x={region.x} y={region.y - 22}>{region.name}</text>
        }
      </svg>
    </Zoomable>
    <figcaption>
      "Hatching shows the recorded ranges, and a dashed border a record in only a part. Pins count specimens, and a ? means that they need an expert. Dotted lines join the areas of a vague locality."
    </figcaption>
  </figure>
}

// Each candidate is hatched at its own angle, so ranges that overlap show as a lattice.
view Range(name: Str, position: Int, color: Int) {
  species = state.concordance.revised.get(name) else return
  list = state.concordance.area_list

  <g class="range candidate-{color}" data-species={name}>
    <pattern
      id="hatch-{position}"
      width="14"
      height="14"
      patternUnits="userSpaceOnUse"
      patternTransform="rotate({45 + position * 90 + position / 2 * 45})"
    >
      <rect width="14" height="14" opacity="0.2"/>
      <rect width="3" height="14" opacity="0.4"/>
    </pattern>
    for region in state.current.atlas.regions if list.touches(species.range, region.name) {
      if list.covers(species.range, region.name) {
        <path d={region.outline} fill="url(#hatch-{position})" data-area={region.name}/>
      } else {
        <path class="partly" d={region.outline} data-part-of={region.name}/>
      }
    }
  </g>
}

// A vague locality's pin stands between its areas, with a line to each.
view PinMark(pin: Pin, links: List<Link>) {
  <g
    class="pin candidate-{color_of(links, pin.name)}"
    class.named={pin.name is not none}
    class.needs-expert={pin.needs_expert}
    data-areas={pin.regions.map(region => region.name).join(";")}
  >
    if pin.regions.size > 1 {
      for region in pin.regions {
        <line x1={pin.x} y1={pin.y} x2={region.x} y2={region.y}/>
      }
    }
    <circle cx={pin.x} cy={pin.y} r="26"/>
    <text x={pin.x} y={pin.y}>
      "{pin.count}" if pin.needs_expert { "?" }
    </text>
  </g>
}

fn regions_for(map: Atlas, list: AreaList, areas: [Text]) -> List<Region> {
  Map.of(areas.filter_map(area => map.region_for(list, area)), it => (it.name, it)).values()
}

// Vague pins come first, so that their lines pass under the others.
fn pins_for(map: Atlas, list: AreaList, cases: [Case]) -> List<Pin> {
  var counts = Map<(List<Text>, Text?, Bool), Int>(), drawn_as = Map<Text, Text>()
  for area in Set.of(cases.flat_map(case => case.areas)) {
    drawn_as[area] = map.region_for(list, area)?.name else list.main_name(area)
  }

  for case in cases {
    locality = Set.of(case.areas.map(area => drawn_as[area])).keys().sorted()
    outcome = (locality, case.status.revised_name(), case.status is :examine(_))
    counts.get_or_insert(outcome, 0) += 1
  }

  var pins = List<Pin>()
  for (areas, name, needs_expert), count in counts {
    regions = regions_for(map, list, areas)
    if regions.is_empty() { continue }
    neighbors = pins.count(pin => pin.regions == regions)
    x = regions.sum(region => region.x) / regions.size + neighbors * pin_spacing
    y = regions.sum(region => region.y) / regions.size + 18
    pins.push(Pin { regions, name, needs_expert, count, x, y })
  }

  pins.sorted_by(pin => -pin.regions.size)
}
