// The outlines of the areas. They're only drawn: no name is ever decided from them.
import ./areas { AreaList }

// The longer side of every map, in the units of its drawing.
pub const map_size = 1000

// `outline` is an SVG path, and `x` and `y` are where the area's name and specimens are drawn.
pub data Region { key name: Text, outline: Text, x: Int, y: Int }

pub data Atlas { width: Int = map_size, height: Int = map_size, regions: List<Region> = [] }

// The smallest region that is this area or lies around it.
pub fn Atlas.region_for(self, list: AreaList, area: Str) -> Region? {
  var found: Region? = none
  for region in @regions {
    if not list.lies_within(area, region.name) { continue }
    if found is some(best) and list.lies_within(best.name, region.name) { continue }
    found = region
  }

  found
}
