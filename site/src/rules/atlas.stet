// The outlines of the areas. They're only drawn: no name is ever decided from them.

// The longer side of every map, in the units of its drawing.
pub const map_size = 1000

// `outline` is an SVG path, and `x` and `y` are where the area's name and specimens are drawn.
pub data Region { key name: Text, outline: Text, x: Int, y: Int }

pub data Atlas { width: Int = map_size, height: Int = map_size, regions: List<Region> = [] }

pub fn Atlas.get(self, name: Str) -> Region? { @regions.first_where(region => region.name == name) }
