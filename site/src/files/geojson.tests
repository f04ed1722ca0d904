fn feature(name: Str, kind: Str, coordinates: Str) -> Text {
  geometry = `{"type":"` + kind + `","coordinates":` + coordinates + `}`
  `{"properties":{"name":"` + name + `"},"geometry":` + geometry + `}`
}

fn atlas_of(features: [Text]) -> Atlas {
  var gazetteer = Gazetteer(known: ["West"])
  read_atlas(`{"features":[` + features.join(",") + `]}`, edit gazetteer)
}

test "a map is scaled to fit, with north at the top" {
  drawn = atlas_of([
    feature("WEST", "Polygon", "[[[0,-1],[2,-1],[2,1],[0,1]]]"),
    feature("East", "MultiPolygon", "[[[[3,-1],[4,-1],[4,0]]],[[[2,0],[4,0],[4,1],[2,1]]]]"),
  ])

  expect (drawn.width, drawn.height) == (1000, 500)
  expect drawn.regions[0]
    == Region { name: "West", outline: "M0 500 500 500 500 0 0 0Z", x: 250, y: 250 }
  expect (drawn.regions[1].x, drawn.regions[1].y) == (750, 125)
}

test "a degree of longitude is half as wide at 60° north" {
  drawn = atlas_of([feature("West", "Polygon", "[[[0,59],[2,59],[2,61],[0,61]]]")])
  expect (drawn.width, drawn.height) == (500, 1000)
}

test "a map with nothing to draw, or that isn't in degrees, is refused" {
  expect atlas_of([]) fails Refusal { .. }
  expect atlas_of(["nonsense"]) fails Refusal { .. }
  expect atlas_of([feature("West", "Point", "[1,2]")]) fails Refusal { .. }
  expect atlas_of([feature("West", "Polygon", "[[[1,1],[1,1],[1,1]]]")]) fails Refusal { .. }
  expect atlas_of([feature("West", "Polygon", "[[[0,0],[9000,0],[0,9000]]]")]) fails Refusal { .. }
}

const unlocated = `{"properties":{"name":"South"},"geometry":null}`

test "a feature with a null geometry is skipped" {
  drawn = atlas_of([feature("North", "Polygon", "[[[0,0],[1,0],[1,1]]]"), unlocated])
  expect drawn.regions.map(region => region.name) == ["North"]
}

table Shapeless | text: Str {
  no_geometry   | unlocated
  no_properties | `{"properties":null,"geometry":null}`
  same_name     | `{"properties":{"name":"West"},"geometry":null}`
  point         | `{"properties":{},"geometry":{"type":"Point","coordinates":[50,50]}}`
  no_rings      | `{"properties":{},"geometry":{"type":"Polygon","coordinates":[]}}`
}

test "features with no polygon make no difference, wherever they are" (
  before: [Shapeless],
  after: [Shapeless],
) {
  west = feature("West", "Polygon", "[[[0,0],[1,0],[1,1]]]")
  features = before.map(it => "{it.text}") + [west] + after.map(it => "{it.text}")
  expect atlas_of(features) == atlas_of([west])
}
