// Maps for the tests to load.

// A GeoJSON file with a square for each area, in a row.
pub fn map_of(areas: [Text]) -> Text {
  features = List.filled_by(areas.size, at => {
    ring = "[[{at},0],[{at + 1},0],[{at + 1},1],[{at},1]]"
    outline = `{"type":"Polygon","coordinates":[` + ring + `]}`
    `{"properties":{"name":"` + areas[at] + `"},"geometry":` + outline + `}`
  })

  `{"features":[` + features.join(",") + `]}`
}
