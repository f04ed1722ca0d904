// Reading the outlines of areas from GeoJSON, and flattening them into a drawing.
import json
import ../refusal { Refusal }
import ../rules/atlas { Atlas, Region, map_size }
import ./gazetteer { Gazetteer }

// A point that's nearer than this to the one before it is left out, to keep the saved map small.
const least_step = 3

data Position { longitude: F64, latitude: F64 }
data Point { x: Int, y: Int }

type Ring = List<Position>

pub fn read_atlas(text: Str, edit gazetteer: Gazetteer) -> Atlas {
  shapes = read_shapes(text, edit gazetteer) catch json.Error(error) {
    fail Refusal { message: "This isn't GeoJSON with a name for each polygon: {error}." }
  }

  projection = Projection.round(shapes.values().flat_map(rings => rings.flat_map(ring => ring)))
    else fail Refusal { message: "The map has no polygons to draw." }
  corner = projection.place(projection.southeast)
  regions = shapes.map((name, rings) => region(name, rings.map(ring => projection.trace(ring))))
  Atlas { width: corner.x, height: corner.y, regions }
}

fn read_shapes(text: Str, edit gazetteer: Gazetteer) -> Map<Text, List<Ring>> {
  var shapes = Map<Text, List<Ring>>()
  document = json.parse(text)
  for feature in document.at("features").items() {
    for ring in rings_of(feature.at("geometry")).filter(it => it.size >= 3) {
      name = gazetteer.region(feature.at("properties").at("name").text())
      shapes.get_or_insert(name, []).push(ring.map(position))
    }
  }

  shapes
}

fn rings_of(geometry: json.Node) -> List<List<List<F64>>> {
  if geometry.value() is :null { return [] }

  coordinates = geometry.at("coordinates")
  match geometry.at("type").text() {
    "Polygon" => coordinates.decode<List<List<List<F64>>>>()
    "MultiPolygon" => coordinates.decode<List<List<List<List<F64>>>>>().flat_map(rings => rings)
    else => []
  }
}

fn position(numbers: List<F64>) -> Position {
  if numbers is [longitude, latitude, ..] and longitude.abs() <= 360.0 and latitude.abs() <= 90.0 {
    return Position { longitude, latitude }
  }

  fail Refusal { message: "The map's points have to be longitudes and latitudes, in degrees." }
}

// `across` and `down` are the drawing's units in one degree.
data Projection { northwest: Position, southeast: Position, across: F64, down: F64 }

fn Projection.round(positions: [Position]) -> Projection? {
  (longitudes, latitudes) = (positions.map(it => it.longitude), positions.map(it => it.latitude))
  northwest = Position { longitude: try longitudes.min(), latitude: try latitudes.max() }
  southeast = Position { longitude: try longitudes.max(), latitude: try latitudes.min() }

  // Meridians draw together toward the poles.
  squeeze = ((northwest.latitude + southeast.latitude) / 2.0).to_radians().cos()
  width = (southeast.longitude - northwest.longitude) * squeeze
  height = northwest.latitude - southeast.latitude
  if width <= 0.0 or height <= 0.0 { return none }

  down = F64(map_size) / max(width, height)
  Projection { northwest, southeast, across: down * squeeze, down }
}

fn Projection.place(self, at: Position) -> Point {
  Point {
    x: ((at.longitude - @northwest.longitude) * @across).round().to_int_clamped(0, map_size),
    y: ((@northwest.latitude - at.latitude) * @down).round().to_int_clamped(0, map_size),
  }
}

fn Projection.trace(self, ring: Ring) -> List<Point> {
  var points = List<Point>()
  for at in ring {
    point = @place(at)
    if points.last() is some(last)
        and (point.x - last.x).abs() + (point.y - last.y).abs() < least_step {
      continue
    }

    points.push(point)
  }

  points
}

fn region(name: Str, rings: [List<Point>]) -> Region {
  outline = rings.map(ring => "M{ring.map(point => "{point.x} {point.y}").join(" ")}Z").join("")
  mainland = rings.max_by(ring => moments(ring).0.abs()) else panic("every shape has a ring")
  (weight, x, y) = moments(mainland)
  if weight == 0 {
    return Region { name, outline, x: mainland[0].x, y: mainland[0].y }
  }

  Region { name, outline, x: x / weight, y: y / weight }
}

// The shoelace sums for a ring. The first is in proportion to its area, and the others divided by
// that are its center of mass.
fn moments(ring: [Point]) -> (Int, Int, Int) {
  var weight = 0, x = 0, y = 0
  for at, point in ring {
    next = ring[(at + 1) % ring.size]
    cross = point.x * next.y - next.x * point.y
    weight += 3 * cross
    x += (point.x + next.x) * cross
    y += (point.y + next.y) * cross
  }

  (weight, x, y)
}
