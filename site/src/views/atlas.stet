// Lays Canada out on a flat map. coast.txt is a rough sketch, with a name for each piece of land
// and then its corners, in degrees north and west.
import ../rules/places { Town }

pub const width = 660
pub const height = 440

const coast: Str = embed "coast.txt"

pub data Point { x: F64, y: F64 }

fn Point.text(self) -> Text { "{@x} {@y}" }

// It's a conic projection, true along 55° north and upright at 94° west.
fn project(latitude: F64, longitude: F64) -> Point {
  radius = (95.0 - latitude) * 13.0
  angle = ((longitude + 94.0) * 0.82).to_radians()
  (x, y) = (304.0 + radius * angle.sin(), radius * angle.cos() - 243.0)
  Point { x: x.round_to(1), y: y.round_to(1) }
}

pub fn locate(town: Town) -> Point { project(town.latitude, town.longitude) }

pub const land: Text = coast.split(';').list().map(shape => outline(shape)).join(" ")

fn outline(shape: Str) -> Text {
  "M{shape.words().list()[1..].map(corner => read_corner(corner).text()).join("L")}Z"
}

fn read_corner(corner: Str) -> Point {
  degrees = corner.split(',').list().map(it => it.to_float() else panic("a corner isn't a number"))
  project(degrees[0], -degrees[1])
}

// A path that bows upward, and more so the farther it goes.
pub fn arc(from: Town, to: Town) -> Text {
  (start, end) = (locate(from), locate(to))
  lift = 0.22 * (start.x - end.x).abs()
  bend = Point { x: (start.x + end.x) / 2.0, y: (start.y + end.y) / 2.0 - lift }
  "M{start.text()}Q{bend.text()} {end.text()}"
}

test "every town is on the map, with the Yukon at the top left" {
  expect Town.all.map(locate).all(it => 0.0 < it.x < F64(width) and 0.0 < it.y < F64(height))
  expect locate(:dawson_city).x < locate(:shelburne).x
  expect locate(:dawson_city).y < locate(:shelburne).y
}
