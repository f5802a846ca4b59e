// The villages' borders on the map. Each has the land that's nearer to it than to any other.
import ../rules/district { Village }

data Point { x: F64, y: F64 }

// SVG paths, by village.
pub const borders: List<Text> = Village.all.map(village => path(territory(village)))

fn centre(village: Village) -> Point { Point { x: F64(village.x), y: F64(village.y) } }

fn Point.toward(self, other: Point, share: F64) -> Point {
  Point { x: @x + (other.x - @x) * share, y: @y + (other.y - @y) * share }
}

fn Point.squared_distance(self, other: Point) -> F64 {
  (@x - other.x) * (@x - other.x) + (@y - other.y) * (@y - other.y)
}

fn territory(village: Village) -> List<Point> {
  home = centre(village)
  var corners = List.filled_by(14, i => {
    angle = F64(i) * 6.2832 / 14.0
    Point { x: home.x + 41.0 * angle.cos(), y: home.y + 41.0 * angle.sin() }
  })

  for other in Village.all {
    if other != village { corners = keep_nearer(corners, home, centre(other)) }
  }

  corners
}

// Cuts away the part of a polygon that's nearer to `rival` than to `home`.
fn keep_nearer(corners: [Point], home: Point, rival: Point) -> List<Point> {
  leads = corners.map(corner => corner.squared_distance(rival) - corner.squared_distance(home))
  var kept = List<Point>()
  for i, corner in corners {
    next = (i + 1) % corners.size
    if leads[i] >= 0.0 { kept.push(corner) }
    if (leads[i] >= 0.0) != (leads[next] >= 0.0) {
      kept.push(corner.toward(corners[next], leads[i] / (leads[i] - leads[next])))
    }
  }

  kept
}

fn path(corners: [Point]) -> Text {
  var points = List<Text>()
  for i, corner in corners {
    for step in 0..6 {
      point = bend(corner.toward(corners[(i + 1) % corners.size], F64(step) / 6.0))
      points.push("{point.x.to_fixed(1)} {point.y.to_fixed(1)}")
    }
  }

  "M{points.join("L")}Z"
}

// Real borders wander. The whole plane is bent, so that neighbours still meet.
fn bend(point: Point) -> Point {
  Point {
    x: point.x + 1.5 * (point.y / 6.0 + point.x / 23.0).sin(),
    y: point.y + 1.5 * (point.x / 7.0 - point.y / 19.0).sin(),
  }
}
