// Where things go in the drawings.
import math { tau }
import ./ring { Place }

pub data Point { x: F64, y: F64 }

// Neighbors stand this far apart.
pub const pitch = 100.0

// The marks of a result, of which the arrow points to the right.
pub const arrow = "M-5.5 0H5M.5-5 5.5 0 .5 5"
pub const equals_sign = "M-4.5-2.8h9M-4.5 2.8h9"

// An angle is in turns, clockwise from the right.
pub fn polar(radius: F64, turns: F64) -> Point {
  Point { x: radius * (turns * tau).cos(), y: radius * (turns * tau).sin() }
}

pub fn position_of(place: Place) -> Point {
  Point {
    x: pitch * (F64(place.column) + F64(place.row) / 2.0),
    y: pitch * F64(place.row) * 0.75.sqrt(),
  }
}

pub fn Point.toward(self, other: Point, share: F64) -> Point {
  Point { x: @x + (other.x - @x) * share, y: @y + (other.y - @y) * share }
}

pub fn Point.minus(self, other: Point) -> Point { Point { x: @x - other.x, y: @y - other.y } }

pub fn Point.degrees_to(self, other: Point) -> F64 {
  (other.y - @y).atan2(other.x - @x) * 360.0 / tau
}

pub fn Point.text(self) -> Text { "{@x.to_fixed(1)} {@y.to_fixed(1)}" }

pub fn hexagon_corners(radius: F64) -> List<Point> {
  List.filled_by(6, corner => polar(radius, F64(corner) / 6.0))
}

// The points of a polygon, for the flash of a bout and the rays around a champion.
pub fn starburst(radius: F64, points: Size) -> Text {
  corners = List.filled_by(2 * points, i => {
    polar(if i % 2 == 0 { radius } else { radius * 0.6 }, F64(i) / F64(2 * points)).text()
  })

  corners.join(" ")
}

pub fn hexagon(radius: F64) -> Text {
  "M{hexagon_corners(radius).map(corner => corner.text()).join("L")}Z"
}

// The outline of a skirt, whose scallops lean the way that it spins.
pub fn ruffle(radius: F64, scallops: Size) -> Text {
  step = 1.0 / F64(scallops)
  curves = List.filled_by(scallops, i => {
    "Q{polar(radius * 1.2, (F64(i) + 0.8) * step).text()} {polar(radius, F64(i + 1) * step).text()}"
  })

  "M{radius} 0{curves.join("")}Z"
}

// The folds of a skirt, which curl out from the waist.
pub fn pleats(radius: F64, count: Size) -> Text {
  folds = List.filled_by(count, i => {
    turns = F64(i) / F64(count)
    "M0 0Q{polar(radius * 0.7, turns - 0.13).text()} {polar(radius, turns).text()}"
  })

  folds.join("")
}
