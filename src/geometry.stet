// Points and boxes on the card, where y grows downward.

pub data Point { x: F64, y: F64 }

pub fn xy(x: F64, y: F64) -> Point { Point { x, y } }

pub fn Point.plus(self, other: Point) -> Point { xy(@x + other.x, @y + other.y) }

pub fn Point.minus(self, other: Point) -> Point { xy(@x - other.x, @y - other.y) }

pub fn Point.times(self, factor: F64) -> Point { xy(@x * factor, @y * factor) }

pub fn Point.dot(self, other: Point) -> F64 { @x * other.x + @y * other.y }

pub fn Point.length(self) -> F64 { @dot(self).sqrt() }

pub fn Point.toward(self, goal: Point, share: F64) -> Point { @plus(goal.minus(self).times(share)) }

// Turns and stretches the point about the origin, just as would take (1, 0) to `axis`.
pub fn Point.along(self, axis: Point) -> Point {
  xy(@x * axis.x - @y * axis.y, @x * axis.y + @y * axis.x)
}

// The point that's one unit from the origin, this far clockwise from the right.
pub fn direction(angle: F64) -> Point { xy(angle.cos(), angle.sin()) }

// An upright box with rounded corners.
pub data Plate { low: Point, high: Point, radius: F64 = 0.0 }

pub fn plate(left: F64, top: F64, right: F64, bottom: F64, radius: F64 = 0.0) -> Plate {
  Plate { low: xy(left, top), high: xy(right, bottom), radius }
}

pub fn circle(center: Point, radius: F64) -> Plate {
  plate(center.x - radius, center.y - radius, center.x + radius, center.y + radius, radius)
}

pub fn Plate.corners(self) -> [Point; 4] { [@low, xy(@high.x, @low.y), @high, xy(@low.x, @high.y)] }

// How far the point is from the edge, which is negative inside.
pub fn Plate.distance(self, point: Point) -> F64 {
  across = max(@low.x - point.x, point.x - @high.x) + @radius
  down = max(@low.y - point.y, point.y - @high.y) + @radius
  (if across > 0.0 and down > 0.0 { xy(across, down).length() } else { max(across, down) })
    - @radius
}

// The smallest box that holds the points with this much room around them.
pub fn bounds(points: [Point], margin: F64) -> Plate {
  var low = points[0], high = points[0]
  for point in points {
    low = xy(min(low.x, point.x), min(low.y, point.y))
    high = xy(max(high.x, point.x), max(high.y, point.y))
  }

  plate(low.x - margin, low.y - margin, high.x + margin, high.y + margin)
}

// Rises from 0 at `low` to 1 at `high`, starting and stopping gently.
pub fn ease(value: F64, low: F64, high: F64) -> F64 {
  share = ((value - low) / (high - low)).clamp(0.0, 1.0)
  share * share * (3.0 - 2.0 * share)
}
