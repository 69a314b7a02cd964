// A point or an offset on the hillside. As on a canvas, y points down and angles run clockwise, so
// a stone that rolls to the right turns through a positive angle.
pub data Vector { x: F64 = 0.0, y: F64 = 0.0 }
pub Vector is vector

pub fn Vector.new(x: F64, y: F64) -> Vector { Vector { x, y } }
pub fn Vector.dot(self, other: Vector) -> F64 { @x * other.x + @y * other.y }
pub fn Vector.cross(self, other: Vector) -> F64 { @x * other.y - @y * other.x }
pub fn Vector.length(self) -> F64 { @dot(self).sqrt() }
pub fn Vector.angle(self) -> F64 { @y.atan2(@x) }
pub fn Vector.distance_to(self, other: Vector) -> F64 { (other - self).length() }
pub fn Vector.toward(self, other: Vector, share: F64) -> Vector { self + (other - self) * share }

pub fn Vector.turned(self, angle: F64) -> Vector {
  (sine, cosine) = (angle.sin(), angle.cos())
  Vector(@x * cosine - @y * sine, @x * sine + @y * cosine)
}

// How far this point is along a line, where 0 is level with its start and 1 with its end.
pub fn Vector.share_along(self, start: Vector, end: Vector) -> F64 {
  line = end - start
  (self - start).dot(line) / line.dot(line)
}

// Where the block is. `origin` is the middle of the square that it began as, so no cut moves it.
pub data Pose { origin: Vector, angle: F64 }

pub fn Pose.place(self, point: Vector) -> Vector { @origin + point.turned(@angle) }

pub fn Pose.swung(self, pivot: Vector, angle: F64) -> Pose {
  Pose { origin: pivot + (@origin - pivot).turned(angle), angle: @angle + angle }
}

// An upright rectangle.
pub data Area { low: Vector, high: Vector }

pub fn Area.around(a: Vector, b: Vector, margin: F64 = 0.0) -> Area {
  Area {
    low: Vector(min(a.x, b.x) - margin, min(a.y, b.y) - margin),
    high: Vector(max(a.x, b.x) + margin, max(a.y, b.y) + margin),
  }
}

pub fn Area.overlaps(self, other: Area) -> Bool {
  @low.x < other.high.x
    and other.low.x < @high.x
    and @low.y < other.high.y
    and other.low.y < @high.y
}

pub fn Area.holds(self, other: Area) -> Bool {
  @low.x <= other.low.x
    and other.high.x <= @high.x
    and @low.y <= other.low.y
    and other.high.y <= @high.y
}
