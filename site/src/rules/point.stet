// A position or a velocity in the picture's units, with y pointing down.
pub data Point { x: F64 = 0.0, y: F64 = 0.0 }
pub Point is vector

pub spec fn Point.is_finite(self) -> Bool { @x.is_finite() and @y.is_finite() }

pub fn Point.length(self) -> F64 { (@x * @x + @y * @y).sqrt() }

pub fn Point.distance_to(self, other: Point) -> F64 { (other - self).length() }

// The point that is `share` of the way from here to `other`.
pub fn Point.toward(self, other: Point, share: F64) -> Point { self + (other - self) * share }
