// A place or a direction, in meters. x runs to the right along the bank, y is the height above the
// river, and z points into the cliff, whose face is at 0.
pub data Vector { x: F64 = 0.0, y: F64 = 0.0, z: F64 = 0.0 }
pub Vector is vector

pub fn Vector.length(self) -> F64 { (@x * @x + @y * @y + @z * @z).sqrt() }
pub fn Vector.length_on_face(self) -> F64 { (@x * @x + @y * @y).sqrt() }
