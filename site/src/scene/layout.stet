// Where things stand in the picture. It's cut away at the waterline, so that you can see the mud.

// The picture always fits the window's height, and loses its sides. x is 0 in the middle.
pub const width = 4000.0
pub const height = 900.0
pub const left = -width / 2.0

pub const horizon = 490.0
pub const waterline = 610.0
pub const bed = 815.0

pub data Point { x: F64, y: F64 }
pub Point is vector

pub fn Point.new(x: F64, y: F64) -> Point { Point { x, y } }
pub fn Point.toward(self, other: Point, amount: F64) -> Point { self + (other - self) * amount }
pub fn Point.pair(self) -> Text { "{@x.to_fixed(1)} {@y.to_fixed(1)}" }

pub const your_x = -115.0
pub const chick_x = 235.0

// Every morsel surfaces here, under your beak.
pub const catch_point = Point(110.0, waterline)

// Falls from 1 to 0 over the `span` after something happens, and is 0 at any other time.
pub fn fading(age: Int, span: Int) -> F64 {
  if 0 <= age < span { 1.0 - F64(age) / F64(span) } else { 0.0 }
}
