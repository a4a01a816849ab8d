// The drills of the practice pool, in the order that they're taught.

pub table Drill | title: Str {
  feet          | "Feet"
  beak          | "Beak"
  slow_mud      | "Slow Mud"
  chick         | "Chick"
  round         | "Round"
}

pub const phrases_in_try = 4

pub fn Drill.next(self) -> Drill? { Drill.all.get(Int(self) + 1) }
pub fn Drill.previous(self) -> Drill? { Drill.all.get(Int(self) - 1) }
