// What lives in the mud, and which of it each foot stirs up.

pub type Foot = left | right

pub table Kind | rise_beats: Int | plural: Str {
  shrimp       | 2               | "shrimp"
  seed         | 4               | "seeds"
  snail        | 6               | "snails"
}

// On a seam between two beds, each foot stands in a different one.
pub table Mud  | left: Kind | right: Kind {
  shrimp       | :shrimp    | :shrimp
  seeds        | :seed      | :seed
  snails       | :snail     | :snail
  seed_shrimp  | :seed      | :shrimp
  shrimp_seed  | :shrimp    | :seed
  snail_shrimp | :snail     | :shrimp
  seed_snail   | :seed      | :snail
}

pub fn Mud.under(self, foot: Foot) -> Kind {
  match foot {
    :left => @left
    :right => @right
  }
}
