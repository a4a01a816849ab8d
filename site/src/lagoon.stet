// The lagoons of a season, in the order that they're visited.
import json { Json }
import ./beats { phrase_beats }
import ./mud { Mud }

// You cross one bed of mud in each phrase, and this many in a full turn.
pub const beds_in_turn = 8
pub const turn_beats: Int = beds_in_turn * phrase_beats

pub table Lagoon | title: Str      | phrases: Size {
  first_light    | "First Light"   | 12
  nursery        | "The Nursery"   | 16
  salt_mirror    | "Salt Mirror"   | 16
  ember_flats    | "Ember Flats"   | 16
  moon_water     | "Moon Water"    | 16
  far_shore      | "The Far Shore" | 10
}

pub Lagoon is Json

table beds(lagoon: Lagoon) -> [Mud; 8] {
  :first_light => [:shrimp, :shrimp, :shrimp, :shrimp, :shrimp, :seeds, :seeds, :seeds]
  :nursery     => [:shrimp, :shrimp, :shrimp, :shrimp, :seeds, :seeds, :seeds, :seeds]
  :salt_mirror => [:seeds, :seeds, :seed_shrimp, :seed_shrimp, :shrimp, :shrimp, :shrimp_seed, :seeds]
  :ember_flats => [:snails, :snails, :snails, :seeds, :seeds, :shrimp, :shrimp, :snail_shrimp]
  :moon_water  => [:seeds, :seeds, :seed_snail, :snails, :snail_shrimp, :shrimp, :seed_shrimp, :seeds]
  :far_shore   => [:shrimp, :shrimp, :seeds, :seeds, :seed_shrimp, :shrimp, :snails, :seeds]
}

// In the last lagoon the chick dances alone, and you only listen and eat.
pub fn Lagoon.is_solo(self) -> Bool { self == :far_shore }

pub fn Lagoon.next(self) -> Lagoon? { Lagoon.all.get(Int(self) + 1) }
pub fn Lagoon.previous(self) -> Lagoon? { Lagoon.all.get(Int(self) - 1) }

pub fn Lagoon.mud_at(self, beat: Int) -> Mud {
  beds(self)[beat.floor_div(phrase_beats).floor_mod(beds_in_turn)]
}

expect [39, 40, 63, 64].map(beat => Lagoon.first_light.mud_at(beat))
  == [:shrimp, :seeds, :seeds, :shrimp]
