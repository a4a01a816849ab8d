// Where you dance: in one of the season's lagoons, or at a drill in the practice pool.
import ./beats { phrase_beats }
import ./drill { Drill, phrases_in_try }
import ./lagoon { Lagoon }
import ./mud { Mud }

pub type Place = lagoon(Lagoon) | pool(Drill)

pub fn Place.title(self) -> Text {
  match self {
    :lagoon(lagoon) => lagoon.title
    :pool(drill) => drill.title
  }
}

pub fn Place.phrases(self) -> Size {
  if self is :lagoon(lagoon) { lagoon.phrases } else { phrases_in_try }
}

pub fn Place.is_solo(self) -> Bool { self is :lagoon(lagoon) and lagoon.is_solo() }

pub fn Place.mud_at(self, beat: Int) -> Mud {
  match self {
    :lagoon(lagoon) => lagoon.mud_at(beat)
    :pool(:slow_mud) => if beat < 2 * phrase_beats { :seeds } else { :snails }
    :pool(_) => :shrimp
  }
}

// The lagoon whose scale and scenery it has. The pool borrows The Nursery's.
pub fn Place.backdrop(self) -> Lagoon {
  if self is :lagoon(lagoon) { lagoon } else { :nursery }
}
