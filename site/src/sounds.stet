// Everything that can be heard, by what it means. instruments.stet says how each one is made.
import ./mud { Foot, Kind }
import ./water { Dancer }

pub type Sound =
  // The beat, and your feet.
  | pulse(is_strong: Bool)
  | splash(dancer: Dancer, foot: Foot, kind: Kind)
  | slosh(dancer: Dancer, foot: Foot)
  | new_mud(foot: Foot, kind: Kind)
  | gong(hz: F64)
  // A morsel's journey. Its height goes from 0 at the mud to 1 at the surface.
  | bubble(foot: Foot, kind: Kind, height: F64)
  | surfacing(foot: Foot, kind: Kind)
  | note(foot: Foot, kind: Kind, hz: F64)
  // Your beak.
  | gulp(hz: F64)
  | sip
  // The chick's voice.
  | peep
  | trill
  | sigh

pub data Cue { time: Int, sound: Sound }
