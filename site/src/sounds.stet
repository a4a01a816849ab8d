// Everything that can be heard, by what it means. instruments.stet says how each one is made.
import ./mud { Foot, Kind }
import ./water { Dancer }

pub type Sound =
  // The beat, and your feet.
  | pulse(is_strong: Bool)
  | splash(dancer: Dancer, foot: Foot, kind: Kind)
  | slosh(dancer: Dancer, foot: Foot)
  | new_mud(foot: Foot, kind: Kind)
  | gong(hz: F64)
  // A morsel's journey. Its height goes from 0 at the mud to 1 at the surface.
  | bubble(foot: Foot, kind: Kind, height: F64)
  | surfacing(foot: Foot, kind: Kind)
  | note(foot: Foot, kind: Kind, hz: F64)
  // Your beak.
  | gulp(hz: F64)
  | sip
  // The chick's voice.
  | peep
  | trill
  | sigh
  // The flock. Its bearing is in radians, clockwise from straight ahead.
  | murmur(bearing: F64, seed: Int)
  | call(foot: Foot, hz: F64)
  | cheer(bearing: F64, hz: F64)
  // The band, whose parts come and go with the music's fullness.
  | drone(hz: F64)
  | bass(hz: F64)
  | shaker
  | reed(hz: F64)
  | choir(hz: F64)

pub data Cue { time: Int, sound: Sound }
