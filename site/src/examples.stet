// The sounds that each drill teaches, with what they mean.
import ./cues { after_beat, on_beat }
import ./drill { Drill }
import ./flock
import ./lagoon { Lagoon }
import ./mud { Foot, Kind }
import ./place { Place }
import ./sounds { Cue, Sound }
import ./tuning { octave, pitch, register }

// The cues are timed from the moment that the example is played.
pub data Example { words: Text, cues: List<Cue> }

fn Example.new(words: Str, sound: Sound) -> Example { Example { words, cues: [on_beat(0, sound)] } }

fn note_of(backdrop: Lagoon, kind: Kind) -> Sound {
  :note(:left, kind, pitch(backdrop, register(kind)))
}

pub fn examples_for(drill: Drill) -> List<Example> {
  backdrop = Place.pool(drill).backdrop()
  match drill {
    :feet => [
      Example("A knock is the beat. Stamp with it, on F or J.", :pulse(true)),
      Example(
        "A splash is a stamp on the beat, which stirs something up.",
        :splash(:you, :left, :shrimp),
      ),
      Example("A dull slosh is a stamp between beats, which stirs nothing.", :slosh(:you, :left)),
      Example(
        "At the gong your feet rest, and the last morsels arrive.",
        :gong(pitch(backdrop, -octave)),
      ),
    ]
    :beak => [
      Example(
        "A loud bubble means that your note is half a beat away.",
        :surfacing(:left, :shrimp),
      ),
      Example(
        "A shrimp rings two beats after your stamp. Dip on its note.",
        note_of(backdrop, :shrimp),
      ),
      Example("A sparkling gulp is a catch.", :gulp(pitch(backdrop, register(:shrimp)))),
      Example("A thin sip is an empty dip, which catches nothing.", :sip),
    ]
    :slow_mud => [
      Example {
        words: "A gurgle means that you're stepping onto different mud.",
        cues: Foot.all.map(foot => on_beat(0, :new_mud(foot, :snail))),
      },
      Example("A deeper splash stirs up a seed.", :splash(:you, :left, :seed)),
      Example("The seed rings four beats later.", note_of(backdrop, :seed)),
      Example("The deepest splash stirs up a snail.", :splash(:you, :left, :snail)),
      Example("The snail rings low, six beats later.", note_of(backdrop, :snail)),
    ]
    :chick => [
      Example {
        words: "After two peeps, the next note is the chick's. Leave it alone.",
        cues: [on_beat(0, :peep), after_beat(0, :peep)],
      },
      Example("A trill means that the chick was fed.", :trill),
      Example("A sigh means that you took the chick's note.", :sigh),
    ]
    :round => [
      Example("A honk on the left calls for your left foot, F.", flock.call_for(backdrop, :left)),
      Example(
        "A higher honk on the right calls for your right foot, J.",
        flock.call_for(backdrop, :right),
      ),
      Example(
        "The flock cheers its own phrase: left, right and left, on beats one, three and five of eight.",
        :cheer(flock.bearing_at(8.0), pitch(backdrop, 0)),
      ),
    ]
  }
}
