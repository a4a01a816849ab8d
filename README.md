# Stamp Now, Eat Later

A rhythm game played by ear. You're a flamingo. Each stamp on the beat stirs up a morsel, which
comes back a few beats later as a note to catch. Over five lagoons your chick wakes, begs and copies
your steps, and in the sixth it dances them back to you. A season takes about ten minutes, and all
its music is synthesized in the page.

    stet run --watch    # serves it at http://127.0.0.1:8080, with Node 22.15 or later
    stet test
    stet prove

It's written in Stet, whose pages are experimental. It has been tried only in Chromium.

## Playing

**F** and **J** are your feet, and **Space** is your beak. The left, right and down arrows do the
same, as do the pads on the screen. Those three keys work the menus too, which are read aloud from
your first press on. Enter works any other button.

| You hear | It means |
|-|-|
| A knock | The beat. You have 140 ms on either side of it. |
| A splash | You stirred something up. The deeper it sounds, the slower it rises. |
| A dull slosh | You stamped between beats, and stirred nothing. |
| A loud bubble, then a clear note | Dip on the note. Shrimp take 2 beats, seeds 4 and snails 6. |
| Two peeps | The next note is the chick's, so leave it alone. |
| Honks, left and right | The flock is suggesting a step. Any other will do. |
| A gurgle | You're stepping onto different mud. |
| A gong | Your feet rest, and the last morsels arrive. |

Morsels that arrive on the same beat are caught, or left, together. The solo has the two phrases of
eight beats that you danced most in each lagoon. Dancing a lagoon again replaces what the chick
learned there, and if you never stamp at all, it has no solo. The season is saved in the browser
after each lagoon.

Escape pauses, and Q then leaves. E hides the picture, R repeats what was said, and V turns the
voice off and gives its words to a screen reader. If your headphones lag, stamp eight times and
pause, and the game offers to match your timing. There's a slider in Settings too.

## The rules that it keeps

| Rule | Proved | Only tested |
|-|-|-|
| Every morsel comes from a real stamp | The morsels match the stamps that were on the beat, yours and the chick's, one for one. | That a key or a pad makes one stamp, at the right time. |
| Each kind always takes the same time to rise | Every morsel arrives its kind's number of beats after its stamp's beat. The whole season has one tempo. | That the note is sent to the speaker for that moment, and drawn to match. |
| You eat by dipping, and feed by leaving alone | Given what arrived on a beat, a dip eats your note, and no dip feeds the chick its own. It never asks for a note that isn't coming. | That each beat is settled once with the right morsels, and the counts. |
| Misses only thin the music | Dips and misses change nothing about the morsels, the chick's wishes and steps, or a lagoon's length. A miss lowers the music's fullness, and a catch never does. | That the band follows the fullness, and that the next lagoon opens however you did. |
| The solo uses phrases you played | A phrase is learned only if you stamped it, step for step. The solo is chosen from those, and is empty only if there are none. In it, the chick makes no other stamp. | That it leaves no step out, which phrases it picks, and that they last through a reload. |
| It's playable with eyes shut | Each beat's cues have a pulse, a note just when a morsel arrives, and a peep just when the next note is the chick's. | That the page plays those cues, that a player who only listens can catch and feed, and that briefings, pauses and summaries are spoken. |

The tests check which sounds are sent, and when. The audio's level and timing were measured in
Chromium, but nobody has yet judged the mix by ear. The speaking voice is the browser's own, so a
browser that has none needs a screen reader for the menus.

## The code

It's all in site/src.

- **The rules** have no vars or views: beats, mud, lagoon, water, meal, phrase, season, chick, dance,
  game and lag.
- **The sound.** cues, flock, band and tuning say what's heard, in the terms of sounds. instruments
  and voices turn each sound into tones, and synth plays those, behind the port in speaker.
- **The page.** session, preferences and demo have the state, scene/ and score draw the game, and app
  puts it together with the panels, controls, narrator and settings.

It uses Stet's look, icons, dialog and shortcuts. The feet and the beak don't go through shortcuts,
because they're found by their place on the keyboard, whatever letter is printed there.
