# Stamp Now, Eat Later

This is a rhythm game that you play by ear, in a browser, with three keys. You're a flamingo. Each
stamp on the beat stirs up a morsel, which comes back a few beats later as a note to catch, so
whatever you dance becomes the rhythm that you have to eat. Over five lagoons your chick wakes, begs
and copies your steps, and in the sixth it dances them back to you. A season takes about ten
minutes, and you can play all of it with your eyes shut.

## Your first dance

The game is written in Stet, whose pages are experimental, and it has been tried only in Chromium.
You need `stet` and Node 22.15 or later. Run this in the project's folder:

    stet run --watch

1. Put on headphones if you have them, and open http://127.0.0.1:8080.
2. Press **Space**. The first lagoon, First Light, opens, and a voice reads its briefing.
3. Press **Space** again to wade in. Four knocks count you in.
4. On the fifth knock, press **F** to stamp. A splash means that you've stirred up a shrimp. If you
   hear a dull slosh, you were off the beat, so stamp again on another knock.
5. Let one knock go by. A loud bubble follows it, and the shrimp rings on the next knock.
6. Press **Space** as it rings. You hear a gulp, and the top of the screen shows **Eaten 1**.

Go on stamping with either foot, and dip for each note. After about a minute a gong ends the dance,
and Space takes you from its summary to the next lagoon. **Escape** pauses, and **Q** then leaves.
To learn the sounds one at a time, press **P** on a briefing, which opens the practice pool.

**F** and **J** are your feet, and **Space** is your beak. The left, right and down arrows do the
same, as do the pads on the screen. They all work the menus too, and Enter works any other button.
**E** hides the picture, **R** repeats what was said, **V** turns the voice off and gives its words
to a screen reader, and **S** opens Settings whenever you aren't dancing.

| You hear | It means |
|-|-|
| A knock | This is the beat. You have 140 ms on either side of it. |
| A splash | You stirred something up. The deeper it sounds, the slower it rises. |
| A dull slosh | You stamped between beats, and stirred nothing. |
| A loud bubble, then a clear note | Dip on the note. Shrimp take 2 beats, seeds 4 and snails 6. |
| Two peeps | The next note is the chick's, so leave it alone. |
| Honks, left and right | The flock is suggesting a step. Any other will do. |
| A gurgle | You're stepping onto different mud. |
| A gong | Your feet rest, and the last morsels arrive. |

## What's proved, and what's only tested

`stet prove` proves the game's rules, and which sounds they ask for, for every input on which the
code doesn't panic or hang. The page's clock, the picture, the synthesizer and the browser's storage
are only tested.

### The five promises

These come from the brief, [SPEC.md](SPEC.md).

1. **Every morsel comes from a real stamp.** It's proved that each stamp on the beat, yours or the
   chick's, has one morsel, that there are no others, and that neither time nor a dip makes a stamp
   of yours. A press is refused only if it's too late, outside the dance, or a stamp while your feet
   rest. Turning keys and pads into moves is only tested.
2. **Each kind always takes the same time to rise.** It's proved that a morsel is of the kind under
   that foot, and that its note is timed for that kind's number of beats later, before the dance
   ends. The numbers 2, 4 and 6, sending the note in time, and the picture are only tested.
3. **Everything is playable with eyes shut.** It's proved that every beat has a knock, that a loud
   bubble comes just before a note of yours and a peep just before the chick's, and that nothing
   then changes that note. Your stamp splashes just when it's on the beat, and your dip gulps just
   when it's on your note. Only tests show that those sounds are played, loud and distinct, and that
   the menus, Settings, failures and drills work by ear.
4. **Misses only thin the music.** It's proved that dips and misses change nothing about the morsels,
   the chick's begging and steps, or a dance's length. A miss lowers the music's fullness until
   there's none left, and a catch never does. Finishing a lagoon in its own season opens the next.
   Only tests show that the band follows the fullness.
5. **The chick's solo uses phrases that you played.** It's proved that a dance of its own season
   teaches the chick just the phrases that you stamped, step for step. The solo is chosen from those
   that it knows, is empty only if it knows none, and has each of their steps once and no other.
   Which phrases it picks, which count as standing still, and its clumsy practice are only tested,
   as is keeping its lessons through reloads and other tabs.

### The other rules

| This is proved | This is only tested |
|-|-|
| Each morsel's note is sent once, and again only if a pause cut it off, whatever the frames, presses and pauses. | The page takes the same steps as the proof, which has its own loop and its own model of the speaker. |
| Dipping eats your note, and not dipping feeds the chick its own. Each beat is judged once, and the chick never asks for a note that isn't coming. | The chick asks as often as it should, and the counts are shown and spoken. |
| Judging waits 60 ms for a slow press, if your headphones lag by 290 ms or less. | The page really waits. |
| Unless you finish early, a try or any lagoon but the last has all its phrases, and a closing is eight beats. | The page sets up a new dance each time. |
| An early finish has the gong and the closing that are given below, and never cuts the solo short. In its own season, it teaches just the phrases before its gong. | It's offered, taken, drawn and saved as it should be, and counts you in to the right beat. |
| If your last eight stamps are within 19 ms of the knocks that you hear, a timing offer leaves you less than 70 ms off, for any delay and up to 400 ms of lag. There's an offer unless you're within 89 ms already. | The page gives the rule the right stamps, delay and lag, sends knocks when the proof assumes, and sets the answer. Less steady stamps work too. |
| A new season has no lessons, and a dance that began in a saved season with another id changes nothing in it. | Each season gets a new id, and the page knows which one you waded in. |
| Start a new season waits for your yes. Nothing else saves but a finished lagoon or a preference, and finishing a lagoon loses nothing from the others. | Saves come back after a reload. |
| A try leaves your season as it was, and passes just when it meets its goal with at most four empty dips. | Each drill has its own mud, calls and begging, and its summary says what fell short. |
| Each beat's slip is of the right kind, to the millisecond. The advice is the kind with the highest count, and a faultless dance has none. | Each kind is counted rightly, and gets the right words and drill. |

The compiler also checks that only `controls.press` and the demo make moves, that only
`session.finish_early` moves the gong, that only the session times sounds one by one, and that only
`session.finish` teaches the chick. A save's shape is checked each time that it's read, but nothing
can tell whether it was really danced. No test uses a real sound card or keyboard, or hears a voice,
and nobody has yet judged the mix by ear.

## The finer rules

### A dance

A beat is 560 ms, and a phrase is eight beats. First Light has 12 phrases, the next four lagoons have
16 each, the solo in The Far Shore has 10, and a try at a drill has 4. Then comes a closing of eight
beats, which begins with the gong. Morsels that arrive on the same beat are caught, or left, together.

The game pauses by itself if you leave its window, or if the browser freezes until it's too late for
the next beat. A note that rang just before a pause doesn't ring again. If it wasn't yet too late to
catch, you're counted back in to it, with its bubble unless you'd already caught it. Leaving by Q
keeps nothing of the dance.

### Finishing early

A pause offers Finish early, except in The Far Shore, once your feet are resting, or once you've
taken it. Its button works at any time, and your left foot takes it once the pause is 1.5 seconds
old. With no offer, that foot does nothing.

You're counted back in, and dance out the phrase of the beat that you come back to. The gong is on
the first beat of the next, and from there all feet rest, the chick's too, and the flock stops
calling. The closing is the gong's beat and three more. A snail that either of you stirs on the last
two beats before the gong lengthens it by one or two, to that snail's note. A note on the last beat
is like any other: the chick trills if it's fed, and the summary waits half a beat for a late dip.

Pausing again doesn't undo the choice, but each new dance starts at its full length. An early finish
counts like any other, with the usual counts, advice, goal and save.

### What the chick learns

Finishing a lagoon, early or not, opens the next, saves the season in the browser, and teaches the
chick the phrases that you danced before the gong. They replace all that it had learned in that
lagoon, however short the dance was, with no warning and no way back. Only a dance with no stamp on
the beat leaves its lessons alone.

The solo has the two phrases that you danced most in each lagoon, and the earlier wins a tie. If you
never stamp at all, there's no solo. In every lagoon the chick dances from what it knows as you wade
in, whichever tab taught it. Later lessons don't change a dance that's under way, even a paused one.

### Saves and tabs

A dance belongs to the season in which you waded in, or, if nothing was saved, to the first season
that any tab then saves. If another tab starts a new season, or yours is erased from the browser, you
can dance to the end, but it teaches nothing and opens nothing. Its summary says so, and leads to the
new season's first unfinished lagoon. Wading in to a lagoon that has closed leads there too.

If the season or a setting can't be saved, you can play on. Each menu shows that, and says it after
its usual words, until a later save works or a new season takes the unsaved one's place. There's
nothing to dismiss. The voice and the delay outlast a season, and shut eyes last until a reload.

### Headphones that lag

Stamp eight times, and if you were steadily at least 70 ms off, the next pause or summary offers to
match your timing, provided that the delay can move that way. Only stamps since the delay last
changed count. T or the button takes the offer at any time, and your right foot takes it once that
screen is 1.5 seconds old. Settings has a slider for the delay too.

Stamps can't show which beat you meant, so they're read as early or late, whichever calls for a delay
from -140 to 419 ms. The offer says that reading, and sets the nearest delay that the slider allows,
from -100 to 350. If your old delay was too long for the knock to be sent in time, only the part that
was used counts.

### Keys and the voice

The feet are the two keys with the bumps, which the voice calls F and J on every layout. Any other
key that types a letter from A to Z goes by that letter. One that types anything else works as the
letter in its place on a US keyboard, so on a Russian one й is Q. Where a shortcut's letter is in a
foot's place, as T is on Colemak, the foot wins.

The menus are read aloud from your first press on, so the title is read only when you press R or come
back to it from Settings. In Settings the voice names each control as Tab goes round them. The voice
is the browser's own, so a browser that has none needs a screen reader. If the browser asks for
reduced motion, the flamingo behind the title doesn't dance.

### The practice pool

P or the Practice button opens the pool from a lagoon's briefing or summary, as does the left foot
on First Light's briefing. It opens at the drill that the summary's advice names, or else at Feet.
Every drill is always open.

| Drill | Mud | Its sounds | Goal |
|-|-|-|-|
| Feet | shrimp | knock, splash, slosh, gong | Stamp on eight different beats. |
| Beak | shrimp | loud bubble, note, catch, empty dip | Eat four. |
| Slow Mud | two phrases of seeds, then snails | gurgle, both kinds' splashes and notes | Eat two seeds and two snails. |
| Chick | shrimp | peeps, chick fed, chick robbed | Eat two and feed two. |
| Round | shrimp | each foot's honk, cheer | Dance one phrase as the flock calls it, and eat its three notes. |

**A drill's briefing** says what each sound means and then plays it, and ends with the goal and the
keys. The feet choose a drill, and Space wades in. Q or the button leads to the first unfinished
lagoon, and so does J from Round, so the pads alone can leave. Leaving the screen or opening Settings
stops the sounds at once. R, V and closing Settings start them over. With the voice off, even after
R, or with none in the browser, they come three seconds apart, and each one's words are marked and
given to a screen reader. A voice that takes about twice as long as it should is cut off. Each
example keeps its rhythm, however your headphones lag.

**A try** is timed, paused and finished early as a lagoon is. The chick never stamps, and begs only
in Chick, at least five beats apart. The flock calls only in Round: left, right and left, on each
phrase's first, third and fifth beats. A try passes if it meets its goal with at most four empty
dips, in Feet too. Goals count morsels, as Eaten and Fed do. After a pass Space goes on, and
otherwise it counts you straight in again. F returns to the briefing, and J goes on either way,
unless it's taking the timing offer.

### Advice

Every summary gives your commonest slip, how many times you made it and what to listen for. A tie
goes to the first here, and with no slips there's no advice. Morsels that arrive together are one
slip, and an ignored press is none. Feet counts only the first kind.

| Slip | The drill that a lagoon's advice names |
|-|-|
| You stamped between beats. | Feet |
| You were early: your note went uneaten, with a dip 141 to 280 ms before it. | Beak |
| Otherwise you were late, with a dip 141 to 279 ms after it. | Beak |
| Your note went uneaten in any other way. | Beak |
| You took the chick's note. | Chick |
| You made an empty dip, on a beat with no note. | Beak |

## Limits

- **Headphones may lag by up to 400 ms in all,** counting what the browser reports and the delay that
  you set. Past that, the beat comes late. Past 290 ms, a press that's near the end of its window and
  slow to reach the page may be missed. The slider allows both, with no warning.
- **The timing offer can be a whole beat wrong,** if your stamps call for a delay outside -140 to
  419 ms.
- **The chick's trill slides toward the next beat** as headphones lag, and at 400 ms it's on top of it.
- **A short stall can lose the chick's splash.** If the browser stalls, but not for long enough to
  pause the game, that beat's sounds come late, and a step that the chick took meanwhile is silent.
  In the solo, with no frame from 130 ms after beat 1 until 10 ms after beat 2, its splash on beat 2
  is never played, though that stamp's note rings on time.
- **A tab whose save failed keeps to its own lessons** if another tab then saves the same season. The
  other tab's save is kept, and this one can't save until it's reloaded, which loses what wasn't
  saved. The voice tells you of the failure, but not that a reload would end it.
- **A damaged save starts a new season without a word,** shown or spoken.
- **A frozen tab can miss a whole first season.** If its dance began with nothing saved, and it slept
  while a season was both saved and erased, that dance counts in the next.
- **Small screens scroll.** At 568 by 320, Wade in or Fly on can be out of sight, and at 667 by 375 so
  can Match my timing. The pads stay clear.
- **A light high-contrast theme hides some things:** the top bar's buttons against a night sky, and
  the ribbon's beats and its mark for now.

## The code

It's in site/src, apart from the scripts in test/.

- **The rules** have no vars or views. They're in beats, mud, lagoon, drill, place, water, meal,
  phrase, season, chick, dance, game, goal, advice, lag and patience. Two proofs have files of their
  own, chimes/once and dance/teaching.
- **The sound** is all synthesized in the page. cues, flock, band, tuning and examples say what's
  heard, in the terms of sounds, and chimes keeps track of which notes have been sent. instruments
  and voices turn each sound into tones, and synth plays those, behind the port in speaker.
- **The state** starts at session, which has the screen, the game and its clock. saves says which
  season counts in this tab, and progress says whether the dance belongs to it. timing has the timing
  offer, preferences has your choices, and demo plays behind the title.
- **The keys** arrive in controls, and menu decides what they do when you aren't dancing.
- **The voice** reads what script puts together from words, when narrator tells it to. briefing runs
  a drill's briefing, and speech adds the sentences from failures.
- **The picture** is drawn by scene/ and score, and app puts it together with panels, top_bar and
  settings.

It uses Stet's look, icons, dialog and shortcuts. The feet and the beak don't go through shortcuts,
because they're found by their place on the keyboard, whatever letter is printed there. A failed save
doesn't use Stet's own notice, which has to be seen to be dismissed. The drills are chosen with the
lagoons' row of buttons, and not with tabs, whose arrow keys are the feet here.

### The tests

    stet prove
    stet test --scripts    # needs Chromium

Most tests sit beside their code, as timing.tests does beside timing.stet. Four files go by subject:
two_tabs, pool, early_finish and early_finish_rules. Three hold shared helpers. players.tests plays
the rules alone, page_helpers.tests opens the page and reads it, and page_player.tests plays the page
by the game's time.

The scripts in test/ play the built page in Chromium on a stepped clock, and render its audio offline.
They measure the sounds' level, timing and ear, the silence of a pause, and that a busy dance doesn't
clip. They also try late presses, a freeze, headphones that lag, sound that's slow to wake and other
keyboards, and they read the words that the browser is asked to say.
