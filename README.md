# Stamp Now, Eat Later

A rhythm game played by ear. You're a flamingo. Each stamp on the beat stirs up a morsel, which
comes back a few beats later as a note to catch. Over five lagoons your chick wakes, begs and copies
your steps, and in the sixth it dances them back to you. A season takes about ten minutes, and all
its music is synthesized in the page.

    stet run --watch    # serves it at http://127.0.0.1:8080, with Node 22.15 or later
    stet test --scripts # needs Chromium
    stet prove

It's written in Stet, whose pages are experimental. It has been tried only in Chromium.

## Playing

**F** and **J** are your feet, and **Space** is your beak. The left, right and down arrows do the
same, as do the pads on the screen. They all work the menus too, which are read aloud from
your first press on. Enter works any other button. The voice says F and J on every layout, meaning
the two keys with the bumps.

| You hear | It means |
|-|-|
| A knock | The beat. You have 140 ms on either side of it. |
| A splash | You stirred something up. The deeper it sounds, the slower it rises. |
| A dull slosh | You stamped between beats, and stirred nothing. |
| A loud bubble, then a clear note | Dip on the note. Shrimp take 2 beats, seeds 4 and snails 6. |
| Two peeps | The next note is the chick's, so leave it alone. |
| Honks, left and right | The flock is suggesting a step. Any other will do. |
| A gurgle | You're stepping onto different mud. |
| A gong | Your feet rest, and the last morsels arrive. |

Morsels that arrive on the same beat are caught, or left, together. The solo has the two phrases of
eight beats that you danced most in each lagoon. Dancing a lagoon again replaces what the chick
learned there, and if you never stamp at all, it has no solo. The season is saved in the browser
after each lagoon.

In every lagoon, the chick dances from what it knows as you wade in, whichever tab taught it. Later
lessons don't change a dance that's under way, even a paused one.

A dance belongs to the season in which you waded in. If another tab starts a new one, you can dance
to the end, but it teaches nothing and opens nothing. Its summary says so, and leads to the new
season's first unfinished lagoon. So does wading in from the briefing of a lagoon that has closed.
A season that's erased from the browser counts as a new one too. A dance that you begin with nothing
saved belongs to the first season that any tab then saves.

Escape pauses, and Q then leaves. E hides the picture, R repeats what was said, and V turns the
voice off and gives its words to a screen reader. A key that types a letter from A to Z goes by that
letter. One that types anything else works as the letter in its place on a US keyboard, so on a
Russian one й is Q. Where a shortcut's letter is in a foot's place, as T is on Colemak, the foot wins.

The game pauses by itself if you leave its window, or if the browser freezes until it's too late for
the next beat.

A note that rang just before a pause doesn't ring again. If it wasn't yet too late to catch, you're
counted back in to it, with its bubble. One that you'd already caught has no bubble.

If your headphones lag, stamp eight times, and the next pause or summary offers to match your
timing. Your right foot takes the offer once that screen is 1.5 seconds old, and T or the button
takes it at any time. There's a slider in Settings too. Headphones may lag by up to 400 ms in all,
counting what the browser reports and the delay that you set. Past that, the beat comes late.

Stamps can't show which beat you meant, so they're read as early or late, whichever calls for a delay
from -140 to 419 ms. The offer says that reading, and sets the nearest delay that the slider allows,
from -100 to 350. It needs eight steady stamps that read at least 70 ms off, and a delay that can move
that way. Stamps that call for a delay outside that range are read a whole beat wrong. If your old
delay was too long for the knock to be sent in time, only the part that was used counts.

S opens Settings whenever you aren't dancing. The voice reads it out, and names each control as Tab
goes round them. The title is read when you press R, or come back to it from Settings.

If the season or a setting can't be saved, the voice says so after its usual words. Each menu shows
and says that until a later save works, and there's nothing to dismiss. You can play on meanwhile.
If another tab saves the same season first, that one is kept, and this tab can't save until it's
reloaded.

## Finishing early

A pause offers **Finish early**, as a button and in its spoken words. Your left foot takes the offer
once the pause is 1.5 seconds old, and the button takes it at any time. It isn't made once you've
taken it, once your feet are resting, or in The Far Shore, and there the left foot does nothing.

You're counted back in, and dance out the phrase of the beat that you come back to. The gong is on
the first beat of the next phrase. From there all feet rest, the chick's too, and the flock stops
calling. The closing is the gong's beat and three more, so in a dance's last phrase that's all that
changes. Pausing again doesn't undo the choice, Q still leaves with nothing kept, and each new dance
starts at its full length.

The dance counts as finished, with the usual counts and advice. A lagoon teaches the chick just the
phrases that you danced before the gong, is saved and opens the next. Those phrases replace all that
it had learned in that lagoon, however short the dance was, with no warning and no way back. Only a
dance with no stamp on the beat leaves them as they were. A try has its usual goal.

A note on the closing's last beat is like any other: the chick trills if it's fed, and the summary
waits half a beat, so that a late dip still counts as late.

A late snail lengthens the closing. One that's stirred on the last two beats before the gong, by you
or the chick, arrives after those four beats, so the closing lasts until that snail's beat, one or
two beats more.

## The practice pool

P or the Practice button opens the pool from a lagoon's briefing or summary, as does the left foot
on First Light's briefing. Practice never changes your season, and every drill is always open.

| Drill | Mud | Its sounds | Goal |
|-|-|-|-|
| Feet | shrimp | knock, splash, slosh, gong | Stamp on eight different beats. |
| Beak | shrimp | loud bubble, note, catch, empty dip | Eat four. |
| Slow Mud | two phrases of seeds, then snails | gurgle, both kinds' splashes and notes | Eat two seeds and two snails. |
| Chick | shrimp | peeps, chick fed, chick robbed | Eat two and feed two. |
| Round | shrimp | each foot's honk, cheer | Dance one phrase as the flock calls it, and eat its three notes. |

**A drill's briefing** says what each sound means and then plays it, and ends with the goal and the
keys. The feet choose a drill, and Space wades in. Q or the button leads to the first unfinished
lagoon, and so does J from Round, so the pads alone can leave. Leaving the screen or opening Settings
stops the sounds at once. R, V and closing Settings start them over. With the voice off, even after
R, or with none in the browser, they come three seconds apart, and each one's words are marked and
given to a screen reader. A voice that takes about twice as long as it should is cut off. Each
example keeps its rhythm, however your headphones lag.

**A try** is a count-in, four phrases, the gong and a closing phrase, timed, paused and finished
early as a lagoon is. The chick never stamps, and begs only in Chick, at least five beats apart. The
flock calls only in Round: left, right and left, on each phrase's first, third and fifth beats. A try
passes if it meets its goal with at most four empty dips, in Feet too. Goals count morsels, as Eaten
and Fed do. After a pass Space goes on, and otherwise it counts you straight in again. F returns to
the briefing, and J goes on either way, unless it's taking the timing offer.

**Advice.** Every summary, in a lagoon too, gives your commonest slip, how many times you made it
and what to listen for. A tie goes to the first here, and with no slips there's no advice.

| Slip | A lagoon's advice names |
|-|-|
| A stamp of yours between beats | Feet |
| Early: a note of yours went uneaten, with a dip 141 to 280 ms before it | Beak |
| Late: otherwise, with a dip 141 to 279 ms after it | Beak |
| Any other uneaten note of yours | Beak |
| Taking the chick's note | Chick |
| An empty dip: a beat with a dip and no note | Beak |

Morsels that arrive together are one slip, and an ignored press is none. Feet counts only the first
kind. P and the button open the drill that the advice names, or else Feet.

## Limits

- **Very laggy headphones can lose a good press.** Past 290 ms in all, one that's near the end of its
  window and slow to reach the page may be missed. The slider allows that, and more than 400 ms in
  all, with no warning.
- **A short stall can lose the chick's splash.** If the browser stalls, but not for long enough to
  pause the game, that beat's sounds come late, and a step that the chick took meanwhile is silent.
  In the solo, with no frame from 130 ms after beat 1 until 10 ms after beat 2, its splash on beat 2
  is never played, though that stamp's note rings on time.
- **The chick's trill slides toward the next beat** as headphones lag, and at 400 ms it's on top of it.
- **A tab whose save failed keeps to its own lessons** if another tab then saves the same season. The
  voice says that it couldn't be saved, but not that a reload would let the next dance be, and the
  reload loses what wasn't saved.
- **A damaged save starts a new season without a word,** shown or spoken.
- **A frozen tab can miss a whole first season.** If its dance began with nothing saved, and it slept
  while a season was both saved and erased, that dance counts in the next.
- **Small screens scroll.** At 568 by 320, Wade in or Fly on can be out of sight, and at 667 by 375 so
  can Match my timing. The pads stay clear.
- **A light high-contrast theme hides some things:** the top bar's buttons against a night sky, and
  the ribbon's beats and its mark for now.

## The rules that it keeps

| Rule | Proved | Only tested |
|-|-|-|
| Every morsel comes from a real stamp | Each stamp on the beat, yours or the chick's, has one morsel, and there are no others. Neither time nor a dip makes a stamp of yours. A press is refused only if its beat has already been judged or is outside the dance, or it's a stamp while your feet rest. Judging waits 60 ms for a press that's slow to arrive, if your headphones lag by 290 ms or less. | That each key and pad moves its own foot or the beak, once, at the moment of the press, and that the page really waits those 60 ms. |
| Each kind always takes the same time to rise | A morsel is of the kind under that foot, and arrives that kind's number of beats after its stamp's beat, before the lagoon ends. Its note has its foot and kind, and is timed for that beat at the season's one tempo. | That those numbers are 2, 4 and 6, that a note is sent in time, and that it's drawn to match. |
| Each morsel rings once | Each morsel's note is sent to ring once, and again only if a pause cut it off. That holds for any frames, presses and pauses, and with or without an early finish. | That the page takes the same steps as the proof does, and knows which notes a pause came too late to stop. Its notes are held against the morsels through all six lagoons, with pauses, uneven frames and headphone delays. |
| You eat by dipping, and feed by leaving alone | Each beat is judged once, by what arrived, whose it was and whether you dipped. Dipping eats your note, and not dipping feeds the chick its own. The counts add those up. The chick never asks for a note that isn't coming. | How often the chick asks, and that the page shows and says the counts. |
| Misses only thin the music | Dips and misses change nothing about the morsels, the chick's begging and steps, or a lagoon's length. Finishing a lagoon in its own season opens the next. A miss lowers the music's fullness until there's none left, and a catch never lowers it. | That the band follows the fullness, and that the page finishes a lagoon however you did. |
| The solo uses phrases you played | The chick learns just the phrases that you stamped, step for step, if the dance is of its own season. A visit with no steps makes it forget none. The solo is chosen from those that it knew when the dance was set up, and is empty only if it knew none. In it, the chick makes each step once, and no other. | That the dance is set up as you wade in, from every tab's lessons. Which phrases it picks, that a second visit replaces the first's, and that its steps are heard in time. That lessons last through a reload and a second tab, and that leaving by Q teaches none. That its practice before the solo follows your steps. |
| It's playable with eyes shut | Every beat has a knock. There's a loud bubble just when the next beat has a note of yours, and a peep just when it has the chick's. Nothing that you do afterward changes that note. A count-in has the loud bubble just when it leads to a note of yours that you haven't caught. Your stamp splashes just when it's on the beat, and your dip gulps just when it's on a note of yours. Every sound has at least one tone. | That the page plays those sounds for every beat, that they're loud enough and no two are the same, that a player who only listens can catch and feed, and that the three keys and the pads work the menus, which are spoken. |
| A timing offer suits your headphones | If your last eight stamps are on the knocks that you hear, an offer leaves you less than 70 ms off, whatever the delay was. That's for headphones that lag by up to 400 ms, reported or not, and stamps that are within 19 ms of their knocks, or 35 ms if the lag is 384 or less. There's an offer unless the knocks are within 70 ms of the beat already, give or take that much. An offer always moves the delay the way that it says. | That the page gives it the right stamps, delay and reported lag, and says and sets its answer. That a knock is sent when the proof takes it to be. Stamps that are less steady, or lie across an end of that range. |
| Every choice and every failure can be heard, and dealt with, without looking | Nothing. | That each kind of save is spoken of if it fails, as is a fault in the page, and that no notice covers a pad. That the right foot takes the timing offer. That Settings opens from each menu, names its controls and reads its question. That every letter the voice offers works on other keyboards. |
| A new season's chick knows only dances that began in that season | A new season has no lessons. Seasons are told apart by an id, and a dance that began in a saved season with another id changes nothing. A season that starts from nothing is never taken for an erased one, if it's given a new id. Finishing a lagoon never makes it another season. | That a first save and Start a new season each give a new id, that the page knows which season you waded in, even with nothing saved, and what the summary then says and leads to. |
| Practice never changes your season | Finishing a try leaves a season just as it was. In the pool the chick never stamps, and begs only in Chick. | That the page saves nothing after a try, and what each drill's mud, length, calls and gaps are. |
| Advice is true | Outside Feet, the early, late, uneaten and taken notes add up to just the notes that you missed. Each beat's slip is of the kind that the table above gives, to the millisecond. The advice is the kind with the highest count, and the first in a tie. There's none if every count is 0, as it is after a faultless dance. | Counting each kind, including that Feet counts only the first. The words, and which drill they name. |
| A try passes just when it should | It passes just when it meets its drill's goal with at most four empty dips. | The numbers that a summary gives for what fell short, and where each key then leads. |
| The pool works with eyes shut | Nothing, beyond the sounds above. | That each example is a sound that its drill really makes, keeps its rhythm as headphones lag, and comes after its words, with a voice that ends, fails, sticks or is off. That leaving stops it, and that the pads alone go through all five drills. |
| An early finish ends with its phrase | Its gong starts the phrase after the one that you come back to, and nothing moves it afterward. No other beat has a gong. From there nobody stamps, and the flock doesn't call. The closing is four beats, or else five or six that end on a snail's note. The solo is never cut short. | When the offer is made, that it's spoken, and that the left foot and the button take it. Which beat a pause comes back to. That the picture follows the gong, and that a note on the last beat gets its trill and its advice. |
| An early finish teaches just the phrases before its gong | If the dance is of its own season, the chick learns each phrase that you danced before the gong, step for step, and no other. | That the page saves them, and that Q still keeps nothing. |
| A dance that isn't finished early is as it was | Each dance starts at its full length, and neither time nor your feet or beak can shorten it. A drill, or any lagoon but the last, then has all its phrases. Every such dance ends with a closing of eight beats. | That the page sets up a new dance each time, and that it sounds and looks as it did. |
| A season isn't lost by accident | Start a new season does nothing until you've said yes. Nothing else saves, apart from finishing a lagoon and changing a preference. Finishing a lagoon closes none, and keeps what the chick learned in the others. | That Cancel keeps the season, and that what's saved comes back after a reload. |

**Where the proofs stop.** They're about the rules, and which sounds those ask for, as long as the
code doesn't panic or hang. Nothing is proved about the page's clock, the picture, the synthesizer
or the browser's storage. The chick skips phrases in which you stood still, and telling which those
are is only tested. The proof that each morsel rings once, in chimes/once.stet, drives the real rules
with its own loop and its own model of the speaker. The compiler does check that only `session.press`
and the demo make moves, that only `session.finish_early` moves the gong, that only the session times
sounds one by one, and that only `session.finish` teaches the chick, by way of `save_dance`.

**Checked at run time.** A saved season's shape is checked as it's read, and a damaged one starts
afresh without a warning. Nothing can tell whether a well-formed one was really danced.

**The sound itself** is tested by the scripts in test/. They play the built page in Chromium on a
stepped clock, and render its audio offline. They measure the beat's level and timing, which ear a
splash and a note are in, the chick's peeps, the silence of a pause, and that a busy dance doesn't
clip. They try late presses, a freeze, headphones that lag, sound that's slow to wake and other
keyboards, and they read the words that the browser is asked to say. No test uses a real sound card
or keyboard, or hears a voice, and nobody has yet judged the mix by ear. The speaking voice is the
browser's own, so a browser that has none needs a screen reader for the menus.

## The code

It's in site/src, apart from the scripts in test/.

- **The rules** have no vars or views: beats, mud, lagoon, drill, place, water, meal, phrase, season,
  chick, dance, game, goal, advice and lag.
- **The sound.** cues, flock, band, tuning and examples say what's heard, in the terms of sounds, and
  chimes keeps track of which notes have been sent. instruments and voices turn each sound into
  tones, and synth plays those, behind the port in speaker.
- **The page.** session, preferences and demo have the state, scene/ and score draw the game, and app
  puts it together with the panels, controls, narrator, failures and settings.

It uses Stet's look, icons, dialog and shortcuts. The feet and the beak don't go through shortcuts,
because they're found by their place on the keyboard, whatever letter is printed there. A failed save
doesn't use Stet's own notice, which has to be seen to be dismissed. The drills are chosen with the
lagoons' row of buttons, and not with tabs, whose arrow keys are the feet here.
