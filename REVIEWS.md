# Reviews

The four bugs below have since been fixed, and so have the Russian layout's shortcuts. The owner has
settled the other questions, and README.md gives them as rules or limits.

## 2027-01-08, at 22bcb9d

Two bugs, and both need a second tab. None was found in finishing early.

**What was tried,** all on the built page in Chromium. Nobody listened, and no real voice spoke.

- 168 random dances on a stepped clock, held against a separate model: every lagoon and drill, four
  headphone delays, presses on each edge of the window, pauses and early finishes. The notes, gong,
  ending, counts, advice, passes and saved lessons all agreed. The model doesn't predict the
  chick's clumsy steps, and took those from the notes that rang.
- On the real clock: the ticket's first case with eyes shut, finishing early by key, pad and button,
  keys behind Settings, and Moon Water at 20 presses a second.
- A save that's cut short, misshapen, blocked, full or erased, a new season from a pause, and two tabs.
- The title, First Light's and each drill's briefing, a pause and a summary, at 15 sizes.

### Bugs

**1. The solo ignores what the chick has learned since its briefing was opened.**

- Input: finish the first five lagoons without a stamp, and leave tab A on The Far Shore's briefing.
  In tab B, dance Moon Water again with F on beats 0 and 1, and finish early. Go back to A, and wade in.
- Right answer: a solo of that phrase. README.md says that it has the phrases that you danced most in
  each lagoon, and that there's none only "if you never stamp at all".
- What it did: A still showed "Your chick has never seen you stamp", played no solo, ended with "The
  mud lay still", and saved The Far Shore as finished.
- It also dances phrases that have been replaced. Open that briefing afresh in A, dance Moon Water in
  B with J on beats 3 and 5, and wade in at A. The save held only the new phrase, but the chick
  stamped on beats 0, 1, 8 and 9.

**2. A dance from an erased first season counts in the next one.**

- Input: in a browser's first season, finish First Light in tab A. In The Nursery, stamp J on beats
  0, 1 and 2, and pause. Clear the site's data. In tab B, which starts afresh, finish First Light.
  Go back to A, and finish early.
- Right answer: the dance teaches nothing and opens nothing, and its summary says so. README.md says
  that a dance belongs to the season in which you waded in, and that an erased one counts as new.
- What it did: the usual summary, with no word of a new season. The new chick learned the old
  phrase, and The Nursery was saved as finished. With no tab B, the dance is rightly left out.

### For the owner to decide

Each was seen, and may be what you want.

1. **A short visit replaces a long one's lessons, with no warning.** One stamp and Finish early in
   Ember Flats replaced the 16 phrases that were saved there with one. They can't be got back.
2. **A late snail lengthens an early closing.** After a stamp on beat 7 of Ember Flats, with the gong
   on 8, the summary followed beat 13. The ticket asks for 11. README.md gives the reason.
3. **No letter shortcut works on a Russian layout,** though the voice offers them. With those keys
   sent as that layout types them, Q, S, P, R, V and E did nothing. The buttons are still there, but
   R has none.
4. **After a failed save, another tab's save stops this tab's for good.** With room in storage again,
   The Nursery still wasn't saved, and a reload lost it. The voice says that it couldn't be saved,
   but not that a reload would let the next one be.
5. **A damaged save starts a new season without a word,** shown or spoken.
6. **Very laggy headphones can lose a good press.** With 400 ms of lag in all, a dip 130 ms after its
   note that took 30 ms to reach the page was missed. With 290 ms it was eaten. With 470 ms the knock
   was about 70 ms late too. The slider allows both, and nothing warns of it.
7. **Small screens still scroll.** At 568 by 320, Wade in is out of sight on First Light's briefing
   and on four drills', and so is Fly on after a dance with advice. At 667 by 375, such a summary
   hides Match my timing. The pads stay clear, and at 800 by 390 each of those briefings fits.

## 2027-01-08, a second look, at 01a0ce7

Two more bugs, both to do with wireless headphones. The two above are still open.

**What was tried,** all on the built page in Chromium. Headphones were simulated, and nobody listened.

- Taking the timing offer and then playing on by ear, as the lag changes, on the stepped clock and on
  the real one. The Chick drill's peeps, rendered with 20 to 400 ms of reported lag.
- About 1,750 random real keys, clicks, double clicks and taps through the menus, Settings and dances,
  with no fault or stuck dialog. Caps Lock, and whether a double click can erase a season, at 13 sizes.
- Leaving mid-dance and coming Back to the cached page, after another tab had begun a new season.
- Moon Water with three fingers on every beat. With the processor slowed four times it still ended and
  was saved, with 354 morsels for 356. The two that were lost weren't traced.
- Every lagoon's briefing and the solo at 11 sizes, and high-contrast colors.

### Bugs

**1. Match my timing can move the delay the wrong way, say that it's matched, and never offer again.**

- Input: in First Light, with headphones that lag 250 ms more than the browser reports, stamp on eight
  knocks, pause and take the offer. That works, and sets 248. Now take the headphones off, so that there's
  no lag. Stamp on eight knocks again, pause and take the offer.
- Right answer: the stamps are about 250 ms early, and the delay goes back to about 0. The game set that
  delay itself, and Settings says that it will offer to set it "if you were steadily off".
- What it did: said "Your stamps are running 312 milliseconds late", raised the delay to 350, and said
  "Your timing is matched." Eight more stamps on the knock stirred nothing, and brought no offer, even
  after a reload. The way out is the slider, whose hint says to raise it. A delay of 200 goes the same
  way, and one of 160 is rightly put back to 0.
- It goes wrong in the other direction too, inside README.md's limit of 400 ms. With no delay and 380 ms
  of unreported lag, it said "180 milliseconds early", set -100 and said that it was matched. Stamps then
  splash, but count for the next beat. With 390 ms and that delay, dipping on each of eight notes as it
  was heard ate none, and no offer followed. With the slider at 350, all eight were eaten.

**2. The Chick drill plays its "two peeps" as one, if the browser reports a lag.**

- Input: with an audio output whose reported latency is 250 ms, and no delay set, open the Chick drill's
  briefing. Listen after "After two peeps, the next note is the chick's."
- Right answer: two peeps, 280 ms apart, as they are in a try with the same lag. README.md says that the
  briefing plays each sound that the drill really makes, and allows 400 ms of lag.
- What it did: started them 38 ms apart, and the recording has a single chirp. They were 268 ms apart with
  20 ms of lag, 128 with 160, 88 with 200, 8 with 280 and together with 400. From 160 on there's no
  silence between them.

### For the owner to decide

1. **The chick's trill slides toward the next beat as headphones lag.** It's 280 ms after the note with
   20 ms of reported lag, 416 with 200, and 556 with 400, which is on top of the next knock and note.
2. **With a light high-contrast theme, some things vanish.** In Moon Water the Eyes shut and Settings
   buttons are black on the night sky, at 1000 by 640. The ribbon loses its beats and its mark for now.
