// The page's state: which screen is showing, the game on it, and the clock that it runs by.
import browser
import ./band
import ./beats { beat_ms, open_beat, time_of }
import ./chimes { Chimes }
import ./cues
import ./flock
import ./game { Game, Move }
import ./patience { patient_time, slowest_press_ms }
import ./place { Place }
import ./preferences
import ./progress
import ./saves
import ./season { Season }
import ./sounds { Cue }
import ./speaker { Speaker }
import ./timing

pub type Screen = title | briefing | playing | paused | summary

pub var screen = Screen.title
pub var shows_settings = false
pub var game = Game(:lagoon(:first_light), Season())
pub live place = @game.dance.water.place
var chimes = Chimes()

// The game's time at the latest frame, and at the latest dip.
pub var now = 0
pub var dipped_at: Int? = none

// When beat 0 falls, on the clock that frames and events are stamped by.
var origin = 0.0

fn game_time(page_time: F64) -> Int { (page_time - @origin).round().to_int_clamped() }

fn present() -> Int { game_time(window.performance.now()) }

fn set_clock(time: Int) {
  @now = time
  @origin = window.performance.now() - F64(time)
}

task keep_time {
  run while @screen == :playing

  while not @game.dance.has_ended(@now - slowest_press_ms) {
    time = game_time(await Window.next_frame())
    @now = max(@now, time)
    reach(patient_time(time, head_start()))
  }

  finish()
}

task pause_when_away {
  run while @screen == :playing

  await Window.wait_for(["blur", "visibilitychange"])
  pause()
}

fn reach(time: Int) {
  @now = max(@now, time)
  beat = @game.dance.beat

  // If the browser has frozen until it's too late for the next beat, that beat has to wait for you.
  if open_beat(time) > beat and open_beat(present()) > beat + 1 { return pause() }
  @game.advance(time)
  if @game.dance.beat != beat { sound_beat() }
}

fn sound_beat() {
  timing.note_latency()
  schedule(cues.notes(@place.backdrop(), @chimes.send(@game.dance)) + cues.thanks(@game))
  if @game.dance.is_over() { return }
  schedule(cues.signals(@game.dance))
  schedule(flock.chatter(@game.dance))
  schedule(band.backing(@place.backdrop(), @game.dance.beat, @game.meal.fullness))
}

fn schedule(upcoming: [Cue]) {
  for cue in upcoming {
    Speaker.play(cue.sound, @origin + F64(cue.time - preferences.delay))
  }
}

// How long before its moment a sound has to leave the page.
fn head_start() -> Int { Speaker.latency() + preferences.delay }

pub fn play(move: Move, page_time: F64) {
  time = game_time(page_time)
  reach(time)
  if @screen != :playing or not @game.play(move, time) { return }
  Speaker.play(cues.answer(@game, move, time), @origin + F64(time))
  if move == :dip { @dipped_at = time }
}

pub fn visit(wanted: Place) {
  destination = if progress.is_open(wanted) { wanted } else { progress.furthest }
  hush_examples()
  set_up(destination)
  @screen = :briefing
  set_clock(0)
  if destination is :lagoon(lagoon) { schedule(cues.greeting(lagoon)) }
}

fn set_up(destination: Place) {
  @game = Game(destination, saves.season)
  progress.begin_dance(destination)
  timing.begin_dance()
  @chimes = Chimes()
  @dipped_at = none
}

// Until you wade in, the chick goes on learning from other tabs.
task follow_season {
  restart on saves.season

  if @screen == :briefing { set_up(@place) }
}

// Starts a dance or comes back from a pause, either way with a count-in.
pub fn wade_in() {
  if @screen == :briefing {
    // A save that this tab missed may even have closed this lagoon.
    saves.read_again()
    if not progress.is_open(@place) { return visit(progress.furthest) }
    set_up(@place)
  }

  @screen = :playing
  timing.forget_match()
  Speaker.hush()
  set_clock(time_of(@game.dance.beat - cues.count_in_beats) - beat_ms)
  schedule(cues.count_in(@game, has_rung: @chimes.rang_before_pause(@game.dance.beat)))
  sound_beat()
}

pub fn pause() {
  if @screen != :playing { return }
  @screen = :paused
  Speaker.hush()
  @chimes.cut_off(present() + head_start())
  catch_breath()
}

pub live offers_early_finish = @screen == :paused and @game.dance.can_finish_early()

pub fn finish_early() {
  if not @offers_early_finish { return }
  @game.finish_early()
  wade_in()
}

// A drill's briefing may have a sound still ringing.
fn hush_examples() {
  if @screen == :briefing and @place is :pool(_) { Speaker.hush() }
}

pub fn open_settings() {
  hush_examples()
  @shows_settings = @screen != :playing
}

pub fn close_settings() {
  @shows_settings = false
  timing.forget_match()
}

pub fn forget_season() {
  saves.start_new_season()
  visit(:lagoon(:first_light))
}

fn finish() {
  progress.save_dance(@game.dance.water)
  @screen = :summary
  catch_breath()
}

// Whether a pause or a summary is so new that your fingers may still be dancing.
pub live is_catching_breath = @screen is :paused | :summary and catch_breath.running

action catch_breath() {
  restart if running

  await sleep(1.5s)
}
