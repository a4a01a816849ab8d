// Behind the title, a flamingo plays by itself, silently, to show how it's done.
import ./beats { phrase_beats, time_of }
import ./game { Game }
import ./mud { Foot }
import ./phrase { moves, written }
import ./season { Season }
import ./session

const steps = written("LR..L...")

pub var game = Game(:lagoon(:first_light), Season())
pub var now = 0
pub live dipped_at = @game.meal.dips.last().map(beat => time_of(beat))

task perform {
  run while session.screen == :title

  if Window.matches_media("(prefers-reduced-motion: reduce)") { return }
  loop {
    origin = await Window.next_frame()
    @game = Game(:lagoon(:first_light), Season())
    @now = 0
    for beat in 0..@game.dance.length() {
      play(beat)
      while @now < time_of(beat + 1) {
        @now = (await Window.next_frame() - origin).to_int_clamped(0, time_of(beat + 1))
        @game.advance(@now)
      }
    }
  }
}

fn play(beat: Int) {
  for foot in Foot.all {
    if moves(steps[beat % phrase_beats], foot) { _ = @game.play(:stamp(foot), time_of(beat)) }
  }

  if not @game.dance.water.arriving(beat).is_empty() { _ = @game.play(:dip, time_of(beat)) }
}
