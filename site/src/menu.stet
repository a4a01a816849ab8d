// What the three keys do in each menu, so that nobody has to look. The voice and the buttons both
// ask here which key to name.
import ./advice { advice_for }
import ./game { Move }
import ./goal
import ./mud { Foot }
import ./place { Place }
import ./progress
import ./session
import ./timing

pub type Choice =
  | begin
  | visit(Place)
  | practice
  | wade_in
  | finish_early
  | match_timing
  | try_again
  | stay
  | go_on

fn choice_for(move: Move) -> Choice? {
  match (session.screen, move) {
    (:playing, _) => none
    (:title, _) => :begin
    (:briefing | :paused, :dip) => :wade_in
    (:briefing, :stamp(foot)) => step_aside(foot)
    (:paused | :summary, :stamp(:right)) if timing.lateness is not none => :match_timing
    (:paused, :stamp(:left)) if session.offers_early_finish => :finish_early
    (:paused, _) => none
    (:summary, :stamp(:left)) if progress.is_open(session.place) => :stay
    (:summary, :dip) if @has_fallen_short => :try_again
    (:summary, _) => :go_on
  }
}

// The pool lies before the first lagoon, and going on from its last drill leaves it.
fn step_aside(foot: Foot) -> Choice? {
  match (session.place, foot) {
    (:lagoon(:first_light), :left) => :practice
    (:lagoon(lagoon), :left) => :visit(:lagoon(try lagoon.previous()))
    (:lagoon(lagoon), :right) => :visit(:lagoon(try lagoon.next()))
    (:pool(drill), :left) => :visit(:pool(try drill.previous()))
    (:pool(_), :right) => :go_on
  }
}

live has_fallen_short = session.place is :pool(drill) and not goal.passes(drill, session.game)

// The second lagoon is the first to open.
pub live has_other_lagoons = progress.is_open(:lagoon(:nursery))

// Where going on leads, and whether that's home, after the season's last lagoon.
pub live (onward, is_homeward) = way_on()

fn way_on() -> (Place, Bool) {
  match session.place {
    :lagoon(_) if progress.is_out_of_season => (progress.furthest, false)
    :lagoon(lagoon) if lagoon.next() is some(next) => (:lagoon(next), false)
    :lagoon(_) => (:lagoon(:first_light), true)
    :pool(drill) if drill.next() is some(next) => (:pool(next), false)
    :pool(_) => (progress.furthest, false)
  }
}

// Where several keys make a choice, the first of these is the one that's named.
const keys: List<(Move, Text)> = [(:dip, "Space"), (:stamp(:left), "F"), (:stamp(:right), "J")]

pub fn key_for(choice: Choice) -> Text? {
  keys.first_where(((move, _)) => choice_for(move) == choice)?.1
}

pub fn has_key(choice: Choice) -> Bool { key_for(choice) is not none }

// The beak makes each menu's main choice.
pub fn is_main(choice: Choice) -> Bool { choice_for(:dip) == choice }

// Fingers that are still dancing shouldn't skip a summary or take an offer, but they may carry on.
pub fn press(move: Move) {
  choice = choice_for(move) else return
  if choice == :wade_in or not session.is_catching_breath { choose(choice) }
}

pub fn choose(choice: Choice) {
  match choice {
    :begin => session.visit(progress.furthest)
    :visit(place) => session.visit(place)
    :practice => practice()
    :wade_in => session.wade_in()
    :finish_early => session.finish_early()
    :match_timing => timing.take_offer()
    :try_again => {
      session.visit(session.place)
      session.wade_in()
    }
    :stay => session.visit(session.place)
    :go_on => session.visit(@onward)
  }
}

// Opens the drill that a lagoon's advice names. A briefing has no dance yet, and so no advice.
pub fn practice() {
  if session.place is :pool(_) or session.screen is not (:briefing | :summary) { return }
  session.visit(:pool(advice_for(session.game)?.slip.drill else :feet))
}

// A pause is left for its own briefing, and a drill's briefing for the season.
pub fn leave() {
  match (session.screen, session.place) {
    (:paused, _) => session.visit(session.place)
    (:briefing, :pool(_)) => session.visit(progress.furthest)
    else => {}
  }
}
