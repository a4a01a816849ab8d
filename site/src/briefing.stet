// Runs a drill's briefing, which says what each sound means and then plays it.
import browser
import ./drill { Drill }
import ./examples { examples_for }
import ./failures
import ./preferences
import ./speaker { Speaker }
import ./speech { Prompt }
import ./words

// Which of the drill's examples is being explained. After the last come the goal and the keys.
pub var example_number = 0

pub fn current_words(drill: Drill) -> Text {
  example = examples_for(drill).get(@example_number)
    else return "{words.goal_of(drill)} {words.drill_keys(drill)} {words.settings_key}"
  if @example_number > 0 {
    example.words
  } else {
    "{drill.title}, in the practice pool. {example.words}"
  }
}

// Any prompt starts the sounds over, apart from a failure that comes once they've ended.
pub fn respond(drill: Drill, prompt: Prompt) {
  if prompt == :new_failure and not explain.running {
    speech.say(current_words(drill))
  } else {
    explain(drill, prompt)
  }
}

pub fn stop() { explain.stop() }

// An example's words get at least this long, and so does its sound. So with no voice to wait for,
// the sounds come three seconds apart.
const turn = 1.5s

action explain(drill: Drill, prompt: Prompt) {
  restart if running

  @example_number = 0
  Speaker.hush()
  Speaker.stop_speaking()
  match prompt {
    :news(news) => await announce(news)
    :new_failure => await announce(none)
    :new_screen | :repeat => {}
  }

  for number, example in examples_for(drill) {
    @example_number = number
    sentences = current_words(drill)
    if preferences.is_spoken { Speaker.say(sentences) }
    _ = await all(() => hear_out(sentences.size), () => sleep(turn))
    Speaker.play_in_rhythm(example.cues, window.performance.now())
    await sleep(turn)
  }

  // The last sound may be a long one, such as the gong.
  await sleep(turn)
  Speaker.hush()
  @example_number += 1
  if preferences.is_spoken { speech.say(current_words(drill)) }
}

// Says any news, and then each failure that stands, with a space before it.
fn announce(news: Text?) {
  speech.say(news)
  await hear_out((news?.size else 0) + failures.all.sum(failure => 1 + failure.size))
}

// Waits for the voice to end. One that takes about twice as long as it should is cut off.
fn hear_out(characters: Int) {
  deadline = Clock.monotonic() + 3s + 120ms * characters
  while Speaker.is_speaking() and Clock.monotonic() < deadline { await sleep(100ms) }
  Speaker.stop_speaking()
}
