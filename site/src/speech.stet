// Speaking with the page's failures added, and the reasons that there are to speak.
import ./failures
import ./speaker { Speaker }

pub type Prompt = new_screen | repeat | news(Text) | new_failure

// The failures that stood when the voice last spoke.
var reported: List<Text> = []

pub fn has_new_failure() -> Bool { failures.all.any(failure => not @reported.has(failure)) }

// Failures go in the same breath as any sentences, because each thing that's said cuts off the
// last.
pub fn say(sentences: Text?) {
  @reported = failures.all
  breath = if sentences is some(first) { [first] + @reported } else { @reported }
  if breath.is_empty() { Speaker.stop_speaking() } else { Speaker.say(breath.join(" ")) }
}
