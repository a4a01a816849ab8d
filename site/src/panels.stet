// The words and buttons that show whenever you aren't dancing.
import ./briefing
import ./drill { Drill }
import ./examples { examples_for }
import ./failures
import ./lagoon { Lagoon }
import ./menu { Choice }
import ./progress
import ./saves
import ./score
import ./session
import ./timing
import ./words

pub view Panel() {
  <section class="panel" key={session.screen}>
    <failures.Unsaved/>
    match session.screen {
      :title => <Title/>
      :briefing => match session.place {
        :lagoon(lagoon) => <Briefing here={lagoon}/>
        :pool(drill) => <DrillBriefing here={drill}/>
      }
      :paused => <Paused/>
      :summary => <Summary/>
      :playing => {}
    }
    if timing.lateness is some(ms) and menu.key_for(:match_timing) is some(key) {
      <p class="hint">
        "{words.lateness(ms)} "
        <button class="link" on.click={menu.choose(:match_timing)}>"Match my timing"</button>
        " "
        <kbd>{key}</kbd>
      </p>
    }
  </section>
}

view Title() {
  <p class="eyebrow">{words.tagline}</p>
  <h1>"Stamp now, " <em>"eat later"</em></h1>
  <p>{words.premise}</p>
  <div class="row">
    <ChoiceButton label="Begin" choice={:begin}/>
  </div>
  <p class="hint">"Wear headphones if you can. You won't need your eyes."</p>
}

view Heading() {
  <p class="eyebrow">{words.whereabouts(session.place)}</p>
  <h1>{session.place.title()}</h1>
}

view Briefing(here: Lagoon) {
  <Heading/>
  <p>{words.briefing(here, session.game.dance)}</p>
  if here == :first_light { <p class="hint keys">{words.first_keys}</p> }
  <div class="row">
    <ChoiceButton label="Wade in" choice={:wade_in}/>
    <Button label="Practice" cap="P" on.choose={menu.practice()}/>
  </div>
  <nav class="season" aria-label="Lagoons">
    for lagoon in Lagoon.all {
      <button
        class="plain"
        aria-label={lagoon.title}
        aria-pressed={lagoon == here}
        disabled={not saves.season.is_open(lagoon)}
        on.click={session.visit(:lagoon(lagoon))}
      >
        "{Int(lagoon) + 1}"
      </button>
    }
    if menu.has_other_lagoons { <span class="hint">"F and J to choose"</span> }
  </nav>
}

view DrillBriefing(here: Drill) {
  <Heading/>
  <ul class="examples">
    for number, example in examples_for(here) key number {
      <li aria-current={number == briefing.example_number}>{example.words}</li>
    }
  </ul>
  <p>{words.goal_of(here)}</p>
  <div class="row">
    <ChoiceButton label="Wade in" choice={:wade_in}/>
    <Button label="Leave the pool" cap="Q" on.choose={menu.leave()}/>
  </div>
  <nav class="season" aria-label="Drills">
    for drill in Drill.all {
      <button
        class="plain"
        aria-label="{drill.title} drill"
        aria-pressed={drill == here}
        on.click={session.visit(:pool(drill))}
      >
        "{Int(drill) + 1}"
      </button>
    }
  </nav>
  <p class="hint keys">{words.drill_keys(here)}</p>
}

view Paused() {
  <p class="eyebrow">{session.place.title()}</p>
  <h1>"Paused"</h1>
  <p>{words.pause_shown}</p>
  <div class="row">
    <ChoiceButton label="Carry on" choice={:wade_in}/>
    <Button label="Leave" cap="Q" on.choose={menu.leave()}/>
    if menu.has_key(:finish_early) {
      <ChoiceButton label="Finish early" choice={:finish_early}/>
    }
  </div>
}

view Summary() {
  <Heading/>
  <p>{words.farewell(session.game)}</p>
  if progress.is_out_of_season { <p>{words.new_season}</p> }
  <div class="keepsake"><score.Wreath game={session.game}/><Counts/></div>
  if words.advice(session.game) is some(advice) { <p class="advice">{advice}</p> }
  <div class="row">
    if session.place is :pool(_) { <AfterTry/> } else { <AfterLagoon/> }
  </div>
}

view AfterLagoon() {
  <ChoiceButton label={if menu.is_homeward { "Fly home" } else { "Fly on" }} choice={:go_on}/>
  if menu.has_key(:stay) { <ChoiceButton label="Again" choice={:stay}/> }
  <Button label="Practice" cap="P" on.choose={menu.practice()}/>
}

view AfterTry() {
  if menu.is_main(:go_on) {
    <ChoiceButton label="Go on" choice={:go_on}/>
    <ChoiceButton label="Sounds" choice={:stay}/>
  } else {
    <ChoiceButton label="Try again" choice={:try_again}/>
    <ChoiceButton label="Sounds" choice={:stay}/>
    <ChoiceButton label="Go on" choice={:go_on}/>
  }
}

pub view Counts() {
  live tally = session.game.meal.tally()

  <dl class="counts">
    <div class="eaten"><dt>"Eaten"</dt><dd>"{@tally.eaten}"</dd></div>
    <div class="fed"><dt>"Fed"</dt><dd>"{@tally.fed}"</dd></div>
    <div><dt>"Missed"</dt><dd>"{@tally.missed}"</dd></div>
  </dl>
}

view ChoiceButton(label: Str, choice: Choice) {
  <Button
    label={label}
    cap={menu.key_for(choice)}
    is_main={menu.is_main(choice)}
    on.choose={menu.choose(choice)}
  />
}

view Button(label: Str, cap: Str?, is_main: Bool = false, on.choose) {
  <button class="choice" class.primary={is_main} aria-label={label} on.click={on.choose()}>
    {label}
    if cap is some(key) { <kbd>{key}</kbd> }
  </button>
}
