// The words and buttons that show whenever you aren't dancing.
import ./failures
import ./lagoon { Lagoon }
import ./score
import ./session
import ./words

pub view Panel() {
  <section class="panel" key={session.screen}>
    <failures.Unsaved/>
    match session.screen {
      :title => <Title/>
      :briefing => <Briefing/>
      :paused => <Paused/>
      :summary => <Summary/>
      :playing => {}
    }
    if session.lateness is some(ms) {
      <p class="hint">
        "{words.lateness(ms)} "
        <button class="link" on.click={session.match_timing()}>"Match my timing"</button>
        " "
        <kbd>"J"</kbd>
      </p>
    }
  </section>
}

view Title() {
  <p class="eyebrow">{words.tagline}</p>
  <h1>"Stamp now, " <em>"eat later"</em></h1>
  <p>{words.premise}</p>
  <div class="row">
    <Choice
      label="Begin"
      cap="Space"
      is_main={true}
      on.choose={session.visit(session.season.furthest())}
    />
  </div>
  <p class="hint">"Wear headphones if you can. You won't need your eyes."</p>
}

view Briefing() {
  <p class="eyebrow">{words.place_in_season(session.lagoon)}</p>
  <h1>{session.lagoon.title}</h1>
  <p>{words.briefing(session.game.dance)}</p>
  <div class="row">
    <Choice label="Wade in" cap="Space" is_main={true} on.choose={session.wade_in()}/>
  </div>
  <nav class="season" aria-label="Lagoons">
    for lagoon in Lagoon.all {
      <button
        class="plain"
        aria-label={lagoon.title}
        aria-pressed={lagoon == session.lagoon}
        disabled={not session.season.is_open(lagoon)}
        on.click={session.visit(lagoon)}
      >
        "{Int(lagoon) + 1}"
      </button>
    }
    if session.season.is_open(:nursery) { <span class="hint">"F and J to choose"</span> }
  </nav>
}

view Paused() {
  <p class="eyebrow">{session.lagoon.title}</p>
  <h1>"Paused"</h1>
  <p>"Whatever is rising will wait for you. You'll be counted back in."</p>
  <div class="row">
    <Choice label="Carry on" cap="Space" is_main={true} on.choose={session.wade_in()}/>
    <Choice label="Leave" cap="Q" on.choose={session.visit(session.lagoon)}/>
  </div>
}

view Summary() {
  <p class="eyebrow">{words.place_in_season(session.lagoon)}</p>
  <h1>{session.lagoon.title}</h1>
  <p>{words.farewell(session.game)}</p>
  if session.is_out_of_season { <p>{words.new_season}</p> }
  <div class="keepsake"><score.Wreath game={session.game}/><Counts/></div>
  <div class="row">
    <Choice
      label={if session.onward is none { "Fly home" } else { "Fly on" }}
      cap="Space"
      is_main={true}
      on.choose={session.fly_on()}
    />
    if session.season.is_open(session.lagoon) {
      <Choice label="Again" cap="F" on.choose={session.visit(session.lagoon)}/>
    }
  </div>
}

pub view Counts() {
  live tally = session.game.meal.tally()

  <dl class="counts">
    <div class="eaten"><dt>"Eaten"</dt><dd>"{@tally.eaten}"</dd></div>
    <div class="fed"><dt>"Fed"</dt><dd>"{@tally.fed}"</dd></div>
    <div><dt>"Missed"</dt><dd>"{@tally.missed}"</dd></div>
  </dl>
}

view Choice(label: Str, cap: Str, is_main: Bool = false, on.choose) {
  <button class="choice" class.primary={is_main} aria-label={label} on.click={on.choose()}>
    {label}
    <kbd>{cap}</kbd>
  </button>
}
