// The top of the page: the picture, the storyteller's words and the button that pulls.
import extra/sortable { Sortable }
import ./art/props { HugIcon }
import ./game
import ./recital
import ./scene { Helpers, Place, Scene, Tableau, phase_after }
import ./verses { CoupletLines, VerseLines }

live verse = if recital.reading is some(position) { game.verses.get(position) } else { none }

live tableau = Tableau {
  family: game.tale.family,
  line: game.tale.line,
  names: game.names,
  phase: if game.is_heaving { :heaving } else { phase_after(game.tale.outcome()) },
  pulls: game.tale.attempts.size,
  spotlight: @verse?.who,
}

pub view Field() {
  <section class="garden" aria-label="The garden">
    <Scene tableau={@tableau}>
      if game.tale.is_won() or game.tale.line.bargains.size < 2 {
        <Helpers tableau={@tableau}/>
      } else {
        <MovableHelpers/>
      }
    </Scene>
    <div class="controls">
      <div class="tallies">
        <Gauge strength={game.tale.line.strength()} weight={game.tale.family.weight}/>
        if game.tale.family.needs_everyone { <HugsLeft count={game.tale.hugs_left()}/> }
      </div>
      <Teller/>
      <div class="actions">
        if recital.reading is not none {
          <button on.click={recital.stop()}>"Skip"</button>
        } else if not game.tale.is_won() and not game.tale.attempts.is_empty() {
          <button disabled={game.pull.running} on.click={game.show_hint()}>"Hint"</button>
        }
        <button
          class="primary pull"
          on.click={if game.tale.is_won() { game.open_book() } else { game.pull() }}
        >
          if game.tale.is_won() { "To supper!" } else { "Pull!" }
        </button>
      </div>
    </div>
  </section>
}

// The picture runs from the tail to the turnip, which is the opposite of how places are counted.
view MovableHelpers() {
  live helpers = game.tale.line.helpers().reversed()

  <Sortable
    class="helpers"
    label="The line, from its tail"
    flow={:across}
    items={@helpers}
    id={who => who}
    name={who => game.names.of(who)}
    on.move={game.move(value.id, @helpers.size - 1 - value.to.index)}
  >
    view row(who) { <Place tableau={@tableau} who={who}/> }
  </Sortable>
}

view Teller() {
  <p class="teller" role="status">
    if @verse is some(verse) {
      <VerseLines verse={verse}/>
    } else if recital.reading is not none {
      <CoupletLines couplet={game.couplet}/>
    } else if game.pull.running {
      "They pulled, and they pulled, and they pulled…"
    } else {
      {game.telling}
    }
  </p>
}

view Gauge(strength: Int, weight: Int) {
  <div class="gauge">
    <span>"Strength " <b>"{strength}"</b> " of {weight}"</span>
    <div class="notches" aria-hidden="true">
      for notch in 0..weight { <i class.filled={notch < strength}></i> }
    </div>
  </div>
}

view HugsLeft(count: Int) {
  <div class="hugs-left">
    <span>"Hugs left: " <b>"{count}"</b></span>
    for _hug in 0..count { <HugIcon/> }
  </div>
}
