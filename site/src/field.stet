// The top of the page: the picture, the storyteller's words and the button that pulls.
import extra/sortable { Sortable }
import ./game
import ./scene { Helpers, Place, Scene, Tableau, phase_after }

live tableau = Tableau {
  family: game.tale.family,
  line: game.tale.line,
  names: game.names,
  phase: if game.pull.running { :heaving } else { phase_after(game.tale.outcome()) },
  pulls: game.tale.attempts.size,
}

pub view Field() {
  <section class="garden" aria-label="The garden">
    <Scene tableau={@tableau}>
      if game.tale.is_won() or game.tale.line.bargains.size < 2 {
        <Helpers tableau={@tableau}/>
      } else {
        <MovableHelpers/>
      }
    </Scene>
    <div class="controls">
      <Gauge strength={game.tale.line.strength()} weight={game.tale.family.weight}/>
      <p class="teller" role="status">{game.telling}</p>
      <div class="actions">
        <button class="primary pull" on.click={game.pull()}>"Pull!"</button>
      </div>
    </div>
  </section>
}

// The picture runs from the tail to the turnip, which is the opposite of how places are counted.
view MovableHelpers() {
  live helpers = game.tale.line.helpers().reversed()

  <Sortable
    class="helpers"
    label="The line, from its tail"
    flow={:across}
    items={@helpers}
    id={who => who}
    name={who => game.names.of(who)}
    on.move={game.move(value.id, @helpers.size - 1 - value.to.index)}
  >
    view row(who) { <Place tableau={@tableau} who={who}/> }
  </Sortable>
}

view Gauge(strength: Int, weight: Int) {
  <div class="gauge">
    <span>"Strength " <b>"{strength}"</b> " of {weight}"</span>
    <div class="notches" aria-hidden="true">
      for notch in 0..weight { <i class.filled={notch < strength}></i> }
    </div>
  </div>
}
