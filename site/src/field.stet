// The top of the page: the picture, the storyteller's words and the button that pulls.
import ./game
import ./scene { Place, Scene, Tableau, phase_after }

live tableau = Tableau {
  family: game.tale.family,
  line: game.tale.line,
  names: game.names,
  phase: if game.pull.running { :heaving } else { phase_after(game.tale.outcome()) },
  pulls: game.tale.attempts.size,
}

pub view Field() {
  <section class="garden" aria-label="The garden">
    <Scene tableau={@tableau}>
      <ul class="helpers">
        for bargain in game.tale.line.bargains.reversed() {
          <li><Place tableau={@tableau} who={bargain.who}/></li>
        }
      </ul>
    </Scene>
    <div class="controls">
      <Gauge strength={game.tale.line.strength()} weight={game.tale.family.weight}/>
      <p class="teller" role="status">{game.telling}</p>
      <div class="actions">
        <button class="primary pull" on.click={game.pull()}>"Pull!"</button>
      </div>
    </div>
  </section>
}

view Gauge(strength: Int, weight: Int) {
  <div class="gauge">
    <span>"Strength " <b>"{strength}"</b> " of {weight}"</span>
    <div class="notches" aria-hidden="true">
      for notch in 0..weight { <i class.filled={notch < strength}></i> }
    </div>
  </div>
}
