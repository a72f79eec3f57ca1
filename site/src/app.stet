import site
import ./field { Field }
import ./game
import ./verses { Verses }

const config = site.Config { base: "./" }

view Page() {
  <div class="light sheet">
    <header class="masthead">
      <h1>"Everyone Pull the " <em>"Turnip"</em></h1>
    </header>
    <main>
      <Field/>
      <div class="spread">
        <section class="refrain" aria-label="The refrain">
          <header><h2>"The refrain"</h2></header>
          <Verses verses={game.verses} couplet={game.couplet}/>
        </section>
      </div>
    </main>
  </div>
}
