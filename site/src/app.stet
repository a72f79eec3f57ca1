import site
import widgets/tooltips
import ./cards { Cards }
import ./field { Field }
import ./game
import ./verses { Verses }

const config = site.Config { base: "./" }

view Page() {
  <div class="light sheet">
    <header class="masthead">
      <h1>"Everyone Pull the " <em>"Turnip"</em></h1>
    </header>
    <main>
      <Field/>
      <div class="spread">
        <Cards/>
        <section class="refrain" aria-label="The refrain">
          <header><h2>"The refrain"</h2></header>
          <Verses verses={game.verses} couplet={game.couplet}/>
        </section>
      </div>
    </main>
    <tooltips.Tooltips/>
  </div>
}
