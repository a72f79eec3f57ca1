// The finished picture book.
import icons { Icon }
import ./art/feast { Feast }
import ./art/figure { Figure, Portrait }
import ./art/garden { Turnip }
import ./game
import ./names { capitalized }
import ./narration { aftermath, opening }
import ./recital
import ./refrain { ending, refrain }
import ./scene { Helpers, Scene, Tableau, phase_after }
import ./story
import ./supper { seats }
import ./verses { Verses }

live leaves = story.leaves(game.tale)
live guests = seats(game.tale.family, game.tale.line, game.tale.attempts)

pub view Book() {
  // It falls open at the supper, which is the one page that the player hasn't lived through.
  var open_at = @leaves.size - 1

  // The window may have been scrolled down the cards, or down the page before.
  task show_top {
    restart on @open_at

    Window.scroll_into_view("book-actions")
  }

  // Printing stops a recital, or the mark on its line would be printed too. This hears the
  // browser's own command in time, but not the page's, so `print` sees to that one.
  task stop_for_printing {
    loop {
      await Window.wait_for(["beforeprint"])
      recital.stop()
    }
  }

  fn print() {
    recital.stop()
    Window.print()
  }

  fn turn_to(position: Int) {
    if not (0 <= position < @leaves.size) { return }
    recital.stop()
    @open_at = position
    if recital.is_voice_on { read_page() }
  }

  fn read_page() {
    recital.begin(story.passages(@leaves[@open_at], game.tale, game.names, game.size))
  }

  <section
    class="book"
    aria-label="The picture book"
    tabindex="-1"
    autofocus
    on.keydown.left={turn_to(@open_at - 1)}
    on.keydown.right={turn_to(@open_at + 1)}
  >
    <div class="actions" id="book-actions">
      <button on.click={game.close_book()}><Icon name={icons.sprout}/>"Garden"</button>
      <button on.click={read_page()}><Icon name={icons.play}/>"Read this page"</button>
      <button on.click={print()}><Icon name={icons.printer}/>"Print"</button>
      <Pager position={@open_at} count={@leaves.size} on.turn={turn_to(value)}/>
    </div>

    // Every page is drawn, so that a printout has them all.
    for i, leaf in @leaves key i {
      reading = if i == @open_at { recital.reading } else { none }
      <article class="leaf" class.open={i == @open_at}>
        match leaf {
          :cover => <Cover reading={reading}/>
          :attempt(number) => <Attempt number={number} reading={reading}/>
          :supper => <Supper reading={reading}/>
        }
      </article>
    }
  </section>
}

view Pager(position: Int, count: Int, on.turn: Int) {
  <nav aria-label="Pages">
    <button
      aria-label="Previous page"
      aria-disabled={position == 0}
      on.click={on.turn(position - 1)}
    >
      <Icon name={icons.arrow_left}/>
    </button>
    <span>"Page {position + 1} of {count}"</span>
    <button class="primary" on.click={on.turn((position + 1) % count)}>
      if position == count - 1 { "Read from the start" } else { "Turn the page" }
    </button>
  </nav>
}

view Cover(reading: Int?) {
  <div class="cover">
    <h2>"{game.names.heading(:child)} and the {capitalized(game.size.name)} Turnip"</h2>
    <svg class="drawing cover-picture" viewBox="-300 -240 600 370" aria-hidden="true">
      <circle cy="-55" r="182" fill="#fde9a9" stroke="none"/>
      <Turnip is_held={false}/>
      <g transform="translate(-185 110) scale(1.3)">
        <Figure who={:parent} pose={:standing} mood={:glad}/>
      </g>
      <g transform="translate(175 110) scale(-1.3 1.3)">
        <Figure who={:child} pose={:waving} mood={:glad}/>
      </g>
    </svg>
    <div class="faces">
      for who in game.tale.family.helpers { <Portrait who={who} mood={:cross}/> }
    </div>
  </div>
  <p class="caption" class.reciting={reading == 0}>
    {opening(game.tale.family, game.names, game.size)}
  </p>
}

view Attempt(number: Size, reading: Int?) {
  (family, line, names) = (game.tale.family, game.tale.attempts[number], game.names)
  verses = refrain(family, line, names)
  tableau = Tableau {
    family,
    line,
    names,
    phase: phase_after(family.pull(line)),
    pulls: number + 1,
  }

  <Scene tableau={tableau}><Helpers tableau={tableau}/></Scene>
  <Verses verses={verses} couplet={ending(family.pull(line))} reading={reading}/>
  <p class="caption" class.reciting={reading == verses.size + 1}>
    {aftermath(family, line, names)}
  </p>
}

view Supper(reading: Int?) {
  <Feast seats={@guests} names={game.names}/>
  <ul class="guests">
    for i, seat in @guests {
      <li class.reciting={reading == i}>
        <b>{game.names.heading(seat.who)}</b> " {seat.deed(@guests, game.names)}"
      </li>
    }
  </ul>
  <p class="caption closing" class.reciting={reading == @guests.size}>
    for half_line in story.closing { <span>"{half_line} "</span> }
  </p>
  <h2>"The End"</h2>
}
