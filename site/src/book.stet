// The finished picture book.
import ./art/feast { Feast }
import ./game
import ./supper { seats }

const closing =
  "So they all had their supper, as snug as could be, and for one whole evening did not disagree."

live guests = seats(game.tale.family, game.tale.line)

pub view Book() {
  <section class="book" aria-label="The picture book">
    <article class="leaf"><Supper/></article>
  </section>
}

view Supper() {
  <Feast seats={@guests} names={game.names}/>
  <ul class="guests">
    for seat in @guests {
      <li><b>{game.names.heading(seat.who)}</b> " {seat.deed(game.names)}"</li>
    }
  </ul>
  <p class="moral">{closing}</p>
  <h2>"The End"</h2>
}
