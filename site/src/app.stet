import icons { Icon }
import site
import widgets/dialog
import widgets/tooltips
import ./book { Book }
import ./cards { Cards }
import ./field { Field }
import ./game
import ./new_tale { NewTale }
import ./recital
import ./refrain
import ./story
import ./taps
import ./verses { Verses }
import ./voice { BrowserVoice, Voice }

with Voice = BrowserVoice {}

// Whatever starts a recital passes on just what `recitation` or `passages` gave it.
claim before recital.begin(texts) {
  (any refrain.recitation(_, _, _, _) returned verses { texts == verses })
    or (any story.passages(_, _, _, _) returned page { texts == page })
}

// The voice only speaks in a recital.
claim never uses Voice.say except [recital.begin, recital.toggle_voice]

// A tale that has had a pull is only replaced once the player has agreed to that.
claim before game.begin(_, _, _, _, _) {
  game.has_had_a_pull returned false or dialog.confirm returned true
}

const config = site.Config { base: "./" }

view Page() {
  var is_choosing = false

  <div class="light sheet" on.mount={taps.ignore_repeats()}>
    <header class="masthead">
      <h1>"Everyone Pull the " <em>"Turnip"</em></h1>
      <VoiceButton/>
      <button on.click={@is_choosing = true}>"New tale"</button>
    </header>
    <main>
      if game.was_tale_lost {
        <p class="alert warning" role="alert">
          "We couldn’t read your saved tale, so here is a fresh one."
        </p>
      }
      if game.is_book_open {
        <Book/>
      } else {
        <Field/>
        <div class="spread">
          <Cards/>
          <Refrain/>
        </div>
      }
    </main>
    if @is_choosing { <NewTale on.close={@is_choosing = false}/> }
    <dialog.ConfirmDialog/>
    <tooltips.Tooltips/>
  </div>
}

view VoiceButton() {
  <button
    aria-pressed={recital.is_voice_on}
    data-tip="Have the story read aloud"
    on.click={recital.toggle_voice()}
  >
    <Icon name={if recital.is_voice_on { icons.volume_2 } else { icons.volume_x }}/>
    <span>"Voice"</span>
  </button>
}

view Refrain() {
  <section class="refrain" aria-label="The refrain">
    <header>
      <h2>"The refrain"</h2>
      <button class="ghost" on.click={game.recite()}><Icon name={icons.play}/>"Recite it"</button>
    </header>
    <Verses verses={game.verses} couplet={game.couplet} reading={recital.reading}/>
  </section>
}
