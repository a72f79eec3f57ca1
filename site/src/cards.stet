// A card for each helper who has come out, where the player asks, bargains and arranges.
import icons { Icon }
import ./art/figure { Portrait }
import ./art/props { HalvesIcon, HugIcon, PropIcon }
import ./cast { Who }
import ./conditions { Demand, is_parted_from_sharer }
import ./favors { Bargain }
import ./game
import ./names { capitalized }
import ./speech { favor_name, pastime, stated, stated_sharing }
import ./taps

pub view Cards() {
  live present = game.tale.present()
  live to_come = game.tale.family.helpers.size - @present.size

  <section aria-label="The family">
    <header>
      <h2>"Who will help?"</h2>
      if @to_come > 0 and not game.tale.is_won() {
        <small class="aside">"{@to_come} more to come. Pull to bring them out!"</small>
      } else if game.tale.line.bargains.size > 1 and not game.tale.is_won() {
        <small class="aside">"Drag helpers in the picture to change their places."</small>
      }
    </header>
    if @present.is_empty() { <HowToPlay/> }
    <div class="cards" class.roomy={game.tale.family.needs_everyone}>
      for who in @present { <Card who={who}/> }
    </div>
  </section>
}

view HowToPlay() {
  <ol class="how-to-play">
    <li>
      <Portrait who={:child} mood={:straining}/>
      <b>"Pull, and ask"</b>
      "The noise brings out the family. Ask each of them what it would take."
    </li>
    <li>
      <Portrait who={pictured(:pig, :goat)} mood={:glad}/>
      <b>"Strike bargains"</b>
      "Everyone joins for a favor, but there’s only one of each to give."
    </li>
    <li>
      <Portrait who={pictured(:granny, :uncle)} mood={:cross}/>
      <b>"Mind the grudges"</b>
      "Drag them about until they’ll all hold on. If one lets go, down you go!"
    </li>
    if game.tale.family.needs_everyone {
      <li>
        <Portrait who={pictured(:mouse, :cat)} mood={:glad}/>
        <b>"Everyone pulls"</b>
        "This turnip takes the whole family, so nobody can sit out."
      </li>
      <li>
        <HalvesIcon favor={:treat(:bun)}/>
        <b>"Share treats"</b>
        "Two can go halves on a treat, if they stand side by side."
      </li>
      <li>
        <HugIcon/>
        <b>"Give a hug"</b>
        "A hug sets one grudge aside. You haven’t many, but you can take them back."
      </li>
    }
  </ol>
}

fn pictured(usual: Who, understudy: Who) -> Who {
  if game.tale.family.at_home == usual { understudy } else { usual }
}

view Card(who: Who) {
  live name = game.names.of(who)
  live is_asked = game.tale.asked.has(who)
  live is_in_line = game.tale.line.has(who)
  live is_cross = game.tale.family.lets_go(who, game.tale.line)

  // In the family's own order, the winning offer would always come first.
  live offers = game.tale.family.offers_of(who).sorted_by(it => favor_name(it.favor, game.names))

  <article
    class="helper"
    tabindex="-1"
    aria-label={@name}
    class.joined={@is_in_line}
    class.cross={@is_cross}
  >
    <header>
      <Portrait
        who={who}
        mood={if @is_cross { :cross } else if @is_in_line { :glad } else { :calm }}
      />
      if game.tale.line.is_hugged(who) {
        <span class="hugged-mark" role="img" aria-label="Hugged"><HugIcon/></span>
      }
      <hgroup>
        <h3>{game.names.heading(who)}</h3>
        <p>"Strength {who.strength}"</p>
      </hgroup>
      if not game.tale.is_won() {
        if game.tale.line.place_of(who) is some(place) {
          <Moves who={who} place={place}/>
        } else if not @is_asked {
          <button class="ask" aria-label="Ask {@name}" on.click={game.ask(who)}>"Ask"</button>
        }
      }
    </header>
    if @is_asked {
      <ul class="demands">
        for demand in game.tale.family.demands_of(who) key demand.condition {
          <Saying demand={demand}/>
        }
        <Sharing who={who}/>
      </ul>
      <div class="offers">
        for i, offer in @offers key offer.favor {
          <span>
            if i == 0 { "I’ll come for" } else { "or for" }
          </span>
          <Offer offer={offer}/>
        }
      </div>
    } else {
      <p class="pastime">"{game.names.heading(who)} {pastime(who)}"</p>
    }
  </article>
}

view Saying(demand: Demand) {
  live is_broken = demand.is_upsetting(game.tale.line)
  live is_hugged = game.tale.line.hugs.has(demand)

  <li class.broken={@is_broken} class.hugged={@is_hugged}>
    <q>{stated(demand.condition, game.names)}</q>
    if @is_hugged {
      <span role="img" aria-label="Set aside with a hug"><HugIcon/></span>
    } else if game.tale.line.has(demand.who) {
      <Verdict is_broken={@is_broken}/>
    }
    if game.tale.family.needs_everyone
        and demand.condition.yields_to_a_hug()
        and not game.tale.is_won() {
      <HugButton demand={demand} is_hugged={@is_hugged}/>
    }
  </li>
}

view Sharing(who: Who) {
  sharer = game.tale.line.sharer_with(who) else return
  favor = game.tale.line.favor_of(who) else return
  is_parted = is_parted_from_sharer(who, game.tale.line)

  <li class="sharing" class.broken={is_parted}>
    <HalvesIcon favor={favor}/>
    <Portrait who={sharer} mood={if is_parted { :cross } else { :glad }}/>
    <q>{stated_sharing(sharer, game.names)}</q>
    <Verdict is_broken={is_parted}/>
  </li>
}

view Verdict(is_broken: Bool) {
  if is_broken {
    <span role="img" aria-label="Not met"><Icon name={icons.cloud_lightning}/></span>
  } else {
    <span role="img" aria-label="Met"><Icon name={icons.check}/></span>
  }
}

view HugButton(demand: Demand, is_hugged: Bool) {
  live whom = "{game.names.of(demand.who)}, who says, ‘{stated(demand.condition, game.names)}’"

  <button
    class="tile"
    aria-label={if is_hugged { "Take back the hug from {@whom}" } else { "Hug {@whom}" }}
    disabled={not is_hugged and not game.tale.can_hug(demand)}
    on.click={
      if taps.is_quick_repeat(event) { return }
      if is_hugged {
        game.take_back(demand)
      } else {
        taps.hold_spot(event)
        game.hug(demand)
      }
    }
  >
    if is_hugged {
      <Icon name={icons.undo_2}/>
      "Take back"
    } else {
      <HugIcon/>
      "Hug"
    }
  </button>
}

view Offer(offer: Bargain) {
  live rivals = game.tale.line.rivals_for(offer)
  live is_taken_up = game.tale.line.bargains.has(offer)
  live words = favor_name(offer.favor, game.names)
  live others = capitalized(game.names.listed(@rivals))
  live warning = match @rivals.size {
    0 => ""
    1 => if @is_taken_up { "{@others} has half" } else { "{@others} has it" }
    else => "{@others} have it"
  }

  <div class="offer">
    <button
      aria-label="Give {game.names.of(offer.who)} {@words}"
      aria-description={@warning}
      aria-pressed={@is_taken_up and @rivals.is_empty()}
      disabled={game.tale.is_won()}
      on.click={game.strike(offer)}
    >
      <PropIcon favor={offer.favor}/>
      <span>
        {@words} if @warning != "" { <small>{@warning}</small> }
      </span>
    </button>
    if game.tale.can_share(offer) {
      <button
        class="tile"
        aria-label="Let {game.names.of(offer.who)} share {@words}"
        aria-pressed={@is_taken_up}
        disabled={game.tale.is_won()}
        on.click={
          taps.hold_spot(event)
          game.share(offer)
        }
      >
        <HalvesIcon favor={offer.favor}/>
        "Share"
      </button>
    }
  </div>
}

view Moves(who: Who, place: Int) {
  live name = game.names.of(who)

  <div class="moves">
    <button
      class="ghost icon"
      aria-label="Move {@name} back"
      data-tip="Further from the turnip"
      disabled={place == game.tale.line.bargains.size - 1}
      on.click={game.move(who, place + 1)}
    >
      <Icon name={icons.arrow_left}/>
    </button>
    <button
      class="ghost icon"
      aria-label="Move {@name} forward"
      data-tip="Nearer the turnip"
      disabled={place == 0}
      on.click={game.move(who, place - 1)}
    >
      <Icon name={icons.arrow_right}/>
    </button>
    <button
      class="ghost icon"
      aria-label="Let {@name} sit out"
      data-tip="Sit out"
      on.click={game.dismiss(who)}
    >
      <Icon name={icons.x}/>
    </button>
  </div>
}
