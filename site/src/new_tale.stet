// The form that starts another tale, or puts the readers' names in this one.
import widgets/dialog { Dialog }
import ./art/garden { Turnip }
import ./cast { Who }
import ./game
import ./generate { FamilyNumber, TurnipSize, last_family_number }
import ./names { Names, capitalized, is_too_long, longest_name }

pub view NewTale(on.close) {
  var parent = game.names.parent
  var child = game.names.child
  var size = game.size
  var needs_everyone = game.tale.family.needs_everyone
  var at_home = game.tale.family.at_home
  var number = FamilyNumber.of(Random.below(last_family_number) + 1)

  live chosen = Names.typed(@parent, @child)
  live changes_who_stays = @at_home != game.tale.family.at_home

  action begin() {
    skip if running

    (family_number, called) = (@number else return, @chosen else return)
    if game.has_had_a_pull() {
      is_agreed = await dialog.confirm(
        "Replace this tale?",
        detail: "Its pulls and its book will be gone for good.",
        accept: "Begin anyway",
        decline: "Keep this tale",
        is_destructive: true,
      )
      if not is_agreed { return }
    }

    game.begin(family_number, @size, @needs_everyone, @at_home, called)
    await on.close()
  }

  fn rename() {
    game.rename(@chosen else return)
    on.close()
  }

  <Dialog class="new-tale" aria-label="A new tale" on.close={on.close()}>
    <h2>"A new tale"</h2>

    // The names are outside the form, so that no key in them can submit it. Someone who only came
    // to change a name would lose their tale.
    <div class="readers">
      <label>"The grown-up" <input value={edit @parent}/></label>
      <label>"The child" <input value={edit @child}/></label>
    </div>
    if is_too_long(@parent) or is_too_long(@child) {
      <p class="danger" role="alert">"A name can have up to {longest_name} characters."</p>
    } else if @chosen is none {
      <p class="danger" role="alert">"Each needs a name that nobody else in the story has."</p>
    }
    <form on.submit={begin()}>
      <fieldset class="sizes">
        <legend>"How large is the turnip?"</legend>
        for i, choice in TurnipSize.all key choice {
          <label>
            <svg class="drawing" viewBox="-150 -230 300 350" width={44 + 16 * i} aria-hidden="true">
              <Turnip is_held={false}/>
            </svg>
            <b>{capitalized(choice.name)}</b>
            <small>"{choice.relatives + choice.animals + 1} to ask"</small>
            <input
              type="radio"
              name="size"
              aria-label={capitalized(choice.name)}
              checked={@size == choice}
              on.change={@size = choice}
            />
          </label>
        }
      </fieldset>
      <label>
        <input type="checkbox" aria-label="Everyone pulls" checked={edit @needs_everyone}/>
        "Everyone pulls"
        <small class="wide-only">
          "Nobody sits out. Treats can be shared, and a hug mends a quarrel."
        </small>
      </label>
      <div class="who-comes">
        <label>
          "Family number"
          <input aria-label="Family number" inputmode="numeric" required value={edit @number}/>
        </label>
        <label>
          "Stays at home"
          <select aria-label="Stays at home" value={edit @at_home}>
            <option value="">"Nobody"</option>
            for who in Who.all.filter(it => it.is_helper()) {
              <option value={who.name}>{capitalized(who.title)}</option>
            }
          </select>
        </label>
        <small class="muted">
          "The same number and size always bring the same family. "
          "Beginning replaces your tale of family {game.number}, and its book."
        </small>
      </div>
      <footer>
        if @changes_who_stays {
          <p role="alert">"Press Begin to change who stays at home."</p>
        }
        <button type="button" class="ghost" on.click={on.close()}>"Cancel"</button>
        <button
          type="button"
          disabled={@chosen is none or @chosen == game.names or @changes_who_stays}
          on.click={rename()}
        >
          "Only change the names"
        </button>
        <button class="primary" disabled={@chosen is none or @number is none}>"Begin"</button>
      </footer>
    </form>
  </Dialog>
}
