// The player's moves, and what the page is saying and showing about the tale.
import ./cast { Helper, Who }
import ./conditions { Demand }
import ./favors { Bargain }
import ./generate { FamilyNumber, TurnipSize }
import ./hints { next_hint }
import ./names { Names }
import ./narration
import ./recital
import ./refrain { ending, recitation, refrain }
import ./save { Saved, browser_save }

const heave_time = 1500ms

live store = browser_save(on.outside_change: interrupt())

// Something for the storyteller to say about the latest move, until the next one.
var remark: Text? = none
var wants_book = false

// Whether the latest recital is the one that a pull began.
var is_telling_pull = false

pub live tale = @store.value.tale
pub live names = @store.value.names
pub live number = @store.value.number
pub live size = @store.value.size
pub live was_tale_lost = @store.was_tale_lost
pub live verses = refrain(@tale.family, @tale.line, @names)
pub live couplet = ending(@tale.outcome())
pub live is_book_open = @wants_book and @tale.is_won()

// A pull is saved before its refrain, but the picture keeps the result back until the couplet.
pub live is_heaving = pull.running
  or (@is_telling_pull and recital.reading is some(position) and position < @verses.size)

pub live telling = @remark else narration.tell(@tale, @names, @size)

// It looks at the save itself, which another tab may have changed without this one hearing yet.
pub fn has_had_a_pull() -> Bool {
  @store.read_again()
  not @tale.attempts.is_empty()
}

pub fn begin(
  family_number: FamilyNumber,
  turnip: TurnipSize,
  needs_everyone: Bool,
  at_home: Helper?,
  called: Names,
) {
  interrupt()
  @store.replace(Saved(family_number, turnip, needs_everyone, at_home, called))
}

pub fn rename(called: Names) {
  move_on()
  @store.change_names(called)
}

// The tale has been replaced, here or in another tab, so a pull that's under way is called off.
fn interrupt() {
  pull.stop()
  move_on()
}

// Drops whatever was being said or shown about the line as it used to be.
fn move_on() {
  @remark = none
  @wants_book = false
  @is_telling_pull = false
  recital.stop()
}

pub fn recite() {
  @is_telling_pull = false
  recital.begin(recitation(@tale.family, @tale.line, @names, @tale.outcome()))
}

pub fn open_book() {
  move_on()
  @wants_book = true
}

pub fn close_book() { move_on() }

pub fn show_hint() {
  move_on()
  @remark = next_hint(@tale).text(@tale, @names)
}

pub fn ask(who: Who) {
  @remark = none
  @store.change_tale(it => it.ask(who))
}

pub fn strike(bargain: Bargain) {
  rivals = @tale.line.rivals_for(bargain)
  if @tale.line.bargains.has(bargain) and rivals.is_empty() { return }
  move_on()
  if not rivals.is_empty() { @remark = narration.walkout(rivals, bargain, @names) }
  @store.change_tale(it => it.strike(bargain))
}

pub fn share(bargain: Bargain) {
  if @tale.line.bargains.has(bargain) { return }
  move_on()
  @store.change_tale(it => it.share(bargain))
}

pub fn hug(demand: Demand) {
  move_on()
  @store.change_tale(it => it.hug(demand))
}

pub fn take_back(demand: Demand) {
  move_on()
  @store.change_tale(it => it.take_back(demand))
}

pub fn dismiss(who: Who) {
  move_on()
  @store.change_tale(it => it.dismiss(who))
}

pub fn move(who: Who, to: Int) {
  move_on()
  @store.change_tale(it => it.move(who, to))
}

pub action pull() {
  skip if running

  move_on()
  await sleep(heave_time)
  @remark = none
  @store.change_tale(it => it.pull())
  recite()
  @is_telling_pull = true
}
