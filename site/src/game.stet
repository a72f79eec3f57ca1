// The tale that's being told, which is saved in the browser, and the moves that change it.
import json { Json }
import storage
import ./cast { Helper, Who }
import ./conditions { Demand }
import ./everyone { with_everyone }
import ./favors { Bargain }
import ./generate { FamilyNumber, TurnipSize, make_family }
import ./hints { next_hint }
import ./home { leaving_at_home }
import ./names { Names }
import ./narration
import ./recital
import ./refrain { ending, recitation, refrain }
import ./tale { Tale }

data Saved is Json {
  number: FamilyNumber,
  size: TurnipSize,
  names: Names,
  tale: Tale,
  // The page made this tale up, since it had no save that it could read.
  is_stand_in: Bool = false,
  // A second copy of who stays at home, since a family that had lost that name could still be read.
  kept_home: Helper? = none,
} where kept_home is none or kept_home == tale.family.at_home

// This is saved apart from the tale, to outlast any damage to that.
data Choice is Json { at_home: Helper? = none }

const heave_time = 1500ms

// A first visit meets this family, in which Granny won't hold a cousin's coat.
const first_family = 529

live choice = storage.slot("turnip-at-home", Choice {}, on.outside_change: heed_choice())
live store = storage.slot("turnip", stand_in(@choice.value.at_home), on.outside_change: interrupt())
live is_first_visit = @store.found is none and not @store.is_unreadable

// Something for the storyteller to say about the latest move, until the next one.
var remark: Text? = none
var wants_book = false

// Whether the latest recital is the one that a pull began.
var is_telling_pull = false

pub live tale = @store.value.tale
pub live names = @store.value.names
pub live number = @store.value.number
pub live size = @store.value.size
pub live verses = refrain(@tale.family, @tale.line, @names)
pub live couplet = ending(@tale.outcome())
pub live is_book_open = @wants_book and @tale.is_won()

// A pull is saved before its refrain, but the picture keeps the result back until the couplet.
pub live is_heaving = pull.running
  or (@is_telling_pull and recital.reading is some(position) and position < @verses.size)

pub live was_tale_lost =
  @store.value.is_stand_in and not @is_first_visit and @tale.attempts.is_empty()

pub live telling = @remark else narration.tell(@tale, @names, @size)

// Both copies follow the saved tale, which an older page may have written without them.
task copy_choice {
  restart on @store.found

  saved = @store.found else return
  at_home = saved.tale.family.at_home
  if saved.kept_home != at_home { change(it => it.kept_home = it.tale.family.at_home) }
  if @choice.value.at_home != at_home or @choice.has_failed { @choice.set(Choice { at_home }) }
}

// An open tab keeps its tale when the save is damaged, but not if that's from before the choice.
fn heed_choice() {
  @store.read_again()
  absent = @choice.value.at_home else return
  if @store.is_unreadable and @tale.family.at_home != absent {
    interrupt()
    @store.set(stand_in(absent))
  }
}

// A tab that was frozen may have missed a choice that was made in another.
fn change(make_change: pure fn(edit Saved)) {
  @choice.read_again()
  @store.change(make_change)
}

fn stand_in(at_home: Helper?) -> Saved {
  Saved { ..fresh(first_family, :enormous, false, at_home, Names()), is_stand_in: true }
}

fn fresh(
  family_number: FamilyNumber,
  turnip: TurnipSize,
  needs_everyone: Bool,
  at_home: Helper?,
  called: Names,
) -> Saved {
  whole = make_family(family_number, turnip)
  family = if at_home is some(absent) { leaving_at_home(whole, absent) } else { whole }
  Saved {
    number: family_number,
    size: turnip,
    names: called,
    tale: Tale(if needs_everyone { with_everyone(family) } else { family }),
    kept_home: at_home,
  }
}

// It looks at the save itself, which another tab may have changed without this one hearing yet.
pub fn has_had_a_pull() -> Bool {
  @store.read_again()
  not @tale.attempts.is_empty()
}

pub fn begin(
  family_number: FamilyNumber,
  turnip: TurnipSize,
  needs_everyone: Bool,
  at_home: Helper?,
  called: Names,
) {
  interrupt()
  @store.set(fresh(family_number, turnip, needs_everyone, at_home, called))
}

pub fn rename(called: Names) {
  move_on()

  // Once it's saved, a first visit's tale mustn't pass for one that replaced a damaged save.
  is_first = @is_first_visit
  change(it => {
    it.names = called
    if is_first { it.is_stand_in = false }
  })
}

// The tale has been replaced, here or in another tab, so a pull that's under way is called off.
fn interrupt() {
  pull.stop()
  move_on()
}

// Drops whatever was being said or shown about the line as it used to be.
fn move_on() {
  @remark = none
  @wants_book = false
  @is_telling_pull = false
  recital.stop()
}

pub fn recite() {
  @is_telling_pull = false
  recital.begin(recitation(@tale.family, @tale.line, @names, @tale.outcome()))
}

pub fn open_book() {
  move_on()
  @wants_book = true
}

pub fn close_book() { move_on() }

pub fn show_hint() {
  move_on()
  @remark = next_hint(@tale).text(@tale, @names)
}

pub fn ask(who: Who) {
  @remark = none
  change(it => it.tale.ask(who))
}

pub fn strike(bargain: Bargain) {
  rivals = @tale.line.rivals_for(bargain)
  if @tale.line.bargains.has(bargain) and rivals.is_empty() { return }
  move_on()
  if not rivals.is_empty() { @remark = narration.walkout(rivals, bargain, @names) }
  change(it => it.tale.strike(bargain))
}

pub fn share(bargain: Bargain) {
  if @tale.line.bargains.has(bargain) { return }
  move_on()
  change(it => it.tale.share(bargain))
}

pub fn hug(demand: Demand) {
  move_on()
  change(it => it.tale.hug(demand))
}

pub fn take_back(demand: Demand) {
  move_on()
  change(it => it.tale.take_back(demand))
}

pub fn dismiss(who: Who) {
  move_on()
  change(it => it.tale.dismiss(who))
}

pub fn move(who: Who, to: Int) {
  move_on()
  change(it => it.tale.move(who, to))
}

pub action pull() {
  skip if running

  move_on()
  await sleep(heave_time)
  @remark = none
  change(it => it.tale.pull())
  recite()
  @is_telling_pull = true
}
