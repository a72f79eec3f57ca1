// Keeps the tale in the browser, and puts a stand-in in its place if there's none that can be read.
//
// Who stays at home has to outlast damage, so it's stored three times:
// - The family's own `at_home` always wins, and is the only one that the rest of the page sees.
// - `Saved.at_home_check` only shows up damage. A save can't be read if that names someone else.
// - `AtHomeBackup` has a key of its own, and only says whom a stand-in leaves at home.
import json { Json }
import storage
import ./cast { Helper }
import ./everyone { with_everyone }
import ./generate { FamilyNumber, TurnipSize, make_family }
import ./home { leaving_at_home }
import ./names { Names }
import ./tale { Tale }

// A first visit meets this family, in which Granny won't hold a cousin's coat.
const first_family = 529

pub type Saved {
  pub readonly number: FamilyNumber,
  pub readonly size: TurnipSize,
  pub readonly names: Names,
  pub readonly tale: Tale,
  is_stand_in: Bool = false,      // The page made this tale up.
  at_home_check: Helper? = none,  // Older saves haven't got it.
} where at_home_check is none or at_home_check == tale.family.at_home

pub Saved is Json { at_home_check as "kept_home" }

data AtHomeBackup is Json { at_home: Helper? = none }

pub fn Saved.new(
  number: FamilyNumber,
  size: TurnipSize,
  needs_everyone: Bool,
  at_home: Helper?,
  names: Names,
) -> Saved {
  whole = make_family(number, size)
  family = if at_home is some(absent) { leaving_at_home(whole, absent) } else { whole }
  tale = Tale(if needs_everyone { with_everyone(family) } else { family })
  Saved { number, size, names, tale, at_home_check: at_home }
}

fn stand_in(at_home: Helper?) -> Saved {
  Saved { ..Saved(first_family, :enormous, false, at_home, Names()), is_stand_in: true }
}

// A stand-in says that a tale was lost, until its first pull.
fn Saved.tells_of_a_loss(self) -> Bool { @is_stand_in and @tale.attempts.is_empty() }

// `on.outside_change` runs when the tale changes by something other than these functions.
pub helper browser_save(on.outside_change) {
  live backup = storage.slot("turnip-at-home", AtHomeBackup {}, on.outside_change: heed_backup())

  live store =
    storage.slot("turnip", stand_in(@backup.value.at_home), on.outside_change: on.outside_change())

  // A first visit gets a stand-in too, but has lost nothing.
  live is_first_visit = @store.found is none and not @store.is_unreadable

  pub live value = @store.value
  pub live was_tale_lost = @store.value.tells_of_a_loss() and not @is_first_visit

  // Another tab may have changed the save, without this one hearing yet.
  pub fn read_again() { @store.read_again() }

  pub fn replace(fresh: Saved) { @store.set(fresh) }

  pub fn change_tale(make_move: pure fn(edit Tale)) { change(it => make_move(edit it.tale)) }

  pub fn change_names(names: Names) { change(it => it.names = names) }

  fn change(make_change: pure fn(edit Saved)) {
    was_first_visit = @is_first_visit

    // A tab that was frozen may have missed a change to the backup.
    @backup.read_again()
    @store.change(it => {
      make_change(edit it)

      // Saving ends the first visit, and its stand-in mustn't then tell of a loss.
      if was_first_visit and it.tells_of_a_loss() { it.is_stand_in = false }
    })
  }

  // Both copies follow the family in the save, which an older page may have written without them.
  task copy_at_home {
    restart on @store.found

    saved = @store.found else return
    at_home = saved.tale.family.at_home
    if saved.at_home_check != at_home { change(it => it.at_home_check = it.tale.family.at_home) }
    if @backup.value.at_home != at_home or @backup.has_failed {
      @backup.set(AtHomeBackup { at_home })
    }
  }

  // An open tab keeps its tale when the save is damaged, unless the backup shows that it has missed
  // a newer tale in which someone stays at home.
  fn heed_backup() {
    @store.read_again()
    absent = @backup.value.at_home else return
    if @store.is_unreadable and @store.value.tale.family.at_home != absent {
      on.outside_change()
      @store.set(stand_in(absent))
    }
  }
}
