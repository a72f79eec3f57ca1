// The tale that's being told, which is saved in the browser, and the moves that change it.
import json { Json }
import storage
import ./generate { FamilyNumber, TurnipSize, make_family }
import ./names { Names }
import ./refrain { ending, refrain }
import ./tale { Tale }

data Saved is Json { number: FamilyNumber, size: TurnipSize, names: Names, tale: Tale }

const heave_time = 1500ms

live store = storage.slot("turnip", fresh(1, :enormous, Names {}))

pub live tale = @store.value.tale
pub live names = @store.value.names
pub live size = @store.value.size
pub live verses = refrain(@tale.family, @tale.line, @names)
pub live couplet = ending(@tale.outcome())

fn fresh(family_number: FamilyNumber, turnip: TurnipSize, called: Names) -> Saved {
  Saved {
    number: family_number,
    size: turnip,
    names: called,
    tale: Tale(make_family(family_number, turnip)),
  }
}

pub action pull() {
  skip if running

  await sleep(heave_time)
  @store.change(it => it.tale.pull())
}
