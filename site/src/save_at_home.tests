// Tests that whoever stays at home stays there, whatever becomes of the save.
import test_tabs { BrowserTab, css, open_tab }
import ./cast { Helper, Who }
import ./generate { make_family }
import ./home { leaving_at_home }
import ./old_saves { save_from_before_staying_home, save_from_before_the_backup }
import ./play {
  apology, begin_tale, open_save, pull, reload_with, rename, saved_tale, saved_text, teller,
}

with test_tabs

fn reload_cut_short(tab: BrowserTab) {
  saved = saved_text(tab)
  reload_with(tab, saved[..saved.size - 5])
}

// What the form's list starts at.
fn listed_at_home(tab: BrowserTab) -> Text {
  tab.click("New tale")
  chosen = tab.value("Stays at home")
  tab.click("Cancel")
  chosen
}

fn open_with_granny_at_home(is_old_save: Bool) -> BrowserTab {
  if is_old_save {
    open_save(save_from_before_the_backup)
  } else {
    begin_tale(11, :big, at_home: :granny)
  }
}

test "Granny Dot stays at home when the save is damaged, until a tale begins with Nobody" {
  is_old_save = each(false, true)
  tab = open_with_granny_at_home(is_old_save)
  if not is_old_save { pull(tab) }
  if each(true, false) { reload_cut_short(tab) } else { reload_with(tab, "oops") }
  expect tab.is_visible(apology) and tab.texts(css(".gauge")) == ["Strength 4 of 18"]
  expect tab.count(css("[data-who=granny]")) == 0 and listed_at_home(tab) == "granny"
  pull(tab)
  expect teller(tab).ends_with("The noise brought out Cousin Fig, the donkey and the goose.")

  tab.click("New tale")
  tab.type("Stays at home", "Nobody")
  tab.click("Begin")
  tab.click("Begin anyway")
  reload_cut_short(tab)
  expect tab.texts(css(".gauge")) == ["Strength 4 of 21"]
  pull(tab)
  expect teller(tab).ends_with("The noise brought out Cousin Fig, the donkey and Granny Dot.")
}

test "a save that's missing gives way to an ordinary tale without Granny Dot, and no message" {
  tab = begin_tale(11, :big, needs_everyone: true, at_home: :granny)
  rename(tab, "Mama", "Ada")
  pull(tab)
  reload_with(tab, none)
  expect not tab.is_visible(apology)
    and tab.texts(css(".gauge, .hugs-left")) == ["Strength 4 of 18"]
  expect tab.texts(css(".verses b")) == ["Pip", "Mama"]
}

fn expect_at_home(tab: BrowserTab, absent: Helper) {
  expect tab.count(css("[data-who={absent.name}]")) == 0 and listed_at_home(tab) == absent.name
}

test "whoever is at home stays there through a lost or damaged save, a change of names and another" {
  set_time_limit(2m)
  absent = each(Who.all.filter_map(who => Helper.of(who)))
  tab = begin_tale(11, :big, needs_everyone: true, at_home: absent)
  for (damaged, child) in [(none, "Ada"), (some(""), "Bo"), (some("null"), "Cy")] {
    reload_with(tab, damaged)
    expect_at_home(tab, absent)
    rename(tab, "Papa", child)
    expect saved_tale(tab).family == leaving_at_home(make_family(529, :enormous), absent)
  }
}

// Much of this leaves a save that can still be read.
test "whoever is at home stays there, whichever field of the save is lost, misspelled or changed" {
  set_time_limit(3m)
  tab = open_with_granny_at_home(each(false, true))
  saved = saved_text(tab)
  pieces = saved.split(',').list()
  for at, piece in pieces {
    // The lists of offers, demands and bargains are long, and all alike.
    if ["who", "favor", "condition"].any(key => piece.contains(key)) { continue }
    brackets = piece[piece.find('}') else piece.size..]
    (before, after) = (pieces[..at].join(","), pieces[at + 1..].map(it => ",{it}").join(""))
    for damaged in Set.of([
      before + brackets + after,
      saved.replace(piece, piece.replace(`":`, `x":`)),
      saved.replace(piece, piece.replace(`"granny"`, "null")),
      saved.replace(piece, piece.replace(`"granny"`, `"cat"`)),
    ]) {
      reload_with(tab, damaged)
      expect_at_home(tab, :granny)
    }
  }
}

test "a tab that missed a newer tale doesn't bring its own tale back over a damaged save" {
  stale = open_tab("/")
  if each(true, false) { pull(stale) }
  elsewhere = open_tab("/", browser: "other")
  elsewhere.click("New tale")
  elsewhere.type("Stays at home", "Granny Dot")
  elsewhere.click("Begin")
  is_heard = each(true, false)
  for key in elsewhere.stored_keys(:local) {
    text = if key == "turnip" { "oops" } else { elsewhere.stored(:local, key) }
    stale.store(:local, key, text, is_heard: is_heard)
  }

  if each(true, false) { pull(stale) } else { rename(stale, "Papa", "Ada") }
  expect_at_home(stale, :granny)
  stale.reload()
  expect_at_home(stale, :granny)
}

test "a backup that can't be read is put right by the tale, and nobody is at home if neither can" {
  tab = open_with_granny_at_home(false)
  tab.store(:local, "turnip-at-home", each(none, some("oops"), some(`{"at_home":"child"}`)))
  is_reopened = each(true, false)
  if is_reopened { tab.reload() }
  reload_cut_short(tab)
  expect tab.is_visible(apology) and listed_at_home(tab) == if is_reopened { "granny" } else { "" }
}

test "a backup that couldn't be saved at first is saved with the next move" {
  tab = open_tab("/")
  tab.set_storage_full(true)
  tab.click("New tale")
  tab.type("Stays at home", "Granny Dot")
  tab.click("Begin")
  tab.set_storage_full(false)
  pull(tab)
  reload_cut_short(tab)
  expect_at_home(tab, :granny)
}

test "the backup follows the latest tale, whichever tab or older page began it" {
  tabs = [begin_tale(529, :enormous, at_home: :pig), begin_tale(529, :enormous, at_home: :cat)]
  (saved, chosen) = each(
    (saved_text(tabs[1]), "cat"),
    (save_from_before_the_backup, "granny"),
    (save_from_before_staying_home, ""),
  )
  reload_with(tabs[0], saved)
  expect not tabs[0].is_visible(apology)
  reload_cut_short(tabs[0])
  expect tabs[0].is_visible(apology) and tabs.all(tab => listed_at_home(tab) == chosen)
}
