import json
import test_tabs { BrowserTab, css, open_tab }
import ./line { Line }
import ./old_saves { save_from_before_shares, save_from_before_staying_home }
import ./play {
  apology, begin_tale, open_all_ready_to_win, open_save, open_small_tale, pull, recruit,
  reload_with, rename, saved_tale, saved_text, teller, win,
}
import ./samples { deal, line_of, small_family, sorry }

with test_tabs

fn reload_edited(tab: BrowserTab, from: Str, to: Str) {
  expect saved_text(tab).contains(from)
  reload_with(tab, saved_text(tab).replace(from, to))
}

test "a saved tale that can't be won is set aside for a fresh one" {
  tab = open_small_tale()
  reload_edited(tab, `"weight":13`, `"weight":99`)
  expect tab.texts(css(".gauge")) == ["Strength 4 of 21"]
}

test "a saved family with a repeat or a stranger is set aside for a fresh one" {
  (list, extra) = each(
    (`"helpers":[`, `"granny",`),
    (`"helpers":[`, `"child",`),
    (`"offers":[`, `{"who":"cow","favor":{"treat":"kite"}},`),
    (`"offers":[`, `{"who":"pig","favor":{"treat":"kite"}},`),
    (`"demands":[`, `{"who":"mouse","condition":"last"},`),
    (`"demands":[`, `{"who":"child","condition":"last"},`),
  )
  tab = open_small_tale()
  reload_edited(tab, list, list + extra)
  expect tab.texts(css(".gauge")) == ["Strength 4 of 21"]
}

test "a saved family with one more helper, offer or demand still loads" {
  (list, extra) = each(
    (`"helpers":[`, `"pig",`),
    (`"offers":[`, `{"who":"goat","favor":{"treat":"kite"}},`),
    (`"demands":[`, `{"who":"cow","condition":"last"},`),
  )
  tab = open_small_tale()
  reload_edited(tab, list, list + extra)
  expect tab.texts(css(".gauge")) == ["Strength 4 of 13"]
}

test "a saved book is set aside just when it has a pull that couldn't have happened" {
  set_time_limit(2m)
  tumble = line_of([deal(:granny, :bun), sorry(:goat, :fig)])
  (real, forged, gauge) = each(
    (tumble, line_of([deal(:granny, :crown)]), "Strength 13 of 13"),
    (tumble, line_of([deal(:granny, :honey)]), "Strength 4 of 21"),  // She never wanted that.
    (tumble, line_of([deal(:cow, :kite)]), "Strength 4 of 21"),      // She was never asked.
    (Line(), line_of([deal(:granny, :bun)]), "Strength 4 of 21"),    // She hadn't come out yet.
    (tumble, small_family().winning_line, "Strength 4 of 21"),       // The turnip came up twice.
  )
  tab = open_small_tale()
  win(tab)
  reload_edited(tab, json.encode(real), json.encode(forged))
  expect tab.texts(css(".gauge")) == [gauge]
}

test "a saved tale is set aside just when someone was asked before they came out" {
  (who, gauge) = each((`"fig"`, "Strength 4 of 13"), (`"cow"`, "Strength 4 of 21"))
  tab = open_small_tale()
  pull(tab)
  reload_edited(tab, `"asked":[`, `"asked":[` + who)
  expect tab.texts(css(".gauge")) == [gauge]
}

test "saved names that clash give way to the usual ones, and the tale is kept" {
  (saved, child, parent) = each(
    (`"parent":"Papa","child":"Ada"`, "Ada", "Papa"),
    (`"parent":"Great-Grandma Harriet","child":"Ada"`, "Ada", "Great-Grandma Harriet"),
    (`"parent":"Mama","child":"Mama"`, "Pip", "Mama"),
    (`"child":"Mama"`, "Pip", "Mama"),
    (`"parent":"Granny  Dot","child":"Ada"`, "Pip", "Mama"),
    (`"parent":"Papa","child":"\u200b"`, "Pip", "Mama"),
  )
  tab = open_small_tale()
  pull(tab)
  recruit(tab, "Granny Dot", "the sticky bun")
  reload_edited(tab, `"parent":"Mama","child":"Pip"`, saved)
  expect tab.texts(css(".verses b")) == ["Granny Dot", child, parent]
  expect not tab.is_visible(apology)
}

test "a damaged save is owned up to until the next pull, and a first visit has no such message" {
  tab = open_tab("/")
  expect not tab.is_visible(apology)
  pull(tab)
  if each(true, false) {
    reload_edited(tab, `"weight":21`, `"weight":99`)
  } else {
    reload_with(tab, `{`)
  }

  expect tab.is_visible(apology) and teller(tab).ends_with("Give it a pull!")
  pull(tab)
  expect not tab.is_visible(apology)
  tab.reload()
  expect not tab.is_visible(apology) and tab.is_visible("Hint")
}

test "whichever byte of a save is lost, the tale is either kept or said to be gone" {
  set_time_limit(2m)
  tab = open_small_tale()
  pull(tab)
  saved = saved_text(tab)
  is_cut_off = each(true, false)
  for at in 0..saved.size by 61 {
    reload_with(tab, if is_cut_off { saved[..at] } else { saved[..at] + saved[at + 1..] })
    expect tab.is_visible(apology) == (tab.texts(css(".gauge")) == ["Strength 4 of 21"])
  }
}

test "only a pull or a new tale ends the message about a damaged save, in every tab" {
  tab = open_small_tale()
  reload_with(tab, "")
  other = open_tab("/")
  match each("recite", "rename", "abandon the form") {
    "recite" => tab.click("Recite it")
    "rename" => rename(tab, "Papa", "Ada")
    else => {
      tab.click("New tale")
      tab.click("Cancel")
    }
  }

  expect tab.is_visible(apology) and other.is_visible(apology)
  tab.reload()
  expect tab.is_visible(apology)
  if each(true, false) {
    pull(tab)
  } else {
    // This is the very family that stood in for the lost one.
    tab.click("New tale")
    tab.type("Family number", "529")
    tab.click("Begin")
  }

  expect not tab.is_visible(apology) and not other.is_visible(apology)
  tab.reload()
  expect not tab.is_visible(apology)
}

test "the message about a damaged save ends even if nothing more can be saved" {
  tab = open_small_tale()
  reload_with(tab, `{`)
  tab.set_storage_full(true)
  expect tab.is_visible(apology)
  if each(true, false) {
    pull(tab)
  } else {
    tab.click("New tale")
    tab.click("Begin")
  }

  expect not tab.is_visible(apology)
}

test "names that are changed on a first visit don't bring the message about a damaged save" {
  tab = open_tab("/")
  tab.set_storage_full(each(true, false))
  rename(tab, "Papa", "Ada")
  expect not tab.is_visible(apology)
  tab.reload()
  expect not tab.is_visible(apology)
}

test "a tab that's open when the save is damaged keeps its tale, and so has nothing to say" {
  tab = open_small_tale()
  tab.store(:local, "turnip", `{`)
  expect tab.texts(css(".gauge")) == ["Strength 4 of 13"] and not tab.is_visible(apology)
  pull(tab)
  tab.reload()
  expect tab.texts(css(".gauge")) == ["Strength 4 of 13"] and not tab.is_visible(apology)
}

test "a tale that was saved before there were shares opens as it was, and wins" {
  tab = open_save(save_from_before_shares)
  expect saved_tale(tab).family == make_family(529, :enormous)
  expect tab.texts(css(".gauge")) == ["Strength 21 of 21"]
  tab.click("Ask the goose")
  expect tab.count(css(".tile, .hugs-left")) == 0
  pull(tab)
  expect teller(tab) == "All 8 of them pulled together, and up came the turnip!"
}

test "an ordinary tale that's saved with a share is damaged" {
  tab = open_save(save_from_before_shares)
  tilly = `{"who":"tilly","favor":{"apology":"granny"}}]},"attempts"`
  reload_edited(tab, tilly, tilly.replace(`"apology":"granny"`, `"treat":"bun"`))
  expect tab.is_visible(apology)
}

test "a save with a hug too many is owned up to, and gives way to an ordinary tale" {
  tab = open_all_ready_to_win()
  hug = `{"who":"fig","condition":{"next_to":"granny"}}]},"attempts"`
  reload_edited(tab, hug, `{"who":"mouse","condition":{"next_to":"uncle"}},` + hug)
  expect tab.is_visible(apology) and tab.texts(css(".gauge, .hugs-left")) == ["Strength 4 of 21"]
}

test "a tale that was saved before anyone could stay at home opens as it was, with Nobody" {
  (saved, gauge) = each(
    (save_from_before_staying_home, "Strength 19 of 19"),
    (save_from_before_shares, "Strength 21 of 21"),
  )
  tab = open_save(saved)
  expect tab.texts(css(".gauge")) == [gauge] and not tab.is_visible(apology)
  pull(tab)
  expect tab.is_visible("To supper!")
  tab.click("New tale")
  expect tab.value("Stays at home") == ""
}

test "a save that mentions whoever is at home is damaged" {
  (list, extra) = each(
    (`"helpers":[`, `"donkey",`),
    (`"offers":[`, `{"who":"goose","favor":{"apology":"donkey"}},`),
    (`"demands":[`, `{"who":"goose","condition":{"apart_from":"donkey"}},`),
  )
  tab = begin_tale(529, :enormous, at_home: :donkey)
  reload_edited(tab, list, list + extra)
  expect tab.is_visible(apology)
}
