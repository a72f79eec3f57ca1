import test_tabs { BrowserTab, css }
import ./play { open_small_tale }

with test_tabs

fn reload_edited(tab: BrowserTab, from: Str, to: Str) {
  saved = tab.stored(:local, "turnip") else panic("nothing was saved")
  expect saved.contains(from)
  tab.store(:local, "turnip", saved.replace(from, to))
  tab.reload()
}

test "a saved family with a repeat or a stranger is set aside for a fresh one" {
  (list, extra) = each(
    (`"helpers":[`, `"granny",`),
    (`"helpers":[`, `"child",`),
    (`"offers":[`, `{"who":"cow","favor":{"treat":"kite"}},`),
    (`"offers":[`, `{"who":"pig","favor":{"treat":"kite"}},`),
    (`"demands":[`, `{"who":"mouse","condition":"last"},`),
    (`"demands":[`, `{"who":"child","condition":"last"},`),
  )
  tab = open_small_tale()
  reload_edited(tab, list, list + extra)
  expect tab.texts(css(".gauge")) == ["Strength 4 of 21"]
}

test "a saved family with one more helper, offer or demand still loads" {
  (list, extra) = each(
    (`"helpers":[`, `"pig",`),
    (`"offers":[`, `{"who":"goat","favor":{"treat":"kite"}},`),
    (`"demands":[`, `{"who":"cow","condition":"last"},`),
  )
  tab = open_small_tale()
  reload_edited(tab, list, list + extra)
  expect tab.texts(css(".gauge")) == ["Strength 4 of 13"]
}
