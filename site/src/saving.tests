// What the page saves, and what it makes of a save that it finds.
import json
import test_tabs { css, open_tab }
import ./bakers { Baker }
import ./helpers/pages { begin_morning_one, name, open_round, read, weigh }
import ./helpers/rounds { arriving_at, finished_round }

with test_tabs

// So a test that opens one of these rounds begins just where a player would have got to.
test "walking through the market saves the rounds that other tests begin from" {
  tab = begin_morning_one()
  for at, round in Baker.all.map(baker => arriving_at(baker)) + [finished_round()] {
    expect tab.stored(:local, "bakers-words") is some(text) and text.contains(json.encode(round))
    expect open_round(round, browser: "other {at}").screen() == tab.screen()
    if at == Baker.all.size { break }
    name(tab, "CEEHRIN"[at..at + 1])
    tab.click(css(".tale .primary"))
  }
}

test "a save has just this form" {
  tab = begin_morning_one()
  weigh(tab, "father", "never")
  name(tab, "F")
  tab.click("Hear the plea again")
  tab.click("Salim, your apprentice, helps")
  tab.click("Cross out E")
  saved = `{"round":{"seed":1,"catches":[],`
    + `"visit":{"apologies":1,"earlier_weighings":1,"loads":[],"crossed_out":[69]},`
    + `"tries":[{"stall":0,"apologies":0,"loads":[".L.......R............."],"named":70}]},`
    + `"has_apprentice":false,"has_sound":false}`
  expect tab.stored(:local, "bakers-words") == saved
  weigh(tab, "my", "me")
  places = `"left","counter","counter","right"` + `,"counter"`.repeat(19)
  expect tab.stored(:local, "bakers-words")
    == saved.replace(`"loads":[]`, `"loads":[[` + places + "]]")
}

test "an older save's note of the tries that weren't kept stays above the next try" {
  set_time_limit(120s)
  note = "Tries 1 to 3 came before the casebook, so their weighings weren’t kept."
  tab = open_tab("/")
  tab.store(
    :local,
    "bakers-words",
    `{"round":{"seed":1,"visit":{"apologies":3}},"has_sound":false}`,
  )
  tab.reload()
  tab.click("Casebook")
  expect read(tab, ":is(.unkept, .entry)") == [note]
  tab.click("Close")
  name(tab, "A")
  tab.click("Look back")
  expect read(tab, ":is(.unkept, .entry header, .named)") == [
    note,
    "Try 4 A mistake",
    "You named A. The false letter was E. A could still have been false.",
  ]
}

test "the page remembers whether it's muted" {
  tab = begin_morning_one()
  tab.reload()
  tab.click("Unmute")
  tab.reload()
  expect tab.is_visible("Mute")
}

test "a damaged save leads to the first screen" {
  tab = begin_morning_one()
  tab.store(:local, "bakers-words", each("crumbs", `{"round":{"seed":1,"visit":{"named":7}}}`))
  tab.reload()
  expect tab.is_visible("Begin the round")
  tab.click("Begin the round")
  expect tab.is_visible("Yusuf")
}

test "a round goes on when it can't be saved, and is all saved once it can be" {
  tab = begin_morning_one()
  tab.set_storage_full(true)
  weigh(tab, "father", "never")
  weigh(tab, "they", "come")
  expect tab.is_visible("3 weighings left")
  tab.set_storage_full(false)
  weigh(tab, "my", "me")
  tab.reload()
  expect tab.is_visible("2 weighings left")
}

test "a saved load of words that weren't said is never weighed" {
  tab = begin_morning_one()
  tab.store(:local, "bakers-words", `{"round":{"seed":2,"visit":{"loads":[["left","right"]]}}}`)
  tab.reload()
  expect tab.is_visible("Morning no. 2") and tab.is_visible("Nothing weighed yet.")
}
