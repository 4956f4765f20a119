// Several tabs that share one round.
import json
import test_tabs { css, open_tab }
import ./helpers/pages { begin_morning_one, leave_round, load_pans, name, open_round, save, weigh }
import ./helpers/rounds { finished_round }
import ./round { Round, Visit }

with test_tabs

test "two tabs share one round, and one allowance of weighings" {
  first = begin_morning_one()
  second = open_tab("/")
  load_pans(second, "shine", "night")
  weigh(first, "father", "never")
  second.click("Weigh")
  expect first.is_visible("3 weighings left") and second.is_visible("3 weighings left")
  second.click("Name the false letter")
  name(first, "C")
  first.click("Walk on")
  expect second.is_visible("Maryam") and second.count(css("dialog, .pan .glass")) == 0
}

test "a tab that slept through a mistake spends nothing of the next try" {
  tab = begin_morning_one()
  save(tab, Round { seed: 1, visit: Visit { apologies: 1 } }, is_heard: false)
  if each(true, false) { name(tab, "C") } else { weigh(tab, "father", "never") }
  expect tab.is_visible("5 weighings left") and tab.count(css("dialog, .pan .glass")) == 0
  weigh(tab, "father", "never")
  expect tab.is_visible("4 weighings left")
}

test "a tab that slept on the first or last screen doesn't erase a newer round" {
  is_over = each(false, true)
  tab = if is_over { open_round(finished_round()) } else { open_tab("/") }
  save(tab, Round { seed: 2 }, is_heard: false)
  tab.click(css(".tale .primary"))
  if is_over { tab.click("Leave it") }
  expect tab.is_visible("Morning no. 2")
}

test "a question that was left open doesn't erase the round that another tab has begun since" {
  first = begin_morning_one()
  second = open_tab("/")
  first.click("Start over")
  leave_round(second)
  second.type("Morning no.", "2")
  second.click("Begin the round")
  weigh(second, "father", "never")
  first.click("Leave it")
  expect second.is_visible("Morning no. 2") and second.is_visible("4 weighings left")
}

test "nor does the last screen's question erase the round that another tab has begun since" {
  first = open_round(finished_round())
  second = open_tab("/")
  first.click("Walk another morning")
  leave_round(second)
  second.type("Morning no.", "2")
  second.click("Begin the round")
  first.click("Leave it")
  expect first.is_visible("Morning no. 2") and second.is_visible("Morning no. 2")
}

test "a question doesn't erase another tab's casebook, even if its screen is the same" {
  first = begin_morning_one()
  second = open_tab("/")
  name(first, "A")
  first.click("Hear the plea again")
  first.click("Start over")
  leave_round(second)
  second.type("Morning no.", "1")
  second.click("Begin the round")
  name(second, "F")
  second.click("Hear the plea again")
  saved = second.stored(:local, "bakers-words")
  first.click("Leave it")
  expect second.stored(:local, "bakers-words") == saved
}

test "Mute in a tab that slept through another's Mute leaves the sound off" {
  tab = begin_morning_one()
  tab.click("Unmute")
  save(tab, Round { seed: 1 }, is_heard: false)
  tab.click("Mute")
  expect tab.is_visible("Unmute")
}

// All but the last press are made before the other tab's move, and the last one after it.
test "no press that was meant for an older round undoes another tab's move" {
  set_time_limit(120s)
  tab = begin_morning_one()
  load_pans(tab, "father", "never")
  (steps, is_heard) = each(
    ("Weigh", false),
    ("Unmute; Mute", false),
    ("Salim, your apprentice, helps; Cross out C", false),
    ("Name the false letter; C; Name C", false),
    ("Name the false letter; C; Name C; Walk on", false),
    ("Start over; Leave it", false),
    ("Start over; Leave it", true),
  )
  presses = steps.split_text("; ").list()
  for press in presses[..presses.size - 1] { tab.click(press) }
  newer = each(Round { seed: 2 }, Round { seed: 1, visit: Visit { apologies: 1 } })
  save(tab, newer, is_heard: is_heard)
  tab.click(presses[presses.size - 1])
  expect tab.stored(:local, "bakers-words") is some(text) and text.contains(json.encode(newer))
  expect tab.is_visible("Unmute")
}
