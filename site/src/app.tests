import json
import test_tabs { BrowserTab, css, open_tab, wait }
import ./bakers { Baker }
import ./helpers/pages { begin_morning_one, leave_round, load_pans, name, open_round, save, spelled, weigh }
import ./helpers/rounds { arriving_at, finished_round }
import ./round { Round, Visit }

with test_tabs

test "the window starts with seven dark panes" {
  tab = open_tab("/")
  expect tab.count(css(".pane")) == 7 and tab.count(css(".pane.lit")) == 0
}

test "the first baker's words become glass, and are still there after a reload" {
  tab = begin_morning_one()
  tab.reload()
  expect tab.is_visible("Morning no. 1") and tab.is_visible("Stall 1 of 7")
  expect spelled(tab, ".bench .glass").join(" ")
    == "MY FATHER LEFT ME THESE WEIGHTS AND I HAVE NEVER HAD A COMPLAINT "
      + "I POLISH THEM EVERY NIGHT COME SEE HOW THEY SHINE"
}

// So a test that opens one of these rounds begins just where a player would have got to.
test "walking through the market saves the rounds that other tests begin from" {
  tab = begin_morning_one()
  for at, round in Baker.all.map(baker => arriving_at(baker)) + [finished_round()] {
    expect tab.stored(:local, "bakers-words") is some(text) and text.contains(json.encode(round))
    expect open_round(round, browser: "other {at}").screen() == tab.screen()
    if at == Baker.all.size { break }
    name(tab, "CEEHRIN"[at..at + 1])
    tab.click(css(".tale .primary"))
  }
}

test "the morning may be left blank, but can't be nonsense" {
  tab = open_tab("/")
  tab.type("Morning no.", each("0", "100000", "bread"))
  tab.click("Begin the round")
  expect not tab.is_visible("Yusuf")
  tab.type("Morning no.", "")
  tab.click("Begin the round")
  expect tab.is_visible("Yusuf")
}

fn morning_shown(tab: BrowserTab) -> Text {
  tab.texts(css(".top-bar .muted")).join("").replace("Morning no. ", "")
}

test "each blank morning is a new one" {
  tab = begin_morning_one()
  var mornings = Set.of([morning_shown(tab)])
  for _ in 0..3 {
    leave_round(tab)
    tab.click("Begin the round")
    mornings.add(morning_shown(tab))
  }

  expect mornings.size == 4
}

test "a friend who types a blank morning's number hunts the same letters" {
  (mine, friends) = (open_tab("/"), open_tab("/", browser: "friend"))
  mine.click("Begin the round")
  friends.type("Morning no.", morning_shown(mine))
  friends.click("Begin the round")
  for tab in [mine, friends] { tab.click("Mute") }

  // Right or wrong, naming a letter shows the false one.
  for _ in 0..3 {
    for tab in [mine, friends] { name(tab, "E") }
    expect mine.screen() == friends.screen()
    for tab in [mine, friends] { tab.click(css(".tale .primary")) }
  }
}

test "starting over asks first" {
  tab = begin_morning_one()
  tab.click("Start over")
  tab.click("Stay")
  expect tab.is_visible("Yusuf")
  tab.click("Start over")
  tab.click("Leave it")
  expect tab.is_visible("Begin the round")
}

const warning = "This morning’s casebook will be erased"

test "both ways to leave a round say that its casebook will be erased, and can be declined" {
  set_time_limit(120s)
  (is_over, button) =
    each((false, "Start over"), (true, "Start over"), (true, "Walk another morning"))
  tab = if is_over { open_round(finished_round()) } else { begin_morning_one() }
  (saved, shown) = (tab.stored(:local, "bakers-words"), tab.screen())
  tab.click(button)
  expect tab.count(css("dialog"), showing: warning) == 1
  if each(true, false) { tab.click("Stay") } else { tab.press("escape") }
  expect tab.stored(:local, "bakers-words") == saved and tab.screen() == shown
  tab.click(button)
  tab.click("Leave it")
  expect tab.is_visible("Begin the round")
}

test "the last screen's casebook is all there after a change of mind and a reload" {
  set_time_limit(120s)
  tab = open_round(finished_round())
  tab.click("Walk another morning")
  expect tab.count(css("dialog"), showing: warning) == 1
  tab.click("Stay")
  tab.reload()
  expect tab.is_visible("The city is awake.")
  tab.click("Casebook")
  expect tab.count(css(".casebook [role=tab]")) == 7
}

test "reading the rules leaves the pans as they were" {
  tab = begin_morning_one()
  load_pans(tab, "father", "never")
  tab.click("Rules")
  expect tab.has_text(css("dialog"), "it must be F, A, T or H.")
  tab.click("Back to the market")
  expect spelled(tab, ".pan .glass") == ["FATHER", "NEVER"]
  expect spelled(tab, ".forecast dd")[1] == "AFHT"
}

test "whichever button the keyboard presses, something has the focus afterward" {
  set_time_limit(300s)
  tab = open_round(arriving_at(:umm_khalil))

  // This moves the test to Chromium, where a button that's disabled loses the focus.
  tab.set_reduced_motion(true)
  load_pans(tab, "no", "one")
  for button in [
    "Take off one",
    "Let Salim load the pans",
    "Weigh",
    "Clear the pans",
    "Unmute",
    "Mute",
    "Rules",
    "Back to the market",
    "Start over",
    "Stay",
    "Name the false letter",
    "Not yet",
    "Name the false letter",
    "N",
    "Name N",
    "Close the ledger",
    "Walk another morning",
    "Stay",
    "Walk another morning",
    "Leave it",
    "Begin the round",
    "Start over",
    "Leave it",
  ] {
    tab.press_in(button, "enter")
    wait(1s)
    expect (button, tab.count(css(".market :focus"))) == (button, 1)
  }
}

test "the page remembers whether it's muted" {
  tab = begin_morning_one()
  tab.reload()
  tab.click("Unmute")
  tab.reload()
  expect tab.is_visible("Mute")
}

test "on a phone, nothing overflows, and what has just changed is in view" {
  set_time_limit(120s)
  tab = begin_morning_one()
  tab.resize(360, 640)
  tab.click("Let Salim load the pans")
  expect tab.bounding_box(css(".scales")).y > -1.0
  expect not tab.overflows_horizontally(css(".stall"))
  name(tab, "C")
  wait(1s)
  expect tab.bounding_box(css(".window")).y >= 0.0
  expect not tab.overflows_horizontally(css(".spread"))
}

test "two tabs share one round, and one allowance of weighings" {
  first = begin_morning_one()
  second = open_tab("/")
  load_pans(second, "shine", "night")
  weigh(first, "father", "never")
  second.click("Weigh")
  expect first.is_visible("3 weighings left") and second.is_visible("3 weighings left")
  second.click("Name the false letter")
  name(first, "C")
  first.click("Walk on")
  expect second.is_visible("Maryam") and second.count(css("dialog, .pan .glass")) == 0
}

test "a tab that slept through a mistake spends nothing of the next try" {
  tab = begin_morning_one()
  save(tab, Round { seed: 1, visit: Visit { apologies: 1 } }, is_heard: false)
  if each(true, false) { name(tab, "C") } else { weigh(tab, "father", "never") }
  expect tab.is_visible("5 weighings left") and tab.count(css("dialog, .pan .glass")) == 0
  weigh(tab, "father", "never")
  expect tab.is_visible("4 weighings left")
}

test "a tab that slept on the first or last screen doesn't erase a newer round" {
  is_over = each(false, true)
  tab = if is_over { open_round(finished_round()) } else { open_tab("/") }
  save(tab, Round { seed: 2 }, is_heard: false)
  tab.click(css(".tale .primary"))
  if is_over { tab.click("Leave it") }
  expect tab.is_visible("Morning no. 2")
}

test "a question that was left open doesn't erase the round that another tab has begun since" {
  first = begin_morning_one()
  second = open_tab("/")
  first.click("Start over")
  leave_round(second)
  second.type("Morning no.", "2")
  second.click("Begin the round")
  weigh(second, "father", "never")
  first.click("Leave it")
  expect second.is_visible("Morning no. 2") and second.is_visible("4 weighings left")
}

test "nor does the last screen's question erase the round that another tab has begun since" {
  first = open_round(finished_round())
  second = open_tab("/")
  first.click("Walk another morning")
  leave_round(second)
  second.type("Morning no.", "2")
  second.click("Begin the round")
  first.click("Leave it")
  expect first.is_visible("Morning no. 2") and second.is_visible("Morning no. 2")
}

test "a question doesn't erase another tab's casebook, even if its screen is the same" {
  first = begin_morning_one()
  second = open_tab("/")
  name(first, "A")
  first.click("Hear the plea again")
  first.click("Start over")
  leave_round(second)
  second.type("Morning no.", "1")
  second.click("Begin the round")
  name(second, "F")
  second.click("Hear the plea again")
  saved = second.stored(:local, "bakers-words")
  first.click("Leave it")
  expect second.stored(:local, "bakers-words") == saved
}

test "Mute in a tab that slept through another's Mute leaves the sound off" {
  tab = begin_morning_one()
  tab.click("Unmute")
  save(tab, Round { seed: 1 }, is_heard: false)
  tab.click("Mute")
  expect tab.is_visible("Unmute")
}

// All but the last press are made before the other tab's move, and the last one after it.
test "no press that was meant for an older round undoes another tab's move" {
  set_time_limit(120s)
  tab = begin_morning_one()
  load_pans(tab, "father", "never")
  (steps, is_heard) = each(
    ("Weigh", false),
    ("Unmute; Mute", false),
    ("Salim, your apprentice, helps; Cross out C", false),
    ("Name the false letter; C; Name C", false),
    ("Name the false letter; C; Name C; Walk on", false),
    ("Start over; Leave it", false),
    ("Start over; Leave it", true),
  )
  presses = steps.split_text("; ").list()
  for press in presses[..presses.size - 1] { tab.click(press) }
  newer = each(Round { seed: 2 }, Round { seed: 1, visit: Visit { apologies: 1 } })
  save(tab, newer, is_heard: is_heard)
  tab.click(presses[presses.size - 1])
  expect tab.stored(:local, "bakers-words") is some(text) and text.contains(json.encode(newer))
  expect tab.is_visible("Unmute")
}

test "a damaged save leads to the first screen" {
  tab = begin_morning_one()
  tab.store(:local, "bakers-words", each("crumbs", `{"round":{"seed":1,"visit":{"named":7}}}`))
  tab.reload()
  expect tab.is_visible("Begin the round")
  tab.click("Begin the round")
  expect tab.is_visible("Yusuf")
}

test "a round goes on when it can't be saved, and is all saved once it can be" {
  tab = begin_morning_one()
  tab.set_storage_full(true)
  weigh(tab, "father", "never")
  weigh(tab, "they", "come")
  expect tab.is_visible("3 weighings left")
  tab.set_storage_full(false)
  weigh(tab, "my", "me")
  tab.reload()
  expect tab.is_visible("2 weighings left")
}

test "a saved load of words that weren't said is never weighed" {
  tab = begin_morning_one()
  tab.store(:local, "bakers-words", `{"round":{"seed":2,"visit":{"loads":[["left","right"]]}}}`)
  tab.reload()
  expect tab.is_visible("Morning no. 2") and tab.is_visible("Nothing weighed yet.")
}

test "pressing things at random breaks nothing" {
  set_time_limit(300s)
  begin_morning_one().run_random_steps(80)
}
