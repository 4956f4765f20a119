import test_tabs { BoundingBox, css, wait }
import ./helpers/pages { begin_morning_one, drawn_tilt, name, open_round, read, weigh }
import ./helpers/rounds { arriving_at, finished_round, morning_hiding }
import ./round { Catch, Round, answer_at }

with test_tabs

test "the right letter lights the baker's pane, and the next stall starts afresh" {
  tab = begin_morning_one()
  weigh(tab, "father", "never")
  name(tab, "C")
  expect tab.is_visible("The C is hollow.") and tab.is_visible("A lucky guess")
  expect tab.attribute(css(".pane.lit"), "data-baker") == "yusuf"
  tab.click("Walk on")
  expect tab.is_visible("Maryam") and tab.is_visible("Stall 2 of 7")
  expect tab.is_visible("4 weighings left") and tab.count(css(".pan .glass")) == 0
  expect tab.texts(css(".seal")) == ["C"]
}

test "a wrong letter lights nothing, survives a reload, and changes the answer" {
  tab = begin_morning_one()
  weigh(tab, "father", "never")
  name(tab, "F")
  tab.reload()
  expect tab.is_visible("The F is true.") and tab.has_text(css(".tale"), "The false letter was C.")
  expect tab.count(css(".pane.lit")) == 0
  tab.click("Hear the plea again")
  expect tab.is_visible("Yusuf") and tab.is_visible("5 weighings left")
  name(tab, "C")
  expect tab.is_visible("The C is true.")
}

test "the letter that a mistake has shown isn't suspected on the next try" {
  tab = open_round(arriving_at(:dawud, seed: morning_hiding(:dawud, "IS")))
  name(tab, "A")
  expect tab.has_text(css(".tale"), "The false letter was I.")
  expect tab.has_text(css(".tale"), "a different letter will be false")
  tab.click("Hear the plea again")

  // This tilt means I or S, and the page has just said that it won't be I.
  weigh(tab, "sit", "eat")
  expect tab.texts(css(".advice")) == ["“Only S is left. You can name it safely.”"]
  name(tab, "S")
  expect tab.is_visible("Proved by the balance")
}

test "a choice that's abandoned names nothing, and is forgotten" {
  tab = begin_morning_one()
  tab.click("Name the false letter")
  tab.click(css("dialog .letters button", text: "F"))
  expect tab.is_visible("Name F")
  if each(true, false) { tab.click("Not yet") } else { tab.press("escape") }
  tab.click("Name the false letter")
  expect not tab.is_visible("Name F")
}

test "the last baker's letter is heavy, and the last screen adds up the round" {
  tab = open_round(arriving_at(:dawud))
  weigh(tab, "sit", "eat")
  weigh(tab, "here", "rest")
  name(tab, "I")
  expect tab.is_visible("Proved by the balance")
  tab.click("Walk on")
  weigh(tab, "one", "home")
  expect drawn_tilt(tab) == "level"
  name(tab, "N")
  expect tab.is_visible("The N is heavy.")
  tab.click("Close the ledger")
  expect tab.count(css(".pane.lit")) == 7 and tab.texts(css(".seal")).join("") == "CEEHRIN"
  expect tab.texts(css(".bakers li")) == [
    "C Yusuf lucky", "E Maryam lucky", "E Zaynab lucky", "H Ishaq lucky", "R Farrukh lucky",
    "I Dawud", "N Umm Khalil lucky",
  ]
  expect tab.is_visible("1 of 7 proved by the balance, with 3 weighings and 0 apologies.")
  expect tab.texts(css(".bakers b:not(.lucky)")) == ["I"]
  tab.click("Walk another morning")
  tab.click("Leave it")
  expect tab.count(css(".pane.lit")) == 0
}

test "an apology is still counted at the end" {
  tab = open_round(arriving_at(:umm_khalil))
  name(tab, "O")
  tab.click("Hear the plea again")
  name(tab, "{Char(answer_at(1, :umm_khalil, apologies: 1))}")
  tab.click("Close the ledger")
  expect tab.is_visible("0 of 7 proved by the balance, with 0 weighings and 1 apology.")
}

test "the weighings before an apology are still counted at the end" {
  tab = open_round(arriving_at(:umm_khalil))
  weigh(tab, "no", "go")
  weigh(tab, "one", "home")
  name(tab, "O")
  tab.click("Hear the plea again")
  weigh(tab, "no", "go")
  tab.reload()
  name(tab, "{Char(answer_at(1, :umm_khalil, apologies: 1))}")
  tab.click("Close the ledger")
  expect tab.texts(css(".summary"))
    == ["0 of 7 proved by the balance, with 3 weighings and 1 apology."]
}

test "the totals add up every stall's weighings and apologies" {
  catches = [
    (5, true, 2), (0, false, 0), (3, true, 3), (1, false, 0), (4, true, 1), (2, true, 0),
    (3, false, 0),
  ].map(((weighings, is_certain, apologies)) => Catch {
    letter: 'E',
    weighings,
    is_certain,
    apologies,
  })

  tab = open_round(Round { seed: 1, catches })
  expect tab.is_visible("4 of 7 proved by the balance, with 18 weighings and 6 apologies.")
}

test "a double click goes on by one screen" {
  set_time_limit(120s)
  tab = begin_morning_one()
  name(tab, "C")
  tab.double_click("Walk on")
  wait(1s)
  expect tab.is_visible("Stall 2 of 7") and tab.is_visible("4 weighings left")
}

test "a double click that names a letter doesn't skip what follows" {
  set_time_limit(120s)
  tab = begin_morning_one()
  tab.click("Name the false letter")
  tab.click(css("dialog .letters button", text: "F"))
  pressed = tab.bounding_box("Name F")
  tab.point_at("Name F", 15.0, 22.0)
  tab.double_click("Name F")
  wait(1s)
  expect tab.is_visible("The F is true.")

  // This shows nothing unless the second click fell on the button that leads onward.
  pointer = BoundingBox { x: pressed.x + 15.0, y: pressed.y + 22.0, width: 1.0, height: 1.0 }
  expect tab.bounding_box("Hear the plea again").overlaps(pointer)
  if each(true, false) {
    tab.click("Hear the plea again")
  } else {
    tab.press_in("Hear the plea again", "enter")
  }

  expect tab.is_visible("5 weighings left")
}

test "the second half of a slow double click doesn't skip a story" {
  tab = begin_morning_one()
  name(tab, "C")

  // By now only the button's own guard stands in the way. A click's detail is its count.
  wait(1s)
  tab.fire_event(each("Walk on", "Look back"), "click", detail: each("2", "3"))
  expect tab.is_visible("The C is hollow.") and tab.count(css("dialog")) == 0
  tab.fire_event("Walk on", "click", detail: "1")
  expect tab.is_visible("Maryam")
}

test "on the last screen, the second half of a slow double click does nothing" {
  set_time_limit(120s)
  tab = open_round(finished_round())
  dawud = css(".bakers li:nth-child(6) button")
  wait(1s)
  tab.fire_event(
    if each(true, false) { "Walk another morning" } else { dawud },
    "click",
    detail: "2",
  )
  expect tab.is_visible("The city is awake.") and tab.count(css("dialog")) == 0
  tab.fire_event(dawud, "click", detail: "1")
  expect read(tab, "h3") == ["Dawud"]
}
