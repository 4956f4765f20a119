// Starting over, and walking another morning, which both erase the casebook.
import test_tabs { css }
import ./helpers/pages { begin_morning_one, open_round }
import ./helpers/rounds { finished_round }

with test_tabs

test "starting over asks first" {
  tab = begin_morning_one()
  tab.click("Start over")
  tab.click("Stay")
  expect tab.is_visible("Yusuf")
  tab.click("Start over")
  tab.click("Leave it")
  expect tab.is_visible("Begin the round")
}

const warning = "This morning’s casebook will be erased"

test "both ways to leave a round say that its casebook will be erased, and can be declined" {
  set_time_limit(120s)
  (is_over, button) =
    each((false, "Start over"), (true, "Start over"), (true, "Walk another morning"))
  tab = if is_over { open_round(finished_round()) } else { begin_morning_one() }
  (saved, shown) = (tab.stored(:local, "bakers-words"), tab.screen())
  tab.click(button)
  expect tab.count(css("dialog"), showing: warning) == 1
  if each(true, false) { tab.click("Stay") } else { tab.press("escape") }
  expect tab.stored(:local, "bakers-words") == saved and tab.screen() == shown
  tab.click(button)
  tab.click("Leave it")
  expect tab.is_visible("Begin the round")
}

test "the last screen's casebook is all there after a change of mind and a reload" {
  set_time_limit(120s)
  tab = open_round(finished_round())
  tab.click("Walk another morning")
  expect tab.count(css("dialog"), showing: warning) == 1
  tab.click("Stay")
  tab.reload()
  expect tab.is_visible("The city is awake.")
  tab.click("Casebook")
  expect tab.count(css(".casebook [role=tab]")) == 7
}
