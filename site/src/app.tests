import test_tabs { css, wait }
import ./helpers/pages { begin_morning_one, load_pans, name, open_round, spelled, weigh }
import ./helpers/rounds { arriving_at }

with test_tabs

test "the first baker's words become glass, and are still there after a reload" {
  tab = begin_morning_one()
  tab.reload()
  expect tab.is_visible("Morning no. 1") and tab.is_visible("Stall 1 of 7")
  expect spelled(tab, ".bench .glass").join(" ")
    == "MY FATHER LEFT ME THESE WEIGHTS AND I HAVE NEVER HAD A COMPLAINT "
      + "I POLISH THEM EVERY NIGHT COME SEE HOW THEY SHINE"
}

test "README.md's example proves Yusuf's letter" {
  tab = begin_morning_one()
  for (left, right, report, standing) in [
    ("father", "never", "The left pan sinks.", "CDEGILMNOPRSVWY"),
    ("they", "come", "The left pan sinks.", "CMO"),
    ("how", "my a", "The beam stays level.", "C"),
  ] {
    weigh(tab, left, right)
    expect tab.is_visible(report)
    expect spelled(tab, ".chalk [aria-pressed=false]").join("") == standing
  }

  name(tab, "C")
  expect tab.is_visible("Proved by the balance") and tab.is_visible("Walk on")
}

test "reading the rules leaves the pans as they were" {
  tab = begin_morning_one()
  load_pans(tab, "father", "never")
  tab.click("Rules")
  expect tab.has_text(css("dialog"), "it must be F, A, T or H.")
  tab.click("Back to the market")
  expect spelled(tab, ".pan .glass") == ["FATHER", "NEVER"]
  expect spelled(tab, ".forecast dd")[1] == "AFHT"
}

test "whichever button the keyboard presses, something has the focus afterward" {
  set_time_limit(300s)
  tab = open_round(arriving_at(:umm_khalil))

  // This moves the test to Chromium, where a button that's disabled loses the focus.
  tab.set_reduced_motion(true)
  load_pans(tab, "no", "one")
  for button in [
    "Take off one",
    "Let Salim load the pans",
    "Weigh",
    "Clear the pans",
    "Unmute",
    "Mute",
    "Rules",
    "Back to the market",
    "Start over",
    "Stay",
    "Name the false letter",
    "Not yet",
    "Name the false letter",
    "N",
    "Name N",
    "Close the ledger",
    "Walk another morning",
    "Stay",
    "Walk another morning",
    "Leave it",
    "Begin the round",
    "Start over",
    "Leave it",
  ] {
    tab.press_in(button, "enter")
    wait(1s)
    expect (button, tab.count(css(".market :focus"))) == (button, 1)
  }
}

test "on a phone, nothing overflows, and what has just changed is in view" {
  set_time_limit(120s)
  tab = begin_morning_one()
  tab.resize(360, 640)
  tab.click("Let Salim load the pans")
  expect tab.bounding_box(css(".scales")).y > -1.0
  expect not tab.overflows_horizontally(css(".stall"))
  name(tab, "C")
  wait(1s)
  expect tab.bounding_box(css(".window")).y >= 0.0
  expect not tab.overflows_horizontally(css(".spread"))
}

test "pressing things at random breaks nothing" {
  set_time_limit(300s)
  begin_morning_one().run_random_steps(80)
}
