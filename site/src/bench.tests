import test_tabs { BrowserTab, css, wait }
import ./helpers/pages { begin_morning_one, drawn_tilt, load_pans, spelled, strip, weigh }

with test_tabs

test "taps take a word to the left pan, the right pan and back" {
  set_time_limit(120s)
  tab = begin_morning_one()
  for heaps in [["FATHER", ""], ["", "FATHER"], ["", ""]] {
    tab.click(strip("father"))
    expect [spelled(tab, ".pan-left .glass").join(""), spelled(tab, ".pan-right .glass").join("")]
      == heaps
    expect tab.is_disabled("Weigh") and tab.is_visible("Put at least one word on each pan.")
  }
}

test "the arrow keys move a word, and a tap on the pan takes it off" {
  set_time_limit(120s)
  tab = begin_morning_one()
  tab.press_in(strip("father"), "left")
  tab.press_in(strip("my"), "left")
  tab.press_in(strip("never"), "right")
  tab.press_in(strip("a"), "right")
  expect tab.texts(css(".tally")) == ["8 letters", "6 letters"]
  tab.press_in(strip("my"), "down")
  tab.click("Take off never")
  expect tab.texts(css(".tally")) == ["6 letters", "1 letter"]
}

// C is hollow, so "come" weighs three.
test "the heavier pan is drawn lower, and the page says so" {
  set_time_limit(120s)
  tab = begin_morning_one()
  for (word, report, drop) in [
    ("they", "The left pan sinks.", 1),
    ("see", "The beam stays level.", 0),
    ("my", "The right pan sinks.", -1),
  ] {
    weigh(tab, word, "come")
    wait(2s)
    expect tab.is_visible(report)
    gap = tab.bounding_box(css(".pan-left")).y - tab.bounding_box(css(".pan-right")).y
    expect gap.round().to_int_clamped(-1, 1) == drop
  }
}

test "changing the load pins the beam, and a load that's been weighed isn't paid for twice" {
  tab = begin_morning_one()
  weigh(tab, "father", "never")
  expect drawn_tilt(tab) == "left" and tab.is_focused("Clear the pans")
  tab.click(strip("my"))
  expect drawn_tilt(tab) == "pinned" and tab.is_visible("The beam is pinned until you weigh.")
  tab.press_in(strip("my"), "down")
  expect drawn_tilt(tab) == "left" and tab.is_disabled("Weigh")
  expect tab.is_visible("4 weighings left") and tab.count(css(".token.spent")) == 1
}

test "clearing the pans by keyboard leads back to the words" {
  tab = begin_morning_one()
  weigh(tab, "father", "never")
  tab.press_in("Clear the pans", "enter")
  expect tab.is_focused(strip("my"))
}

test "the weighings run out, and a reload doesn't bring them back" {
  tab = begin_morning_one()
  for word in ["my", "me", "and", "had", "see"] { weigh(tab, word, "how") }
  tab.reload()
  load_pans(tab, "father", "never")
  expect tab.is_visible("0 weighings left") and tab.is_disabled("Weigh")
  expect drawn_tilt(tab) == "pinned" and tab.is_visible("No weighings are left. Name the letter.")
}

test "a word can be dragged to a pan, across to the other, and back to the counter" {
  set_time_limit(120s)
  tab = begin_morning_one()
  wait(3s)
  tab.drag(strip("never"), css(".pan-right"))
  wait(1s)
  expect spelled(tab, ".pan-right .glass") == ["NEVER"]
  tab.drag("Take off never", css(".pan-left"))
  wait(1s)
  expect spelled(tab, ".pan-left .glass") == ["NEVER"]
  tab.drag("Take off never", css(".how"))
  expect tab.count(css(".pan .glass, .held")) == 0
}

test "a drag that's called off, or ends where it began, moves nothing" {
  set_time_limit(120s)
  tab = begin_morning_one()
  wait(3s)
  tab.point_at(strip("never"), 10.0, 10.0)
  tab.pointer_down()
  tab.point_at(css(".pan-right"), 100.0, 100.0)
  expect spelled(tab, ".held") == ["NEVER"]
  if each(true, false) { tab.press("escape") } else { tab.point_at(strip("never"), 10.0, 10.0) }
  tab.pointer_up()
  expect tab.count(css(".pan .glass, .held")) == 0
}

test "a drag that's called off over its own strip isn't taken for a tap" {
  set_time_limit(120s)
  tab = begin_morning_one()
  wait(3s)
  tab.point_at(strip("never"), 10.0, 10.0)
  tab.pointer_down()
  tab.point_at(strip("never"), 50.0, 10.0)
  expect spelled(tab, ".held") == ["NEVER"]
  tab.press("escape")
  tab.pointer_up()
  expect tab.count(css(".pan .glass, .held")) == 0
}

test "a finger's two taps reach the right pan" {
  set_time_limit(120s)
  tab = begin_morning_one()
  wait(3s)
  for _ in 0..2 { tab.tap(strip("never")) }
  expect spelled(tab, ".pan-right .glass") == ["NEVER"]
}

// The page is taller than this phone, so the browser would take a moving finger for a scroll.
fn begin_on_phone() -> BrowserTab {
  tab = begin_morning_one()
  tab.resize(390, 800)
  wait(3s)
  tab
}

// A finger lifts a strip by resting on it.
fn lift(tab: BrowserTab, target: Str) {
  tab.finger_down(target, 8.0, 8.0)
  wait(1s)
  expect tab.count(css(".held")) == 1
}

test "two slow taps, which each lift the strip, reach the right pan" {
  set_time_limit(120s)
  tab = begin_on_phone()
  for _ in 0..2 {
    tab.finger_down(strip("never"), 8.0, 8.0)
    wait(400ms)
    expect spelled(tab, ".held") == ["NEVER"]
    tab.finger_up()
    wait(1s)
  }

  expect spelled(tab, ".pan-right .glass") == ["NEVER"]
}

test "a finger drags a word to a pan, across to the other, and back, without scrolling" {
  set_time_limit(120s)
  tab = begin_on_phone()
  top = tab.bounding_box(css(".scales")).y
  for (from, pan) in [(strip("never"), ".pan-right"), (css(".heap button"), ".pan-left")] {
    lift(tab, from)
    tab.finger_move(css(pan), 60.0, 50.0)
    tab.finger_up()
    wait(1s)
    expect spelled(tab, "{pan} .glass") == ["NEVER"] and tab.count(css(".pan .glass, .held")) == 1
  }

  lift(tab, "Take off never")
  tab.finger_move(strip("father"), 8.0, 8.0)
  tab.finger_up()
  expect tab.count(css(".pan .glass, .held")) == 0
  expect tab.bounding_box(css(".scales")).y == top
}

test "a finger's drag that's interrupted moves nothing" {
  set_time_limit(120s)
  tab = begin_on_phone()
  lift(tab, strip("never"))
  tab.finger_move(css(".pan-right"), 60.0, 50.0)
  tab.cancel_touch()
  expect tab.count(css(".pan .glass, .held")) == 0
}

test "a finger that swipes across a strip scrolls the page, and moves nothing" {
  set_time_limit(120s)
  tab = begin_on_phone()
  top = tab.bounding_box(css(".scales")).y
  tab.finger_down(strip("never"), 8.0, 8.0)
  tab.finger_move(strip("never"), 8.0, -150.0)
  tab.finger_up()
  expect tab.count(css(".pan .glass, .held")) == 0
  expect tab.bounding_box(css(".scales")).y < top
}

type Gesture = click | tap | slow_tap | unsteady_tap | drag_called_off | drag_and_return

fn make(tab: BrowserTab, gesture: Gesture, target: Str) {
  match gesture {
    :click => tab.click(target)
    :tap => tab.tap(target)
    :slow_tap | :unsteady_tap => {
      tab.finger_down(target, 8.0, 8.0)
      wait(400ms)
      if gesture == :unsteady_tap { tab.finger_move(target, 14.0, 11.0) }
      tab.finger_up()
    }
    :drag_called_off | :drag_and_return => {
      tab.point_at(target, 8.0, 8.0)
      tab.pointer_down()
      tab.point_at(target, 60.0, 8.0)
      if gesture == :drag_called_off { tab.press("escape") } else { tab.point_at(target, 8.0, 8.0) }
      tab.pointer_up()
    }
  }
}

fn place_of_never(tab: BrowserTab) -> Text {
  tab.texts(css(".strip:has([aria-label=never]) .whereabouts")).first() else "counter"
}

test "wherever a word is, any tap moves it one step, and a drag that goes nowhere leaves it" {
  set_time_limit(300s)
  gesture = Gesture.all[each(0..Gesture.all.size)]
  is_tap = gesture is not :drag_called_off | :drag_and_return
  tab = begin_morning_one()
  wait(3s)
  for (key, target, after_tap) in [
    ("down", strip("never"), "left"),
    ("left", strip("never"), "right"),
    ("right", strip("never"), "counter"),
    ("left", css(".heap button"), "counter"),
  ] {
    tab.press_in(strip("never"), key)
    wait(1s)
    before = place_of_never(tab)
    make(tab, gesture, target)
    expect place_of_never(tab) == if is_tap { after_tap } else { before }
  }
}
