// Plays two mornings side by side, with different false letters, and compares the pages.
import test_tabs { BrowserTab, css, open_tab }
import ./helpers/pages { drawn_tilt, load_pans, open_round }
import ./helpers/rounds { arriving_at, morning_hiding }
import ./round { Round, answer_at }

with test_tabs

// Opens two mornings at one stall, each in a browser of its own. They're given the same earlier
// catches, so that only this stall's false letter differs.
fn side_by_side(baker: Baker, one: Str, other: Str) -> (BrowserTab, BrowserTab) {
  rounds =
    [one, other].map(letter => Round { ..arriving_at(baker), seed: morning_hiding(baker, letter) })
  (open_round(rounds[0]), open_round(rounds[1], browser: "other"))
}

fn shown(tab: BrowserTab) -> Text {
  morning = tab.texts(css(".top-bar .muted")).join("")
  tab.title() + tab.screen().replace(morning, "")
}

// A line for each element at or under `path` that has this attribute, which a screen may not show.
fn values_of(tab: BrowserTab, attribute: Str, path: Str = ".market") -> List<Text> {
  var lines = List<Text>()
  if tab.attribute(css(path), attribute) is some(value) { lines.push("{path}: {value}") }

  // It would take minutes to go through the parts of the pictures.
  for child in 1..=tab.count(css("{path}:not(svg):has([{attribute}]) > *")) {
    lines.append(values_of(tab, attribute, path: "{path} > :nth-child({child})"))
  }

  lines
}

test "two false letters give the same page until a tilt that's paid for tells them apart" {
  set_time_limit(300s)
  (one, other) = side_by_side(:umm_khalil, "M", "T")
  if each(false, true) {
    for tab in [one, other] { tab.click("Salim, your apprentice, helps") }
  }

  expect shown(one) == shown(other)

  for tab in [one, other] { load_pans(tab, "no", "one") }
  for tab in [one, other] { tab.click("Weigh") }
  expect drawn_tilt(one) == "right"
  expect shown(one) == shown(other)

  // This load would tell them apart, but it hasn't been paid for.
  for tab in [one, other] { load_pans(tab, "home", "here") }
  for tab in [one, other] { tab.click("Name the false letter") }
  expect shown(one) == shown(other)
  expect values_of(one, "aria-label") == values_of(other, "aria-label")
  for tab in [one, other] { tab.click("Not yet") }
  expect shown(one) == shown(other)
  for attribute in ["title", "aria-description", "class", "style", "data-tilt"] {
    expect values_of(one, attribute) == values_of(other, attribute)
  }

  for tab in [one, other] { tab.click("Weigh") }
  expect drawn_tilt(one) == "left" and drawn_tilt(other) == "level"
  expect shown(one) != shown(other) and values_of(one, "data-tilt") != values_of(other, "data-tilt")
}

test "Salim's hint is the same whichever letter is false" {
  (one, other) = side_by_side(:dawud, "A", "S")
  for tab in [one, other] { tab.click("Let Salim load the pans") }
  expect one.is_enabled("Weigh")
  expect shown(one) == shown(other)
}
