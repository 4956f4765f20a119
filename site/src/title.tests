import test_tabs { BrowserTab, css, open_tab }
import ./helpers/pages { begin_morning_one, leave_round, name }

with test_tabs

test "the window starts with seven dark panes" {
  tab = open_tab("/")
  expect tab.count(css(".pane")) == 7 and tab.count(css(".pane.lit")) == 0
}

test "the morning may be left blank, but can't be nonsense" {
  tab = open_tab("/")
  tab.type("Morning no.", each("0", "100000", "bread"))
  tab.click("Begin the round")
  expect not tab.is_visible("Yusuf")
  tab.type("Morning no.", "")
  tab.click("Begin the round")
  expect tab.is_visible("Yusuf")
}

fn morning_shown(tab: BrowserTab) -> Text {
  tab.texts(css(".top-bar .muted")).join("").replace("Morning no. ", "")
}

test "each blank morning is a new one" {
  tab = begin_morning_one()
  var mornings = Set.of([morning_shown(tab)])
  for _ in 0..3 {
    leave_round(tab)
    tab.click("Begin the round")
    mornings.add(morning_shown(tab))
  }

  expect mornings.size == 4
}

test "a friend who types a blank morning's number hunts the same letters" {
  (mine, friends) = (open_tab("/"), open_tab("/", browser: "friend"))
  mine.click("Begin the round")
  friends.type("Morning no.", morning_shown(mine))
  friends.click("Begin the round")
  for tab in [mine, friends] { tab.click("Mute") }

  // Right or wrong, naming a letter shows the false one.
  for _ in 0..3 {
    for tab in [mine, friends] { name(tab, "E") }
    expect mine.screen() == friends.screen()
    for tab in [mine, friends] { tab.click(css(".tale .primary")) }
  }
}
