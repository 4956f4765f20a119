import test_tabs { BrowserTab, css }
import ./playing { begin_morning_one, name, weigh }

with test_tabs

// What a screen reader calls each letter of the open dialog.
fn heard(tab: BrowserTab) -> List<Text> {
  List.filled_by(tab.count(css(".letters button")), at => {
    tab.name_of(css(".letters button:nth-child({at + 1})"))
  })
}

fn heard_as_crossed_out(tab: BrowserTab) -> List<Text> {
  heard(tab).filter(text => text.contains("crossed out"))
}

test "a screen reader hears Salim's cross-outs, or with him off just the player's own" {
  tab = begin_morning_one()
  weigh(tab, "father", "never")
  tab.click("Name the false letter")
  expect heard_as_crossed_out(tab)
    == ["A, crossed out", "F, crossed out", "H, crossed out", "T, crossed out"]
  tab.click("Not yet")
  tab.click("Salim, your apprentice, helps")
  tab.click("Cross out C")
  tab.click("Name the false letter")
  expect heard_as_crossed_out(tab) == ["C, crossed out"]
  tab.click("C, crossed out")
  tab.click("Name C")
  expect tab.is_visible("A lucky guess")
}
