// What the page tests share: ways to open the page, to play on it, and to read it back.
import json
import test_tabs { BrowserTab, css, open_tab, wait }
import ../round { Round }

// Begins at the first screen, as a player does.
pub fn begin_morning_one() -> BrowserTab {
  tab = open_tab("/")
  tab.type("Morning no.", "1")
  tab.click("Begin the round")

  // Sound would move every test to Chromium. The test of a whole round with Salim leaves it on.
  tab.click("Mute")
  tab
}

// Saves a round as another tab would. A tab that's asleep doesn't hear of it.
pub fn save(tab: BrowserTab, round: Round, is_heard: Bool = true) {
  text = `{"has_sound":false,"round":` + json.encode(round) + "}"
  tab.store(:local, "bakers-words", text, is_heard: is_heard)
}

// A test reaches any later stall by this, as in `open_round(arriving_at(:dawud))`.
pub fn open_round(round: Round, browser: Str = "tab") -> BrowserTab {
  tab = open_tab("/", browser: browser)
  save(tab, round)
  tab
}

// The strip on the counter, for a word that was said once.
pub fn strip(word: Str) -> Text { css(".strip:has([aria-label={word}])") }

// This uses the keys, since a click may begin a drag, which moves a test to the slower Chromium.
pub fn load_pans(tab: BrowserTab, left: Str, right: Str) {
  if not tab.is_disabled("Clear the pans") { tab.click("Clear the pans") }
  for word in left.words() { tab.press_in(strip(word), "left") }
  for word in right.words() { tab.press_in(strip(word), "right") }
}

pub fn weigh(tab: BrowserTab, left: Str, right: Str) {
  load_pans(tab, left, right)
  tab.click("Weigh")
}

pub fn name(tab: BrowserTab, letter: Str) {
  tab.click(css("button", text: "Name the false letter"))
  tab.click(css("dialog .letters button", text: letter))
  tab.click("Name {letter}")
}

pub fn leave_round(tab: BrowserTab) {
  tab.click("Start over")
  tab.click("Leave it")
}

// Each letter has a cell of its own, which a tab reads with spaces between.
pub fn spelled(tab: BrowserTab, selector: Str) -> List<Text> {
  tab.texts(css(selector)).map(text => text.replace(" ", ""))
}

pub fn drawn_tilt(tab: BrowserTab) -> Text? { tab.attribute(css(".scales"), "data-tilt") }

// The text of each match in the open casebook.
pub fn read(tab: BrowserTab, selector: Str) -> List<Text> { tab.texts(css(".casebook {selector}")) }

// Salim's remarks follow a moment after their try.
pub fn remarks(tab: BrowserTab) -> List<Text> {
  wait(1s)
  read(tab, ".remark > p").map(text => text.replace("Salim: “", "").replace("”", ""))
}
