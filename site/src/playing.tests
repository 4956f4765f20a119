// Steps that the page tests share.
import test_tabs { BrowserTab, css, open_tab }

// On morning no. 1, the false letters are C, E, E, H, R, I and N.
pub fn begin_morning_one() -> BrowserTab {
  tab = open_tab("/")
  tab.type("Morning no.", "1")
  tab.click("Begin the round")
  tab
}

// Each letter has a box of its own, which a tab reads with spaces between.
pub fn spelled(tab: BrowserTab, selector: Str) -> List<Text> {
  tab.texts(css(selector)).map(text => text.replace(" ", ""))
}
