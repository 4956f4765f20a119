import test_tabs { BrowserTab, css, open_tab }
import ./playing { load_pans, spelled, walk_past, weigh }

with test_tabs

fn standing(tab: BrowserTab) -> Text { spelled(tab, ".chalk [aria-pressed=false]").join("") }

test "Salim foretells each tilt, and then crosses out what the beam has cleared" {
  tab = walk_past(5)
  load_pans(tab, "sit", "eat")
  expect spelled(tab, ".forecast dd") == ["AE", "HRT", "IS"]
  expect tab.texts(css(".forecast dt"))
    == ["If the left sinks, suspect", "If it stays level, suspect", "If the right sinks, suspect"]
  tab.click("Weigh")
  expect standing(tab) == "IS" and spelled(tab, ".came-true dd") == ["IS"]
  expect tab.is_visible(
    "“2 letters could still be false. The last weighing must send each a different way.”"
  )
  load_pans(tab, "here", "rest")
  expect spelled(tab, ".forecast dd") == ["S", "I", "none"]
  tab.click("Weigh")
  expect tab.is_visible("“Only I is left. You can name it safely.”")
}

test "where a letter may be heavy, Salim marks which way each could be false" {
  tab = walk_past(6)
  load_pans(tab, "no", "go")
  expect spelled(tab, ".forecast dd") == ["G○N●", "E○●H○●M○●O○●R○●S○●T○●", "G●N○"]
  tab.click("Weigh")
  expect standing(tab) == "G○N●"
}

test "after a wasted weighing, Salim admits that he has no sure way" {
  tab = walk_past(5)
  weigh(tab, "here rest", "eat")
  tab.click("Let Salim load the pans")
  expect tab.is_visible("“I can’t see a sure way from here. We may need luck.”")
  weigh(tab, "sit", "eat")
  expect tab.has_text(css(".advice"), "you will have to guess")
  expect not tab.is_visible("Let Salim load the pans")
}

test "Salim doesn't ask one weighing to tell seven letters apart" {
  tab = walk_past(5)
  weigh(tab, "here rest", "eat")
  expect tab.texts(css(".advice")) == [
    "“7 letters could still be false. That is too many for the weighings left, so we may need luck.”",
  ]
}

test "an inspector who walks alone gets no help, until he calls Salim" {
  tab = open_tab("/")
  tab.click("Bring Salim, your apprentice, to keep track of the letters")
  tab.type("Morning no.", "1")
  tab.click("Begin the round")
  tab.click("Mute")
  weigh(tab, "they", "come")
  expect standing(tab).size == 19 and tab.count(css(".forecast, .advice, .cleared")) == 0
  tab.click("Salim, your apprentice, helps")
  expect standing(tab) == "CMO"
}

test "following Salim proves all seven letters" {
  set_time_limit(300s)
  tab = open_tab("/")
  tab.click("Begin the round")
  for _ in 0..7 {
    while tab.is_visible("Let Salim load the pans") {
      tab.click("Let Salim load the pans")
      tab.click("Weigh")
    }

    tab.click("Name the false letter")
    tab.click(css("dialog .primary"))
    expect tab.is_visible("Proved by the balance")
    tab.click(css(".tale .primary"))
  }

  expect tab.has_text(css(".summary"), "7 of 7 proved")
}

test "Salim answers in his hardest spot, which is after a wasted weighing at Farrukh's" {
  tab = walk_past(4)
  weigh(tab, "stranger", "a")
  tab.click("Let Salim load the pans")
  expect not tab.is_disabled("Weigh")
}
