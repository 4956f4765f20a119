import test_tabs { BrowserTab, css, open_tab }
import ./bakers { Baker }
import ./helpers/pages {
  begin_morning_one, drawn_tilt, leave_round, load_pans, name, open_round, remarks, spelled, weigh,
}
import ./helpers/rounds { arriving_at }

with test_tabs

fn standing(tab: BrowserTab) -> Text { spelled(tab, ".chalk [aria-pressed=false]").join("") }

test "Salim foretells each tilt, and then crosses out what the beam has cleared" {
  tab = open_round(arriving_at(:dawud))
  load_pans(tab, "sit", "eat")
  expect spelled(tab, ".forecast dd") == ["AE", "HRT", "IS"]
  expect tab.texts(css(".forecast dt"))
    == ["If the left sinks, suspect", "If it stays level, suspect", "If the right sinks, suspect"]
  tab.click("Weigh")
  expect standing(tab) == "IS" and spelled(tab, ".came-true dd") == ["IS"]
  expect tab.is_visible(
    "“2 letters could still be false. The last weighing must send each a different way.”"
  )
  load_pans(tab, "here", "rest")
  expect spelled(tab, ".forecast dd") == ["S", "I", "none"]
  tab.click("Weigh")
  expect tab.is_visible("“Only I is left. You can name it safely.”")
}

test "where a letter may be heavy, Salim marks which way each could be false" {
  tab = open_round(arriving_at(:umm_khalil))
  load_pans(tab, "no", "go")
  expect spelled(tab, ".forecast dd") == ["G○N●", "E○●H○●M○●O○●R○●S○●T○●", "G●N○"]
  tab.click("Weigh")
  expect standing(tab) == "G○N●"
}

test "on arriving at each stall, Salim's button loads these words" {
  set_time_limit(120s)
  (baker, left, right) = each(
    (Baker.yusuf, "COMPLAINT", "MY WEIGHTS"),
    (Baker.maryam, "TOOK DOUBLE", "MILL SPRING"),
    (Baker.zaynab, "MOTHER", "IS MIND"),
    (Baker.ishaq, "ALWAYS", "FORGET"),
    (Baker.farrukh, "I STONES", "AM THESE"),
    (Baker.dawud, "SIT", "EAT"),
    (Baker.umm_khalil, "GOES", "HERE"),
  )

  tab = open_round(arriving_at(baker))
  tab.click("Let Salim load the pans")
  expect spelled(tab, ".pan-left .glass").join(" ") == left
  expect spelled(tab, ".pan-right .glass").join(" ") == right
}

test "Salim gives his opening tip again after a mistake, and only he crosses out what it showed" {
  tip = "“Try ‘father’ against ‘never.’ Six letters should outweigh five, "
    + "unless one of the six is hollow.”"
  tab = begin_morning_one()
  expect tab.texts(css(".advice")) == [tip]
  name(tab, "F")
  tab.click("Hear the plea again")
  expect tab.texts(css(".advice")) == [tip]
  expect spelled(tab, ".chalk [aria-pressed=true]") == ["C"]
  expect not tab.is_visible("Tap a letter to cross it out.")
  tab.click("Salim, your apprentice, helps")
  expect spelled(tab, ".chalk [aria-pressed=true]").is_empty()
  expect tab.is_visible("Tap a letter to cross it out.")
}

test "Salim's switches in the casebook, at the stall and on the first screen are all one" {
  set_time_limit(120s)
  tab = open_round(arriving_at(:maryam))
  expect tab.is_checked("Salim, your apprentice, helps")
  expect tab.count(css(".forecast, .advice")) == 2
  tab.click("Casebook")
  tab.click("Salim helps")
  tab.click("Close")
  expect not tab.is_checked("Salim, your apprentice, helps")
  expect tab.count(css(".forecast, .advice")) == 0
  leave_round(tab)
  tab.reload()
  expect not tab.is_checked("Bring Salim, your apprentice, to keep track of the letters")
}

test "after a wasted weighing, Salim admits that he has no sure way" {
  tab = open_round(arriving_at(:dawud))
  weigh(tab, "here rest", "eat")
  tab.click("Let Salim load the pans")
  expect tab.is_visible("“I can’t see a sure way from here. We may need luck.”")
  weigh(tab, "sit", "eat")
  expect tab.has_text(css(".advice"), "you will have to guess")
  expect not tab.is_visible("Let Salim load the pans")
}

test "Salim doesn't ask one weighing to tell seven letters apart" {
  tab = open_round(arriving_at(:dawud))
  weigh(tab, "here rest", "eat")
  expect tab.texts(css(".advice")) == [
    "“7 letters could still be false. That is too many for the weighings left, so we may need luck.”",
  ]
}

test "Salim asks for two letters to be told apart, and for more to be split three ways" {
  (baker, left, right, said) = each(
    (
      Baker.umm_khalil,
      "no",
      "go",
      "2 letters could still be false. Look for words that tell them apart.",
    ),
    (
      Baker.yusuf,
      "father",
      "never",
      "15 letters could still be false. Look for words that split them three ways, as evenly as you can.",
    ),
  )

  tab = open_round(arriving_at(baker))
  weigh(tab, left, right)
  expect tab.texts(css(".advice")) == ["“{said}”"]
}

const no_way_for_three = "“3 letters could still be false. I can’t see a sure way from here.”"

test "Salim says unasked that he can't tell M, N and T apart in one weighing" {
  tab = open_round(arriving_at(:umm_khalil))
  weigh(tab, "no", "one")
  expect drawn_tilt(tab) == "right"
  weigh(tab, "goes", "here")
  expect drawn_tilt(tab) == "level" and standing(tab) == "M○●N○●T○●"
  expect tab.texts(css(".advice")) == [no_way_for_three]
  tab.click("Clear the pans")
  tab.click("Let Salim load the pans")
  expect tab.texts(css(".advice")) == ["“I can’t see a sure way from here. We may need luck.”"]
  expect tab.count(css(".pan .glass")) == 0
}

test "Salim says unasked that he can't tell E, H and R apart in one weighing" {
  tab = open_round(arriving_at(:dawud, seed: 2))
  weigh(tab, "here", "eat")
  expect drawn_tilt(tab) == "level" and standing(tab) == "EHR"
  expect tab.texts(css(".advice")) == [no_way_for_three]
}

test "Salim asks for a last weighing that he can make, and his button loads it" {
  tab = open_round(arriving_at(:dawud))
  weigh(tab, "sit", "eat")
  expect tab.texts(css(".advice"))
    == ["“2 letters could still be false. The last weighing must send each a different way.”"]
  tab.click("Let Salim load the pans")
  expect spelled(tab, ".forecast dd").sorted() == ["I", "S", "none"] and tab.is_enabled("Weigh")
}

test "Salim finds a last weighing that takes six words, and calls the way to it sure" {
  set_time_limit(120s)
  tab = open_round(arriving_at(:farrukh, seed: 2))
  weigh(tab, "home", "true")
  weigh(tab, "i true", "these")
  weigh(tab, "a home true", "stranger")
  expect drawn_tilt(tab) == "left"
  expect tab.texts(css(".advice"))
    == ["“3 letters could still be false. The last weighing must send each a different way.”"]
  tab.click("Let Salim load the pans")
  forecast = spelled(tab, ".forecast dd").map(text => text.replace("○", "").replace("●", ""))
  expect forecast.sorted() == ["A", "G", "N"]
  tab.click("Weigh")
  name(tab, "A")
  expect tab.is_visible("Proved by the balance")
  tab.click("Look back")
  expect remarks(tab) == List.filled(4, "Sure. No tilt would have left it to luck.")
}

test "an inspector who walks alone gets no help, until he calls Salim" {
  tab = open_tab("/")
  tab.click("Bring Salim, your apprentice, to keep track of the letters")
  tab.type("Morning no.", "1")
  tab.click("Begin the round")
  tab.click("Mute")
  weigh(tab, "they", "come")
  expect standing(tab).size == 19 and tab.count(css(".forecast, .advice, .cleared")) == 0
  tab.click("Salim, your apprentice, helps")
  expect standing(tab) == "CMO"
}

test "following Salim proves all seven letters" {
  set_time_limit(300s)
  tab = open_tab("/")
  tab.click("Begin the round")
  for _ in 0..7 {
    while tab.is_visible("Let Salim load the pans") {
      tab.click("Let Salim load the pans")
      tab.click("Weigh")
    }

    tab.click("Name the false letter")
    tab.click(css("dialog .primary"))
    expect tab.is_visible("Proved by the balance")
    tab.click(css(".tale .primary"))
  }

  expect tab.has_text(css(".summary"), "7 of 7 proved")
}

test "Salim answers in his hardest spot, which is after a wasted weighing at Farrukh's" {
  tab = open_round(arriving_at(:farrukh))
  weigh(tab, "stranger", "a")
  tab.click("Let Salim load the pans")
  expect not tab.is_disabled("Weigh")
}
