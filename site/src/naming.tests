import random
import test_tabs { BrowserTab, css, open_tab }
import ./bakers { Baker }
import ./balance { Place }
import ./helpers/pages { begin_morning_one, open_round, weigh }
import ./helpers/rounds { arriving_at }
import ./round { Round, Visit }

with test_tabs

// What a screen reader calls each letter of the open dialog.
fn heard(tab: BrowserTab) -> List<Text> {
  List.filled_by(tab.count(css(".letters button")), at => {
    tab.name_of(css(".letters button:nth-child({at + 1})"))
  })
}

fn heard_as_crossed_out(tab: BrowserTab) -> List<Text> {
  heard(tab).filter(text => text.contains("crossed out"))
}

test "a screen reader hears Salim's cross-outs, or with him off just the player's own" {
  tab = begin_morning_one()
  weigh(tab, "father", "never")
  tab.click("Name the false letter")
  expect heard_as_crossed_out(tab)
    == ["A, crossed out", "F, crossed out", "H, crossed out", "T, crossed out"]
  tab.click("Not yet")
  tab.click("Salim, your apprentice, helps")
  tab.click("Cross out C")
  tab.click("Name the false letter")
  expect heard_as_crossed_out(tab) == ["C, crossed out"]
  tab.click("C, crossed out")
  tab.click("Name C")
  expect tab.is_visible("A lucky guess")
}

// A run takes a second, so the cases are drawn from a few seeds.
test "a screen reader is told of each letter just what the eye is, and no more" {
  set_time_limit(120s)
  (baker, seed) = (Baker.all[each(0..Baker.all.size)], each(1..=4))
  words = baker.plea().words
  var rng = random.new(seed * 7 + Int(baker))
  by_hand = letters_in(words).filter(_ => rng.below(3) == 0)
  visit = Visit { apologies: rng.below(3), crossed_out: by_hand }
  var round = Round { ..arriving_at(baker, seed: seed), visit }
  for _ in 1..seed { round.weigh(words.map(_ => Place.all[rng.below(3)])) }
  by_salim = round.scene().inquiry?.cleared() else panic("a stall has an inquiry")
  tab = open_round(round)
  for crossed_out in [by_salim, by_hand] {
    tab.click("Name the false letter")
    letters = letters_in(words)
    expect tab.texts(css(".letters .cleared"))
      == letters.filter(letter => crossed_out.has(letter)).map(letter => "{Char(letter)}")
    expect heard(tab) == letters.map(letter => {
      if crossed_out.has(letter) { "{Char(letter)}, crossed out" } else { "{Char(letter)}" }
    })

    tab.click("Not yet")
    tab.click("Salim, your apprentice, helps")
  }
}
