// Loads the pans with words that have been weighed against each other already.
import test_tabs { BrowserTab, css }
import ./helpers/pages {
  begin_morning_one, drawn_tilt, load_pans, name, open_round, spelled, weigh,
}
import ./helpers/rounds { arriving_at, load_at, without_casebook }
import ./round { Round, Visit, answer_at }
import ./words { Letter }

with test_tabs

fn expect_free(tab: BrowserTab, sinking: Str) {
  expect drawn_tilt(tab) == sinking and tab.is_visible("The {sinking} pan sinks.")
  expect tab.is_disabled("Weigh")
}

// Goes from Dawud's confession to the last screen with no more weighings, and reads the totals.
fn totals_after_dawud(tab: BrowserTab) -> Text {
  tab.click("Walk on")
  name(tab, "N")
  tab.click("Close the ledger")
  tab.texts(css(".summary")).join("")
}

test "swapping the pans swaps the tilt, and costs nothing" {
  tab = open_round(arriving_at(:dawud))
  weigh(tab, "sit", "eat")
  expect drawn_tilt(tab) == "right"
  load_pans(tab, "eat", "sit")
  expect_free(tab, "left")
  expect tab.is_visible("1 weighing left")
    and spelled(tab, ".ledger li") == ["SITweighedlessthanEAT"]
  expect tab.texts(css(".came-true dt")) == ["If the left sinks, suspect"]
  expect spelled(tab, ".came-true dd") == ["IS"]
  weigh(tab, "eat", "rest")
  expect drawn_tilt(tab) == "right"
  name(tab, "I")
  expect tab.is_visible("Proved by the balance")
  expect totals_after_dawud(tab)
    == "1 of 7 proved by the balance, with 2 weighings and 0 apologies."
}

test "with no weighings left, a repeat still shows its tilt, and a new load doesn't" {
  tab = open_round(arriving_at(:dawud))
  weigh(tab, "sit", "eat")
  weigh(tab, "eat", "rest")
  tab.reload()
  expect tab.is_visible("0 weighings left")
  load_pans(tab, "rest", "eat")
  expect_free(tab, "left")
  load_pans(tab, "here", "rest")
  expect drawn_tilt(tab) == "pinned" and tab.is_disabled("Weigh")
}

test "either strip of a twice-said word makes a repeat, but both together are new" {
  (first_i, second_i) = (css("#strip-7"), css("#strip-13"))
  tab = begin_morning_one()
  load_pans(tab, "", "my")
  tab.press_in(first_i, "left")
  tab.click("Weigh")
  expect drawn_tilt(tab) == "right"

  load_pans(tab, "", "my")
  tab.press_in(second_i, "left")
  expect_free(tab, "right")
  load_pans(tab, "my", "")
  tab.press_in(second_i, "right")
  expect_free(tab, "left")
  expect tab.is_visible("4 weighings left")

  load_pans(tab, "", "my")
  for either_i in [first_i, second_i] { tab.press_in(either_i, "left") }
  expect drawn_tilt(tab) == "pinned"
  tab.click("Weigh")
  expect drawn_tilt(tab) == "level" and tab.is_visible("3 weighings left")
}

test "what was weighed before an apology is new after it" {
  tab = open_round(arriving_at(:dawud))
  weigh(tab, "sit", "eat")
  name(tab, "S")
  tab.click("Hear the plea again")
  load_pans(tab, "eat", "sit")
  expect drawn_tilt(tab) == "pinned"
  tab.click("Weigh")
  expect drawn_tilt(tab) == "level" and tab.is_visible("1 weighing left")
}

// An older page saved this, having charged for a repeat.
fn paid_twice(named: Letter? = none) -> Round {
  loads = ["sit against eat", "eat against sit"].map(load => load_at(:dawud, load))
  without_casebook(Round { ..arriving_at(:dawud), visit: Visit { loads, named } })
}

test "a saved try that paid for a repeat gets that weighing back, to spend or to keep" {
  tab = open_round(paid_twice())
  tab.reload()
  expect tab.is_visible("1 weighing left")
    and spelled(tab, ".ledger li") == ["SITweighedlessthanEAT"]
  spends_it = each(true, false)
  if spends_it { weigh(tab, "eat", "rest") }
  name(tab, "I")
  tab.reload()
  expect totals_after_dawud(tab)
    .contains(if spends_it { "2 weighings and" } else { "1 weighing and" })
}

test "a saved try that ended in a catch keeps its count" {
  tab = open_round(paid_twice(named: 'I'))
  tab.reload()
  expect totals_after_dawud(tab)
    == "0 of 7 proved by the balance, with 2 weighings and 0 apologies."
}

test "a saved try that ended in a mistake keeps its count" {
  tab = open_round(paid_twice(named: 'S'))
  tab.reload()
  tab.click("Hear the plea again")
  name(tab, "{Char(answer_at(1, :dawud, apologies: 1))}")
  expect totals_after_dawud(tab) == "0 of 7 proved by the balance, with 2 weighings and 1 apology."
}

test "the rules say that a repeat is free" {
  tab = begin_morning_one()
  tab.click("Rules")
  expect tab.has_text(css("dialog"), "A repeat is free.")
}
