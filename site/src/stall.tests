import test_tabs { css }
import ./bakers { Baker }
import ./helpers/pages { begin_morning_one, name, open_round, spelled, weigh }
import ./helpers/rounds { arriving_at }

with test_tabs

test "the ledger records each weighing the right way round" {
  tab = begin_morning_one()
  expect tab.is_visible("Nothing weighed yet.")
  weigh(tab, "father", "never")
  weigh(tab, "my a", "come")
  weigh(tab, "come", "they")
  expect spelled(tab, ".ledger li")
    == ["FATHERoutweighedNEVER", "MYAbalancedCOME", "COMEweighedlessthanTHEY"]
}

test "a letter that's crossed out clouds over in every strip, until it's restored" {
  tab = open_round(arriving_at(:dawud))
  tab.click("Salim, your apprentice, helps")
  expect tab.texts(css(".chalk b")).join("") == "AEHIRST"
  tab.click("Cross out T")
  tab.reload()
  expect tab.texts(css(".counter .cleared")) == ["T", "T", "T"]
  tab.click("Cross out T")
  expect tab.count(css(".counter .cleared")) == 0
}

test "the last letter on the slate is offered for naming" {
  tab = open_round(arriving_at(:dawud))
  tab.click("Salim, your apprentice, helps")
  for letter in "AEHIST".chars { tab.click("Cross out {letter}") }
  tab.click("Name the false letter")
  expect tab.is_visible("Name R")
}

test "the slate says when a letter may be heavy" {
  expect open_round(arriving_at(each(Baker.farrukh, Baker.umm_khalil))).is_visible(
    "One of these letters is hollow and weighs nothing, or else is heavy and weighs double."
  )
}

test "the slate says when a letter is known to be hollow" {
  expect begin_morning_one().is_visible("One of these letters is hollow and weighs nothing.")
}

test "each stall shows its own allowance of weighings" {
  tab = begin_morning_one()
  for (letter, allowed) in [("C", 5), ("E", 4), ("E", 3), ("H", 3), ("R", 4), ("I", 2), ("N", 3)] {
    expect tab.is_visible("{allowed} weighings left") and tab.count(css(".token")) == allowed
    name(tab, letter)
    tab.click(css(".tale .primary"))
  }
}
