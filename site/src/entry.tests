import test_tabs { BrowserTab, css, open_tab }
import ./bakers { Baker }
import ./helpers/pages { begin_morning_one, name, open_round, read, remarks, save, spelled, weigh }
import ./helpers/rounds { arriving_at, morning_hiding, played }
import ./round { Round, answer_at }

with test_tabs

// The numbers that are seen, without the words that only a screen reader is given.
fn weights(tab: BrowserTab) -> List<Int> {
  read(tab, ".weight").map(text => text.cut_last(' ').1?.to_int() else panic("it's a number"))
}

// Expects boxes in just these strips, and round just these letters.
fn expect_boxes(tab: BrowserTab, strips: Str, letters: Str) {
  expect spelled(tab, ".glass:has(.boxed)").join(" ") == strips
  expect spelled(tab, ".boxed").join("") == letters
}

test "each pan's weight follows its strips, and the false letter is boxed" {
  set_time_limit(120s)
  tab = open_round(arriving_at(:dawud))
  weigh(tab, "sit", "eat")
  weigh(tab, "eat", "rest")
  name(tab, "I")
  tab.click("Look back")
  expect read(tab, ".pans") == [
    "S I T The left pan weighed 2 E A T The right pan weighed 3",
    "E A T The left pan weighed 3 R E S T The right pan weighed 4",
  ]
  expect_boxes(tab, "SIT", "I")
}

test "Salim's load has no weights or boxes, and the paid ones stay when he's off" {
  set_time_limit(120s)
  tab = open_round(played(arriving_at(:zaynab), ["is against she", "mind against well"], 'E'))
  tab.click("Look back")
  expect remarks(tab)[0].contains("A, D, G, I, L, M, N, O, R, S, T and W")
  expect spelled(tab, ".instead .glass").has("MOTHER")
  for _ in 0..2 {
    expect weights(tab) == [2, 2, 4, 3]
    expect_boxes(tab, "SHE WELL", "EE")
    tab.click("Salim helps")
  }
}

test "each try is weighed by its own false letter, and reads the same after a reload" {
  set_time_limit(120s)
  tab = open_round(played(arriving_at(:dawud), ["here against eat", "here against rest"], 'A'))
  tab.click("Look back")
  expect weights(tab) == [4, 3, 4, 4]
  expect_boxes(tab, "", "")
  expect remarks(tab) == [
    "Doubtful. It left 4 letters, too many for 1 weighing.",
    "Doubtful. It left 2 letters, too many with no weighings left.",
  ]

  tab.click("Close")
  tab.click("Hear the plea again")
  weigh(tab, "here", "rest")
  name(tab, "E")
  for is_reloaded in [false, true] {
    if is_reloaded {
      tab.click("Close")
      tab.click("Hear the plea again")
      name(tab, "R")
      tab.click("Walk on")
      tab.reload()
    }

    tab.click("Casebook")
    expect weights(tab) == [4, 3, 4, 4, 3, 4] and read(tab, ".entry > small").is_empty()
    expect_boxes(tab, "HERE", "H")
    expect spelled(tab, ".entry:has(#try-2) .boxed") == ["H"]
  }
}

test "the false letter counts, and is boxed, each time that it's on a pan" {
  set_time_limit(120s)
  at_maryams = played(arriving_at(:maryam), ["the the against river"], 'E')
  at_umm_khalils = played(arriving_at(:umm_khalil), ["no against go", "no one against short"], 'N')
  (round, expected, strips, letters) = each(
    (at_maryams, "4 4", "THE THE RIVER", "EEE"),
    (at_umm_khalils, "3 2 7 5", "NO NO ONE", "NNN"),
  )

  tab = open_round(round)
  tab.click("Look back")
  expect weights(tab).map(weight => "{weight}").join(" ") == expected
  expect_boxes(tab, strips, letters)
}

test "a pan with nothing but a hollow letter weighs 0" {
  set_time_limit(120s)
  seed = morning_hiding(:zaynab, "I")
  tab = open_round(played(arriving_at(:zaynab, seed: seed), ["I against stall"], 'A'))
  tab.click("Look back")
  expect weights(tab) == [0, 5]
  expect_boxes(tab, "I", "I")
}

test "nothing has a weight or a box until a letter is named" {
  set_time_limit(120s)
  tab = begin_morning_one()
  weigh(tab, "father", "never")
  weighs_the_c = each(false, true)
  if weighs_the_c { weigh(tab, "come", "see") }
  tab.click("Casebook")
  expect tab.count(css(".entry, .weight, .boxed")) == 0
  tab.click("Close")
  name(tab, "C")
  tab.click("Look back")
  expect weights(tab) == if weighs_the_c { [6, 5, 3, 3] } else { [6, 5] }
  if weighs_the_c { expect_boxes(tab, "COME", "C") } else { expect_boxes(tab, "", "") }
}

// The page wrote this before it showed weights. Its last try weighed "stranger" against "these
// are", and then "here" against "home".
const older_save = `{"round":{"seed":1,"catches":[`
  + `{"letter":67,"weighings":0,"is_certain":false,"apologies":0},`
  + `{"letter":69,"weighings":0,"is_certain":false,"apologies":0},`
  + `{"letter":69,"weighings":0,"is_certain":false,"apologies":0},`
  + `{"letter":72,"weighings":0,"is_certain":false,"apologies":0},`
  + `{"letter":82,"weighings":2,"is_certain":false,"apologies":0}],`
  + `"visit":{"apologies":0,"earlier_weighings":0,"loads":[],"crossed_out":[]},"tries":[`
  + `{"stall":0,"apologies":0,"loads":[],"named":67},`
  + `{"stall":1,"apologies":0,"loads":[],"named":69},`
  + `{"stall":2,"apologies":0,"loads":[],"named":69},`
  + `{"stall":3,"apologies":0,"loads":[],"named":72},`
  + `{"stall":4,"apologies":0,"loads":["...L...R.R.","....L.R...."],"named":82}]},`
  + `"has_apprentice":true,"has_sound":false}`

test "a try that was already saved has its weights" {
  set_time_limit(120s)
  tab = open_tab("/")
  tab.store(:local, "bakers-words", older_save)
  tab.reload()
  tab.click("Casebook")
  expect read(tab, "h3") == ["Farrukh"] and weights(tab) == [6, 7, 3, 4]
  expect_boxes(tab, "STRANGER ARE HERE", "RRRR")
}

test "a pan that would tell which way the letter is false is bare until the catch" {
  set_time_limit(120s)
  (baker, load, strip, letter, left, right) = each(
    (Baker.farrukh, "here against home", "HERE", "R", 3, 4),
    (Baker.umm_khalil, "one against go", "ONE", "N", 4, 2),
  )

  var round = played(arriving_at(baker), [load], 'T')
  tab = open_round(round)
  tab.click("Look back")
  expect read(tab, ".weight") == ["The right pan weighed {right}"]
  expect_boxes(tab, "", "")
  expect read(tab, ".entry > small")
    == ["A pan that held {letter} will show its weight once this baker is caught."]

  // The casebook is still open when another tab catches the baker.
  round.move_on()
  save(tab, played(round, [], answer_at(1, baker, apologies: 1)))
  expect weights(tab) == [left, right] and read(tab, ".entry > small").is_empty()
  expect_boxes(tab, strip, letter)
}
