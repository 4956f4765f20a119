import ../balance { Place }
import ../inquiry { Plea }
import ../words { Fault }
import ./wording { advice_phrase }

// These tests go by his words, so they cover the wording of each decision too.
fn advice_on(inquiry: Inquiry) -> Text { advice_phrase(advise(inquiry)) }

test "Salim speaks of luck just when the beam hasn't enough ways to tell the letters apart" {
  for weighings, ways in [1, 3, 9, 27, 81, 243] {
    for letters in 1..=26 {
      word = "ABCDEFGHIJKLMNOPQRSTUVWXYZ"[..letters]
      said = advice_on(Inquiry(Plea {
        words: [word],
        faults: [:hollow, :heavy],
        allowed_weighings: weighings,
      }))

      expect (said.contains("luck") or said.contains("guess")) == (letters > ways)
    }
  }
}

// Where a letter may be false either way, there are more suspects than letters.
test "with weighings to spare, Salim asks for as many groups as the letters can make" {
  faults: List<Fault> = if each(false, true) { [:hollow, :heavy] } else { [:hollow] }
  for weighings in 2..=5 {
    for letters in 2..=min(26, 3.pow(weighings)) {
      word = "ABCDEFGHIJKLMNOPQRSTUVWXYZ"[..letters]
      said = advice_on(Inquiry(Plea { words: [word], faults, allowed_weighings: weighings }))
      asked = if letters >= 3 {
        "split them three ways, as evenly as you can"
      } else {
        "tell them apart"
      }

      expect said == "{letters} letters could still be false. Look for words that {asked}."
    }
  }
}

// Each load is of the last baker's seven words, of which Dawud takes the first four.
test "Salim asks for a last weighing just when his button would load one" (
  loads: [[Place; 7]; 6],
  pick: u8,
) {
  plea = each(Baker.dawud, Baker.umm_khalil).plea()
  truth = plea.suspects()[Int(pick) % plea.suspects().size]
  var inquiry = Inquiry(plea)
  for load in loads {
    if inquiry.weighings_left() > 1 { inquiry.weigh(load[..plea.words.size], truth) }
  }

  letters = letters_of(inquiry.suspects).size
  if inquiry.weighings_left() > 1 or letters == 1 { return }
  expected = if sure_load(plea.words, inquiry.suspects, 1) is not none {
    "The last weighing must send each a different way."
  } else if letters > 3 {
    "That is too many for the weighings left, so we may need luck."
  } else {
    "I can’t see a sure way from here."
  }

  expect advice_on(inquiry) == "{letters} letters could still be false. {expected}"
}
