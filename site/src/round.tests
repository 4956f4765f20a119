// This helper is here, and not in helpers/, since only the round's own tests can see its letters.
pub fn answer_at(seed: Int, baker: Baker, apologies: Size = 0) -> Letter {
  false_letter(seed, baker, apologies).letter
}

test "a save can't keep a try that's still to be played" {
  (stall, apologies, is_read) = each((0, 0, true), (0, 1, false), (1, 0, false))
  kept = json.encode(KeptTry { stall, apologies, loads: [], named: 'A' })
  text = `{"seed":1,"visit":{"apologies":1},"tries":[` + kept + "]}"
  expect (json.try_decode<Round>(text) is not none) == is_read
}
