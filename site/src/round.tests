// This helper is here, and not in helpers/, since only the round's own tests can see its letters.
pub fn answer_at(seed: Int, baker: Baker, apologies: Size = 0) -> Letter {
  false_letter(seed, baker, apologies).letter
}
