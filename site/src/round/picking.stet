// Picks each try's false letter from the morning's seed.
part of round

fn shuffled_letters(seed: Int, baker: Baker) -> List<Letter> {
  claim is_permutation(result, letters_in(baker.plea().words))

  var letters = letters_in(baker.plea().words)
  var rng = random.stream(seed, Int(baker))
  rng.shuffle(edit letters)
  letters
}

// A mistake shows the answer, so each new try at a stall takes the next letter of a shuffle.
fn false_letter(seed: Int, baker: Baker, apologies: Size) -> Flaw {
  claim baker.plea().suspects().has(result)
  claim result.fault == baker.fault

  letters = shuffled_letters(seed, baker)
  Flaw { letter: letters[apologies % letters.size], fault: baker.fault }
}

fn Round.truth(self, baker: Baker) -> Flaw {
  claim result == false_letter(@seed, baker, @visit.apologies)

  false_letter(@seed, baker, @visit.apologies)
}

// The letter that's ruled out of a try, because the apology just before showed it to be false.
fn ruled_out_letter(seed: Int, baker: Baker, apologies: Size) -> Letter? {
  require letters_in(baker.plea().words).size >= 2
  claim (result is none) == (apologies == 0)
  claim if apologies > 0 { result == false_letter(seed, baker, apologies - 1).letter }
  claim result != false_letter(seed, baker, apologies).letter

  if apologies == 0 { return none }
  false_letter(seed, baker, apologies - 1).letter
}
