// Picks each try's false letter from the morning's seed.
part of round

fn shuffled_letters(seed: Int, baker: Baker) -> List<Letter> {
  claim is_permutation(result, letters_in(baker.plea().words))

  var letters = letters_in(baker.plea().words)
  var rng = random.stream(seed, Int(baker))
  rng.shuffle(edit letters)
  letters
}

// A mistake shows the answer, so each new try at a stall takes the next letter of a shuffle.
fn false_letter(seed: Int, baker: Baker, apologies: Size) -> Flaw {
  claim baker.plea().suspects().has(result)
  claim result.fault == baker.fault

  letters = shuffled_letters(seed, baker)
  Flaw { letter: letters[apologies % letters.size], fault: baker.fault }
}

fn Round.truth(self, baker: Baker) -> Flaw {
  claim result == false_letter(@seed, baker, @visit.apologies)

  false_letter(@seed, baker, @visit.apologies)
}

// The false letter that the last of this many apologies has shown.
fn shown_letter(seed: Int, baker: Baker, apologies: Size) -> Letter? {
  require letters_in(baker.plea().words).size >= 2
  claim result != false_letter(seed, baker, apologies).letter

  if apologies == 0 { return none }
  false_letter(seed, baker, apologies - 1).letter
}

// The false letter that the latest apology at this stall has shown.
fn Round.ruled_out(self, baker: Baker) -> Letter? {
  require letters_in(baker.plea().words).size >= 2
  claim (result is none) == (@visit.apologies == 0)
  claim if @visit.apologies > 0 {
    result == false_letter(@seed, baker, @visit.apologies - 1).letter
  }

  claim result != @truth(baker).letter

  shown_letter(@seed, baker, @visit.apologies)
}
