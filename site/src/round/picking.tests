test "any seed picks a suspect, and another after a mistake" (seed: Int, baker: Baker, tries: u8) {
  first = false_letter(seed, baker, tries)
  expect baker.plea().suspects().has(first)
  expect (first.fault == :heavy) == (baker == :umm_khalil)
  expect false_letter(seed, baker, Int(tries) + 1) != first
}

test "every letter of every plea is picked by some seed" {
  for baker in Baker.all {
    var picked = Set<Letter>()
    for seed in 0..200 { picked.add(answer_at(seed, baker)) }
    expect picked.size == [19, 22, 14, 16, 12, 7, 9][Int(baker)]
  }
}

test "the letter that a mistake shows says nothing of the next, except that it's another" {
  for baker in Baker.all {
    var pairs = Set<(Letter, Letter)>()
    for seed in 1..=6000 {
      pairs.add((answer_at(seed, baker), answer_at(seed, baker, apologies: 1)))
    }

    letters = letters_in(baker.plea().words).size
    expect pairs.size == letters * (letters - 1)
  }
}
