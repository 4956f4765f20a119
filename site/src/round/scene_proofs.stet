// What's proved of the false letter, and of what a stall shows.
part of round

// The answer that a mistake has shown is never the next try's. That every plea has a second letter
// is only tested.
pub proof fn a_mistake_changes_the_letter(seed: Int, baker: Baker, before: Size, after: Size) {
  require after == before + 1 and letters_in(baker.plea().words).size >= 2
  claim false_letter(seed, baker, after).letter != false_letter(seed, baker, before).letter
}

// The balance always tells the truth, and the false letter is never cleared.
pub proof fn nothing_misleads(round: Round, baker: Baker, inquiry: Inquiry, load: Load) {
  require round.baker() == baker and round.inquiry() == inquiry
  claim if inquiry.reading(load) is some(seen) {
    seen == true_tilt(baker.plea().words, load, round.truth(baker))
  }

  claim not inquiry.cleared().has(round.truth(baker).letter)
}

// After a mistake, the suspects are exactly those that fit all that the inspector has been told:
// the plea, this try's tilts, and that the letter which was shown won't be false again.
pub proof fn learns_from_a_mistake(mistaken: Round, retry: Round, baker: Baker, flaw: Flaw) {
  require retry.seed == mistaken.seed and retry.baker() == baker and mistaken.baker() == baker
  require retry.visit.apologies == mistaken.visit.apologies + 1
  claim if mistaken.finding() is some(shown) and retry.inquiry() is some(inquiry) {
    inquiry.suspects.has(flaw)
      == (baker.plea().suspects().has(flaw)
        and explains(flaw, baker.plea().words, inquiry.weighings)
        and flaw.letter != shown.truth.letter)
  }
}

// Until a letter is named, the scene depends on the false letter only through the tilts that were
// paid for. Two rounds with different seeds look the same for as long as those tilts agree, unless
// the apologies that began their tries showed different letters.
pub proof fn keeps_the_secret(one: Round, other: Round, baker: Baker) {
  require one.catches == other.catches and one.visit == other.visit
  require one.baker() == baker and one.visit.named is none
  require one.inquiry() returns _ and other.inquiry() returns _
  require ruled_out_letter(one.seed, baker, one.visit.apologies)
    == ruled_out_letter(other.seed, baker, other.visit.apologies)
  require every load in paid_for(baker.plea(), one.visit.loads) {
    true_tilt(baker.plea().words, load, one.truth(baker))
      == true_tilt(baker.plea().words, load, other.truth(baker))
  }

  claim identical(one.scene(), other.scene())

  // The two ledgers agree line by line, and a ledger decides the rest of an inquiry.
  if one.inquiry() is some(first) and other.inquiry() is some(second) {
    spec paid = paid_for(baker.plea(), one.visit.loads)
    prove first.weighings.size == paid.size and second.weighings.size == paid.size
    prove every i in 0..paid.size { first.weighings[i] == second.weighings[i] }
    prove one.caught() == other.caught()
  }
}
