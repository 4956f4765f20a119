// What's proved of the casebook: that it's true to the play, and keeps its secrets.
part of round

// Once a letter is named, the baker's part ends with that try, just as its scene shows it. Naming
// leaves only loads that were paid for.
pub proof fn is_written_as_played(round: Round, baker: Baker, inquiry: Inquiry, finding: Finding) {
  require round.baker() == baker and round.inquiry() == inquiry and round.finding() == finding
  require paid_for(baker.plea(), round.visit.loads) == round.visit.loads
  require round.part(baker) returns _
  claim round.part(baker).tries.last() is some(past)
    and past.number == round.visit.apologies + 1
    and past.plea == inquiry.plea
    and past.ruled_out == inquiry.ruled_out
    and past.weighings == inquiry.weighings
    and past.named == finding.named
    and past.false_letter == finding.truth.letter
    and past.verdict == finding.verdict

  if round.named_try() is some(kept) {
    prove round.tries_at(baker).last() == kept
    prove kept.loads.map(packed => unpack_load(packed)) == round.visit.loads
    spec past = retell(round.seed, baker, kept)
    prove round.part(baker).tries.last() == past
    prove every load in round.visit.loads { load.size == baker.plea().words.size }
    prove past.weighings.size == inquiry.weighings.size
    prove every i in 0..past.weighings.size { past.weighings[i] == inquiry.weighings[i] }
    prove past.verdict == finding.verdict
  }
}

pub proof fn a_try_never_changes(before: Round, after: Round, baker: Baker) {
  require only_adds(before, after)
  require before.part(baker) returns _ and after.part(baker) returns _
  claim before.part(baker).tries.size <= after.part(baker).tries.size
  claim every i, past in before.part(baker).tries { after.part(baker).tries[i] == past }
}

// The casebook depends on the seed only through the false letters of tries that are over.
pub proof fn the_casebook_keeps_the_secret(one: Round, other: Round, baker: Baker) {
  require one.catches == other.catches and one.visit == other.visit and one.tries == other.tries
  require one.visit.named is none
  require one.part(baker) returns _ and other.part(baker) returns _
  require every apologies: Size {
    if is_over(one, baker, apologies) {
      false_letter(one.seed, baker, apologies) == false_letter(other.seed, baker, apologies)
    }
  }

  claim one.part(baker) == other.part(baker)
}

// Each weight in the casebook is what that pan weighed in that try, and agrees with the tilt.
pub proof fn weights_are_true(round: Round, baker: Baker, part: Part, past: PastTry, at: Size) {
  require round.part(baker) == part and part.tries.has(past) and at < past.weighings.size

  spec weighing = past.weighings[at]
  spec truth = false_letter(round.seed, baker, past.number - 1)
  claim every pan: Place {
    if past.weight_on(at, pan, part.known_fault()) is some(shown) {
      shown == true_weight(baker.plea().words, weighing.load, pan, truth)
    }
  }

  claim if past.weight_on(at, :left, part.known_fault()) is some(left)
      and past.weight_on(at, :right, part.known_fault()) is some(right) {
    (weighing.tilt == :left) == (left > right) and (weighing.tilt == :right) == (right > left)
  }
}

// Until Farrukh or Umm Khalil is caught, a weight is shown only if it would be the same whichever
// way the letter was false. No other weight is held back.
pub proof fn weights_keep_the_secret(
  round: Round,
  baker: Baker,
  past: PastTry,
  at: Size,
  pan: Place,
) {
  require round.part(baker).tries.has(past) and at < past.weighings.size
  require past.weight_on(at, pan, round.part(baker).known_fault()) returns _

  spec is_secret = baker is :farrukh | :umm_khalil and Int(baker) >= round.caught().size
  spec shown = past.weight_on(at, pan, round.part(baker).known_fault())
  spec load = past.weighings[at].load
  claim (shown is none)
    == (is_secret and is_on_pan(baker.plea().words, load, pan, past.false_letter))
  claim if is_secret and shown is some(weight) {
    every fault: Fault {
      weight
        == true_weight(baker.plea().words, load, pan, Flaw { letter: past.false_letter, fault })
    }
  }
}
