// Builds a baker's part of the casebook from the tries that are over.
part of round

pub fn Round.part(self, baker: Baker) -> Part {
  claim result.tries.size == @tries_at(baker).size
  claim every i, kept in @tries_at(baker) { result.tries[i] == retell(@seed, baker, kept) }
  claim every past in result.tries { is_over(self, baker, past.number - 1) }

  // A baker's story and fault are told just when their pane is lit.
  claim (result.confession is not none) == (Int(baker) < @caught().size)
  claim if result.confession is some(told) {
    told.flaw == Flaw { letter: @caught()[Int(baker)], fault: baker.fault }
      and told.story == baker.story()
  }

  kept = @tries_at(baker)
  Part {
    baker,
    unkept: @tries_before_casebook(baker, kept),
    tries: kept.map(other => retell(@seed, baker, other)),
    confession: @confession(baker),
  }
}

// Whether the try that came after this many apologies has ended in the naming of a letter.
spec fn is_over(round: Round, baker: Baker, apologies: Int) -> Bool {
  if Int(baker) != round.catches.size { return Int(baker) < round.catches.size }
  apologies < round.visit.apologies
    or (apologies == round.visit.apologies and round.visit.named is not none)
}

// The present try, as it will be kept. This is none until a letter has been named.
fn Round.named_try(self) -> KeptTry? {
  KeptTry {
    stall: Int(try @baker()),
    apologies: @visit.apologies,
    loads: @visit.loads.map(load => pack_load(load)),
    named: try @visit.named,
  }
}

// Every try in which a letter has been named, and that has been kept.
fn Round.finished_tries(self) -> List<KeptTry> {
  if @named_try() is some(kept) { @tries + [kept] } else { @tries }
}

fn Round.tries_at(self, baker: Baker) -> List<KeptTry> {
  @finished_tries().filter(kept => kept.stall == Int(baker))
}

fn Round.confession(self, baker: Baker) -> Confession? {
  letter = try @caught().get(Int(baker))
  is_certain = match @catches.get(Int(baker)) {
    some(caught) => caught.is_certain
    none => @finding()?.verdict == :certain
  }

  Confession { flaw: Flaw { letter, fault: baker.fault }, is_certain, story: baker.story() }
}

// Works out again what a try showed, for the casebook.
fn retell(seed: Int, baker: Baker, kept: KeptTry) -> PastTry {
  claim result.number == kept.apologies + 1 and result.named == kept.named
  claim result.false_letter == false_letter(seed, baker, kept.apologies).letter

  claim result.plea == baker.plea()
    and result.ruled_out == ruled_out_letter(seed, baker, kept.apologies)

  // Even in an edited save, no tilt is false.
  claim explains(false_letter(seed, baker, kept.apologies), baker.plea().words, result.weighings)

  (plea, truth) = (baker.plea(), false_letter(seed, baker, kept.apologies))
  ruled_out = ruled_out_letter(seed, baker, kept.apologies)
  loads = kept.loads.map(packed => unpack_load(packed))

  PastTry {
    number: kept.apologies + 1,
    plea,
    ruled_out,
    weighings: charged_weighings(plea, loads, truth),
    named: kept.named,
    false_letter: truth.letter,
    verdict: replay(plea, ruled_out, loads, truth).name(kept.named, truth).verdict,
  }
}
