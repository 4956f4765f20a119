// The inspector's four moves, which are the only ways in which a round changes.
part of round

pub fn Round.weigh(edit self, load: [Place]) {
  spec before = old self
  spec is_accepted = before.visit.named is none
    and before.baker() is some(baker)
    and is_allowed(baker.plea(), paid_for(baker.plea(), before.visit.loads), load)
  claim if is_accepted {
    @visit.loads == before.visit.loads + [load]
  } else {
    identical(self, before)
  }

  claim identical(self, Round { ..before, visit: Visit { ..before.visit, loads: @visit.loads } })
  claim only_adds(before, self)

  inquiry = @inquiry() else return
  if @visit.named is none and inquiry.refusal(load) is none { @visit.loads.push(load) }
}

pub fn Round.toggle_crossed_out(edit self, letter: Letter) {
  spec before = old self
  claim every other: Letter {
    @visit.crossed_out.has(other) == (before.visit.crossed_out.has(other) != (other == letter))
  }

  claim identical(self, Round {
    ..before,
    visit: Visit { ..before.visit, crossed_out: @visit.crossed_out },
  })

  claim only_adds(before, self)

  if @visit.crossed_out.has(letter) {
    @visit.crossed_out.retain(other => other != letter)
  } else {
    @visit.crossed_out.push(letter)
  }
}

// Ends the try, and settles which weighings it has paid for.
pub fn Round.name(edit self, letter: Letter) {
  // A letter that has been named can't be taken back.
  claim if old @visit.named is not none { identical(self, old self) }
  claim if old @visit.named is none {
    identical(self, Round {
      ..old self,
      visit: Visit { ..old @visit, loads: @visit.loads, named: letter },
    })
  }

  // The ledger is as it was, and its loads are all that's kept.
  claim if old @visit.named is none and @baker() is some(baker) {
    paid = paid_for(baker.plea(), old @visit.loads)
    @visit.loads == paid and paid_for(baker.plea(), @visit.loads) == paid
  } else {
    @visit.loads == old @visit.loads
  }

  claim only_adds(old self, self)

  if @visit.named is not none { return }
  @drop_unpaid_loads()
  @visit.named = letter
}

// Goes on to the next stall after a catch, or begins this one again after a mistake.
pub fn Round.move_on(edit self) {
  spec before = old self
  claim @seed == before.seed
  claim only_adds(before, self) and @finished_tries() == before.finished_tries()
  claim @catches.size == old @catches.size + (if old @has_caught_here() { 1 } else { 0 })
  claim if before.finding() is none { identical(self, before) }
  claim if before.baker() is some(baker) and before.visit.named is some(named) {
    weighings = before.visit.earlier_weighings + before.visit.loads.size
    if named == before.truth(baker).letter {
      @catches.last() is some(caught)
        and @catches == before.catches + [caught]
        and caught.letter == named
        and caught.weighings == weighings
        and caught.is_certain == (before.finding()?.verdict == :certain)
        and caught.apologies == before.visit.apologies
        and @visit == Visit {}
    } else {
      @catches == before.catches
        and @visit.apologies == before.visit.apologies + 1
        and @visit.earlier_weighings == weighings
        and @visit
          == Visit { apologies: @visit.apologies, earlier_weighings: @visit.earlier_weighings }
    }
  }

  finding = @finding() else return
  kept = @named_try() else return
  weighings = @visit.earlier_weighings + @visit.loads.size
  if not finding.is_catch() {
    @visit = Visit { apologies: @visit.apologies + 1, earlier_weighings: weighings }
    @tries.push(kept)
    return
  }

  caught = Catch {
    letter: finding.named,
    weighings,
    is_certain: finding.verdict == :certain,
    apologies: @visit.apologies,
  }

  self = Round { seed: @seed, catches: @catches + [caught], tries: @tries + [kept] }
}

// Whether a load may be weighed after the `earlier` ones. The false letter has no say in that.
spec fn is_allowed(plea: Plea, earlier: [Load], load: [Place]) -> Bool {
  earlier.size < plea.allowed_weighings
    and load.size == plea.words.size
    and load.has(:left)
    and load.has(:right)
    and every other in earlier { not is_repeat(plea.words, load, other) }
}

// What every move claims of the casebook: that it can only add to the end.
spec fn only_adds(before: Round, after: Round) -> Bool {
  (earlier, later) = (before.finished_tries(), after.finished_tries())
  after.seed == before.seed and earlier.size <= later.size and later[..earlier.size] == earlier
}
