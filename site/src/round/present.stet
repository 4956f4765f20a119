// Works out the present try from its loads, and makes the scene that the views are given.
part of round

pub fn Round.scene(self) -> Scene {
  claim result.baker == @baker() and result.inquiry == @inquiry() and result.finding == @finding()
  claim result.caught == @caught() and result.catches == @catches
  claim result.apologies == @visit.apologies and result.crossed_out == @visit.crossed_out

  Scene {
    baker: @baker(),
    inquiry: @inquiry(),
    finding: @finding(),
    apologies: @visit.apologies,
    crossed_out: @visit.crossed_out,
    caught: @caught(),
    catches: @catches,
  }
}

fn replay(plea: Plea, ruled_out: Letter?, loads: [Load], truth: Flaw) -> Inquiry {
  claim result.plea == plea and result.ruled_out == ruled_out
  claim result.weighings.map(weighing => weighing.load) == paid_for(plea, loads)
  claim explains(truth, plea.words, result.weighings)
  claim every flaw: Flaw {
    result.suspects.has(flaw)
      == (plea.suspects().has(flaw)
        and flaw.letter != ruled_out
        and explains(flaw, plea.words, result.weighings))
  }

  var inquiry = Inquiry(plea, ruled_out: ruled_out)
  for load in loads {
    invariant inquiry.plea == plea and inquiry.ruled_out == ruled_out
    invariant explains(truth, plea.words, inquiry.weighings)

    inquiry.weigh(load, truth)
  }

  inquiry
}

fn Round.inquiry(self) -> Inquiry? {
  claim (result is none) == (@baker() is none)
  claim if result is some(inquiry) and @baker() is some(baker) {
    inquiry.plea == baker.plea()
      and inquiry.ruled_out == ruled_out_letter(@seed, baker, @visit.apologies)
      and inquiry.weighings.map(weighing => weighing.load) == paid_for(baker.plea(), @visit.loads)
      and explains(@truth(baker), baker.plea().words, inquiry.weighings)
      and inquiry.suspects.has(@truth(baker))
  }

  baker = try @baker()
  ruled_out = ruled_out_letter(@seed, baker, @visit.apologies)
  replay(baker.plea(), ruled_out, @visit.loads, @truth(baker))
}

// This is none until a letter has been named.
fn Round.finding(self) -> Finding? {
  claim (result is none) == (@visit.named is none or @baker() is none)
  claim if result is some(found) and @baker() is some(baker) and @inquiry() is some(inquiry) {
    found.named == @visit.named
      and found.truth == @truth(baker)
      and (found.verdict == :mistaken) == (found.named != found.truth.letter)
      and (found.verdict == :certain)
        == every flaw in inquiry.suspects { flaw.letter == found.named }
  }

  letter = try @visit.named
  (try @inquiry()).name(letter, @truth(try @baker()))
}

fn Round.has_caught_here(self) -> Bool {
  claim result == (@finding() is some(found) and found.named == found.truth.letter)

  @finding() is some(finding) and finding.is_catch()
}

// The letters that light the window, one to a pane.
fn Round.caught(self) -> List<Letter> {
  claim result.size == @catches.size + (if @has_caught_here() { 1 } else { 0 })
  claim every stall, earlier in @catches { result[stall] == earlier.letter }
  claim if @has_caught_here() and @baker() is some(baker) { result.last() == @truth(baker).letter }

  var letters = @catches.map(earlier => earlier.letter)
  if @has_caught_here() and @visit.named is some(letter) { letters.push(letter) }
  letters
}
