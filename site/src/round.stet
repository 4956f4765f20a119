// A morning's round of the market. It records what the inspector did, and the rest is worked out
// from that, so a saved round holds neither the answer nor a reading that could be false.
import json { Json }
import random
import ./bakers { Baker }
import ./balance {
  Load, Place, from_marks, is_on_pan, is_repeat, tilt, to_marks, true_tilt, true_weight,
}
import ./history { Confession, Part, PastTry }
import ./inquiry { Finding, Inquiry, Plea, Weighing, explains }
import ./scene { Scene }
import ./words { Fault, Flaw, Letter, letters_in }

pub data Catch is Json { letter: Letter, weighings: Size, is_certain: Bool, apologies: Size }

// What has happened so far at the stall where the inspector stands.
pub data Visit is Json {
  apologies: Size = 0,
  // Those of the tries that ended in an apology.
  earlier_weighings: Size = 0,
  // Once a letter is named, each of these counts as a weighing.
  loads: List<Load> = [],
  crossed_out: List<Letter> = [],
  named: Letter? = none,
}

// A try that's over, which came after this many apologies at its stall. Every move saves them all,
// so their loads are kept as marks, and aren't read until the casebook is opened.
pub data KeptTry is Json { stall: Size, apologies: Size, loads: List<Text>, named: Letter }

// `catches` has one entry for each stall that has been left behind, and `tries` one for each try,
// unless that was before there was a casebook.
pub data Round is Json {
  seed: Int,
  catches: List<Catch> = [],
  visit: Visit = Visit {},
  tries: List<KeptTry> = [],
}
  where catches.size <= Baker.all.size
    and tries.all(kept => is_before(kept.stall, kept.apologies, catches.size, visit.apologies))

fn is_before(stall: Size, apologies: Size, present_stall: Size, present_apologies: Size) -> Bool {
  stall < present_stall or (stall == present_stall and apologies < present_apologies)
}

fn shuffled_letters(seed: Int, baker: Baker) -> List<Letter> {
  claim is_permutation(result, letters_in(baker.plea().words))

  var letters = letters_in(baker.plea().words)
  var rng = random.stream(seed, Int(baker))
  rng.shuffle(edit letters)
  letters
}

// A mistake shows the answer, so each new try at a stall takes the next letter of a shuffle.
fn false_letter(seed: Int, baker: Baker, apologies: Size) -> Flaw {
  claim baker.plea().suspects().has(result)
  claim result.fault == baker.fault

  letters = shuffled_letters(seed, baker)
  Flaw { letter: letters[apologies % letters.size], fault: baker.fault }
}

// The answer that a mistake has shown is never the next try's. That every plea has a second letter
// is only tested.
pub proof fn a_mistake_changes_the_letter(seed: Int, baker: Baker, before: Size, after: Size) {
  require after == before + 1 and letters_in(baker.plea().words).size >= 2
  claim false_letter(seed, baker, after).letter != false_letter(seed, baker, before).letter
}

// This is none once the round is over.
fn Round.baker(self) -> Baker? {
  claim if result is some(baker) { Int(baker) == @catches.size } else { @catches.size == 7 }

  Baker.all.get(@catches.size)
}

fn Round.truth(self, baker: Baker) -> Flaw {
  claim result == false_letter(@seed, baker, @visit.apologies)

  false_letter(@seed, baker, @visit.apologies)
}

// The false letter that the last of this many apologies has shown.
fn shown_letter(seed: Int, baker: Baker, apologies: Size) -> Letter? {
  require letters_in(baker.plea().words).size >= 2
  claim result != false_letter(seed, baker, apologies).letter

  if apologies == 0 { return none }
  false_letter(seed, baker, apologies - 1).letter
}

// The false letter that the latest apology at this stall has shown.
fn Round.ruled_out(self, baker: Baker) -> Letter? {
  require letters_in(baker.plea().words).size >= 2
  claim (result is none) == (@visit.apologies == 0)
  claim if @visit.apologies > 0 {
    result == false_letter(@seed, baker, @visit.apologies - 1).letter
  }

  claim result != @truth(baker).letter

  shown_letter(@seed, baker, @visit.apologies)
}

// Whether a load may be weighed after the `earlier` ones. The false letter has no say in that.
spec fn is_allowed(plea: Plea, earlier: [Load], load: [Place]) -> Bool {
  earlier.size < plea.allowed_weighings
    and load.size == plea.words.size
    and load.has(:left)
    and load.has(:right)
    and every other in earlier { not is_repeat(plea.words, load, other) }
}

// The loads that cost a weighing. A save may have others, if it was edited, or made for an older
// plea, or by an older page that charged for repeats.
spec fn paid_for(plea: Plea, loads: [Load]) -> [Load] {
  latest = loads.last() else return []
  earlier = paid_for(plea, loads[..loads.size - 1])
  if is_allowed(plea, earlier, latest) { earlier + [latest] } else { earlier }
}

proof fn paid_loads_stay_paid(plea: Plea, loads: [Load]) {
  claim paid_for(plea, paid_for(plea, loads)) == paid_for(plea, loads)

  if loads.size > 0 { paid_loads_stay_paid(plea, loads[..loads.size - 1]) }
}

fn replay(plea: Plea, ruled_out: Letter?, loads: [Load], truth: Flaw) -> Inquiry {
  claim result.plea == plea and result.ruled_out == ruled_out
  claim result.weighings.map(weighing => weighing.load) == paid_for(plea, loads)
  claim explains(truth, plea.words, result.weighings)
  claim every flaw: Flaw {
    result.suspects.has(flaw)
      == (plea.suspects().has(flaw)
        and flaw.letter != ruled_out
        and explains(flaw, plea.words, result.weighings))
  }

  var inquiry = Inquiry(plea, ruled_out: ruled_out)
  for load in loads {
    invariant inquiry.plea == plea and inquiry.ruled_out == ruled_out
    invariant explains(truth, plea.words, inquiry.weighings)

    inquiry.weigh(load, truth)
  }

  inquiry
}

fn Round.inquiry(self) -> Inquiry? {
  claim (result is none) == (@baker() is none)
  claim if result is some(inquiry) and @baker() is some(baker) {
    inquiry.plea == baker.plea()
      and inquiry.ruled_out == @ruled_out(baker)
      and inquiry.weighings.map(weighing => weighing.load) == paid_for(baker.plea(), @visit.loads)
      and explains(@truth(baker), baker.plea().words, inquiry.weighings)
      and inquiry.suspects.has(@truth(baker))
  }

  baker = try @baker()
  replay(baker.plea(), @ruled_out(baker), @visit.loads, @truth(baker))
}

// The balance always tells the truth, and the false letter is never cleared.
pub proof fn nothing_misleads(round: Round, baker: Baker, inquiry: Inquiry, load: Load) {
  require round.baker() == baker and round.inquiry() == inquiry
  claim if inquiry.reading(load) is some(seen) {
    seen == true_tilt(baker.plea().words, load, round.truth(baker))
  }

  claim not inquiry.cleared().has(round.truth(baker).letter)
}

// This is none until a letter has been named.
fn Round.finding(self) -> Finding? {
  claim (result is none) == (@visit.named is none or @baker() is none)
  claim if result is some(found) and @baker() is some(baker) and @inquiry() is some(inquiry) {
    found.named == @visit.named
      and found.truth == @truth(baker)
      and (found.verdict == :mistaken) == (found.named != found.truth.letter)
      and (found.verdict == :certain)
        == every flaw in inquiry.suspects { flaw.letter == found.named }
  }

  letter = try @visit.named
  (try @inquiry()).name(letter, @truth(try @baker()))
}

// After a mistake, the suspects are exactly those that fit all that the inspector has been told:
// the plea, this try's tilts, and that the letter which was shown won't be false again.
pub proof fn learns_from_a_mistake(mistaken: Round, retry: Round, baker: Baker, flaw: Flaw) {
  require retry.seed == mistaken.seed and retry.baker() == baker and mistaken.baker() == baker
  require retry.visit.apologies == mistaken.visit.apologies + 1
  claim if mistaken.finding() is some(shown) and retry.inquiry() is some(inquiry) {
    inquiry.suspects.has(flaw)
      == (baker.plea().suspects().has(flaw)
        and explains(flaw, baker.plea().words, inquiry.weighings)
        and flaw.letter != shown.truth.letter)
  }
}

fn Round.has_caught_here(self) -> Bool {
  claim result == (@finding() is some(found) and found.named == found.truth.letter)

  @finding() is some(finding) and finding.verdict != :mistaken
}

// The letters that light the window, one to a pane.
fn Round.caught(self) -> List<Letter> {
  claim result.size == @catches.size + (if @has_caught_here() { 1 } else { 0 })
  claim every stall, earlier in @catches { result[stall] == earlier.letter }
  claim if @has_caught_here() and @baker() is some(baker) { result.last() == @truth(baker).letter }

  var letters = @catches.map(earlier => earlier.letter)
  if @has_caught_here() and @visit.named is some(letter) { letters.push(letter) }
  letters
}

// The present try, as it will be kept. This is none until a letter has been named.
fn Round.named_try(self) -> KeptTry? {
  KeptTry {
    stall: Int(try @baker()),
    apologies: @visit.apologies,
    loads: @visit.loads.map(load => to_marks(load)),
    named: try @visit.named,
  }
}

pub fn Round.scene(self) -> Scene {
  claim result.baker == @baker() and result.inquiry == @inquiry() and result.finding == @finding()
  claim result.caught == @caught() and result.catches == @catches
  claim result.apologies == @visit.apologies and result.crossed_out == @visit.crossed_out

  Scene {
    baker: @baker(),
    inquiry: @inquiry(),
    finding: @finding(),
    apologies: @visit.apologies,
    crossed_out: @visit.crossed_out,
    caught: @caught(),
    catches: @catches,
  }
}

// Until a letter is named, the scene depends on the false letter only through the tilts that were
// paid for. Two rounds with different seeds look the same for as long as those tilts agree, unless
// the apologies that began their tries showed different letters.
pub proof fn keeps_the_secret(one: Round, other: Round, baker: Baker) {
  require one.catches == other.catches and one.visit == other.visit
  require one.baker() == baker and one.visit.named is none
  require one.inquiry() returns _ and other.inquiry() returns _
  require one.ruled_out(baker) == other.ruled_out(baker)
  require every load in paid_for(baker.plea(), one.visit.loads) {
    true_tilt(baker.plea().words, load, one.truth(baker))
      == true_tilt(baker.plea().words, load, other.truth(baker))
  }

  claim identical(one.scene(), other.scene())

  // The two ledgers agree line by line, and a ledger decides the rest of an inquiry.
  if one.inquiry() is some(first) and other.inquiry() is some(second) {
    spec paid = paid_for(baker.plea(), one.visit.loads)
    prove first.weighings.size == paid.size and second.weighings.size == paid.size
    prove every i in 0..paid.size { first.weighings[i] == second.weighings[i] }
    prove one.caught() == other.caught()
  }
}

// Works out again what a try showed, for the casebook.
fn retell(seed: Int, baker: Baker, kept: KeptTry) -> PastTry {
  claim result.number == kept.apologies + 1 and result.named == kept.named
  claim result.false_letter == false_letter(seed, baker, kept.apologies).letter

  claim result.plea == baker.plea()
    and result.ruled_out == shown_letter(seed, baker, kept.apologies)

  // Even in an edited save, no tilt is false.
  claim explains(false_letter(seed, baker, kept.apologies), baker.plea().words, result.weighings)

  (plea, truth) = (baker.plea(), false_letter(seed, baker, kept.apologies))
  ruled_out = shown_letter(seed, baker, kept.apologies)
  loads = kept.loads.map(marks => from_marks(marks))

  // A replay would leave out a repeat, which an older page may have charged for.
  var weighings = loads
    .filter(load => load.size == plea.words.size)
    .map(load => Weighing { load, tilt: tilt(plea.words, load, truth) })
  weighings.truncate(plea.allowed_weighings)

  PastTry {
    number: kept.apologies + 1,
    plea,
    ruled_out,
    weighings,
    named: kept.named,
    false_letter: truth.letter,
    verdict: replay(plea, ruled_out, loads, truth).name(kept.named, truth).verdict,
  }
}

// Every try in which a letter has been named, and that has been kept.
fn Round.finished_tries(self) -> List<KeptTry> {
  if @named_try() is some(kept) { @tries + [kept] } else { @tries }
}

fn Round.tries_at(self, baker: Baker) -> List<KeptTry> {
  @finished_tries().filter(kept => kept.stall == Int(baker))
}

fn Round.confession(self, baker: Baker) -> Confession? {
  letter = try @caught().get(Int(baker))
  is_certain = match @catches.get(Int(baker)) {
    some(caught) => caught.is_certain
    none => @finding()?.verdict == :certain
  }

  Confession { flaw: Flaw { letter, fault: baker.fault }, is_certain, story: baker.story() }
}

// How many tries at this baker's stall have been left behind, whether or not they were kept.
fn Round.tries_behind(self, baker: Baker) -> Int {
  if @catches.get(Int(baker)) is some(caught) { return caught.apologies + 1 }
  if @baker() == baker { @visit.apologies } else { 0 }
}

// Whether the try that came after this many apologies has ended in the naming of a letter.
spec fn is_over(round: Round, baker: Baker, apologies: Int) -> Bool {
  if Int(baker) != round.catches.size { return Int(baker) < round.catches.size }
  apologies < round.visit.apologies
    or (apologies == round.visit.apologies and round.visit.named is not none)
}

pub fn Round.part(self, baker: Baker) -> Part {
  claim result.tries.size == @tries_at(baker).size
  claim every i, kept in @tries_at(baker) { result.tries[i] == retell(@seed, baker, kept) }
  claim every past in result.tries { is_over(self, baker, past.number - 1) }

  // A baker's story and fault are told just when their pane is lit.
  claim (result.confession is not none) == (Int(baker) < @caught().size)
  claim if result.confession is some(told) {
    told.flaw == Flaw { letter: @caught()[Int(baker)], fault: baker.fault }
      and told.story == baker.story()
  }

  kept = @tries_at(baker)
  Part {
    baker,
    unkept: kept.first()?.apologies else @tries_behind(baker),
    tries: kept.map(other => retell(@seed, baker, other)),
    confession: @confession(baker),
  }
}

// Once a letter is named, the baker's part ends with that try, just as its scene shows it. Naming
// leaves only loads that were paid for.
pub proof fn is_written_as_played(round: Round, baker: Baker, inquiry: Inquiry, finding: Finding) {
  require round.baker() == baker and round.inquiry() == inquiry and round.finding() == finding
  require paid_for(baker.plea(), round.visit.loads) == round.visit.loads
  require round.part(baker) returns _
  claim round.part(baker).tries.last() is some(past)
    and past.number == round.visit.apologies + 1
    and past.plea == inquiry.plea
    and past.ruled_out == inquiry.ruled_out
    and past.weighings == inquiry.weighings
    and past.named == finding.named
    and past.false_letter == finding.truth.letter
    and past.verdict == finding.verdict

  if round.named_try() is some(kept) {
    prove round.tries_at(baker).last() == kept
    prove kept.loads.map(marks => from_marks(marks)) == round.visit.loads
    spec past = retell(round.seed, baker, kept)
    prove round.part(baker).tries.last() == past
    prove every load in round.visit.loads { load.size == baker.plea().words.size }
    prove past.weighings.size == inquiry.weighings.size
    prove every i in 0..past.weighings.size { past.weighings[i] == inquiry.weighings[i] }
    prove past.verdict == finding.verdict
  }
}

// What every move claims of the casebook: that it can only add to the end.
spec fn only_adds(before: Round, after: Round) -> Bool {
  (earlier, later) = (before.finished_tries(), after.finished_tries())
  after.seed == before.seed and earlier.size <= later.size and later[..earlier.size] == earlier
}

pub proof fn a_try_never_changes(before: Round, after: Round, baker: Baker) {
  require only_adds(before, after)
  require before.part(baker) returns _ and after.part(baker) returns _
  claim before.part(baker).tries.size <= after.part(baker).tries.size
  claim every i, past in before.part(baker).tries { after.part(baker).tries[i] == past }
}

// The casebook depends on the seed only through the false letters of tries that are over.
pub proof fn the_casebook_keeps_the_secret(one: Round, other: Round, baker: Baker) {
  require one.catches == other.catches and one.visit == other.visit and one.tries == other.tries
  require one.visit.named is none
  require one.part(baker) returns _ and other.part(baker) returns _
  require every apologies: Size {
    if is_over(one, baker, apologies) {
      false_letter(one.seed, baker, apologies) == false_letter(other.seed, baker, apologies)
    }
  }

  claim one.part(baker) == other.part(baker)
}

// Each weight in the casebook is what that pan weighed in that try, and agrees with the tilt.
pub proof fn weights_are_true(round: Round, baker: Baker, part: Part, past: PastTry, at: Size) {
  require round.part(baker) == part and part.tries.has(past) and at < past.weighings.size

  spec weighing = past.weighings[at]
  spec truth = false_letter(round.seed, baker, past.number - 1)
  claim every pan: Place {
    if past.weight_on(at, pan, part.known_fault()) is some(shown) {
      shown == true_weight(baker.plea().words, weighing.load, pan, truth)
    }
  }

  claim if past.weight_on(at, :left, part.known_fault()) is some(left)
      and past.weight_on(at, :right, part.known_fault()) is some(right) {
    (weighing.tilt == :left) == (left > right) and (weighing.tilt == :right) == (right > left)
  }
}

// Until Farrukh or Umm Khalil is caught, a weight is shown only if it would be the same whichever
// way the letter was false. No other weight is held back.
pub proof fn weights_keep_the_secret(
  round: Round,
  baker: Baker,
  past: PastTry,
  at: Size,
  pan: Place,
) {
  require round.part(baker).tries.has(past) and at < past.weighings.size
  require past.weight_on(at, pan, round.part(baker).known_fault()) returns _

  spec is_secret = baker is :farrukh | :umm_khalil and Int(baker) >= round.caught().size
  spec shown = past.weight_on(at, pan, round.part(baker).known_fault())
  spec load = past.weighings[at].load
  claim (shown is none)
    == (is_secret and is_on_pan(baker.plea().words, load, pan, past.false_letter))
  claim if is_secret and shown is some(weight) {
    every fault: Fault {
      weight
        == true_weight(baker.plea().words, load, pan, Flaw { letter: past.false_letter, fault })
    }
  }
}

pub fn Round.weigh(edit self, load: [Place]) {
  spec before = old self
  spec is_accepted = before.visit.named is none
    and before.baker() is some(baker)
    and is_allowed(baker.plea(), paid_for(baker.plea(), before.visit.loads), load)
  claim if is_accepted {
    @visit.loads == before.visit.loads + [load]
  } else {
    identical(self, before)
  }

  claim identical(self, Round { ..before, visit: Visit { ..before.visit, loads: @visit.loads } })
  claim if old @visit.named is not none { identical(self, old self) }
  claim only_adds(before, self)

  inquiry = @inquiry() else return
  if @visit.named is none and inquiry.refusal(load) is none { @visit.loads.push(load) }
}

pub fn Round.toggle_crossed_out(edit self, letter: Letter) {
  spec before = old self
  claim every other: Letter {
    @visit.crossed_out.has(other) == (before.visit.crossed_out.has(other) != (other == letter))
  }

  claim identical(self, Round {
    ..before,
    visit: Visit { ..before.visit, crossed_out: @visit.crossed_out },
  })

  claim only_adds(before, self)

  if @visit.crossed_out.has(letter) {
    @visit.crossed_out.retain(other => other != letter)
  } else {
    @visit.crossed_out.push(letter)
  }
}

// Ends the try, and settles which weighings it has paid for.
pub fn Round.name(edit self, letter: Letter) {
  // A letter that has been named can't be taken back.
  claim if old @visit.named is not none { identical(self, old self) }
  claim if old @visit.named is none {
    identical(self, Round {
      ..old self,
      visit: Visit { ..old @visit, loads: @visit.loads, named: letter },
    })
  }

  // The ledger is as it was, and its loads are all that's kept.
  claim if old @visit.named is none and @baker() is some(baker) {
    paid = paid_for(baker.plea(), old @visit.loads)
    @visit.loads == paid and paid_for(baker.plea(), @visit.loads) == paid
  } else {
    @visit.loads == old @visit.loads
  }

  claim only_adds(old self, self)

  if @visit.named is not none { return }
  if @inquiry() is some(inquiry) {
    proof paid_loads_stay_paid(inquiry.plea, @visit.loads)
    @visit.loads = inquiry.weighings.map(weighing => weighing.load)
  }

  @visit.named = letter
}

// Goes on to the next stall after a catch, or begins this one again after a mistake.
pub fn Round.move_on(edit self) {
  spec before = old self
  claim @seed == before.seed
  claim only_adds(before, self) and @finished_tries() == before.finished_tries()
  claim @catches.size == old @catches.size + (if old @has_caught_here() { 1 } else { 0 })
  claim if before.finding() is none { identical(self, before) }
  claim if before.baker() is some(baker) and before.visit.named is some(named) {
    weighings = before.visit.earlier_weighings + before.visit.loads.size
    if named == before.truth(baker).letter {
      @catches.last() is some(caught)
        and @catches == before.catches + [caught]
        and caught.letter == named
        and caught.weighings == weighings
        and caught.is_certain == (before.finding()?.verdict == :certain)
        and caught.apologies == before.visit.apologies
        and @visit == Visit {}
    } else {
      @catches == before.catches
        and @visit.apologies == before.visit.apologies + 1
        and @visit.earlier_weighings == weighings
        and @visit
          == Visit { apologies: @visit.apologies, earlier_weighings: @visit.earlier_weighings }
    }
  }

  finding = @finding() else return
  kept = @named_try() else return
  weighings = @visit.earlier_weighings + @visit.loads.size
  if finding.verdict == :mistaken {
    @visit = Visit { apologies: @visit.apologies + 1, earlier_weighings: weighings }
    @tries.push(kept)
    return
  }

  caught = Catch {
    letter: finding.named,
    weighings,
    is_certain: finding.verdict == :certain,
    apologies: @visit.apologies,
  }

  self = Round { seed: @seed, catches: @catches + [caught], tries: @tries + [kept] }
}
