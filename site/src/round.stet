// A morning's round of the market. It records what the inspector did, and the rest is worked out
// from that, so a saved round holds neither the answer nor a reading that could be false.
import json { Json }
import random
import ./bakers { Baker }
import ./balance { Load, Place }
import ./inquiry { Finding, Inquiry }
import ./words { Flaw, Letter, letters_in }

pub data Catch is Json { letter: Letter, weighings: Size, is_certain: Bool, apologies: Size }

// What has happened so far at the stall where the inspector stands.
pub data Visit is Json {
  apologies: Size = 0,
  loads: List<Load> = [],
  crossed_out: List<Letter> = [],
  named: Letter? = none,
}

// `catches` has one entry for each stall that has been left behind.
pub data Round is Json { seed: Int, catches: List<Catch> = [], visit: Visit = Visit {} }
  where catches.size <= Baker.all.size

fn shuffled_letters(seed: Int, baker: Baker) -> List<Letter> {
  claim is_permutation(result, letters_in(baker.plea().words))

  var letters = letters_in(baker.plea().words)
  var rng = random.stream(seed, Int(baker))
  rng.shuffle(edit letters)
  letters
}

// A mistake shows the answer, so each new try at a stall takes the next letter of a shuffle.
pub fn false_letter(seed: Int, baker: Baker, apologies: Size) -> Flaw {
  claim baker.plea().suspects().has(result)
  claim result.fault == baker.fault

  letters = shuffled_letters(seed, baker)
  Flaw { letter: letters[apologies % letters.size], fault: baker.fault }
}

// The answer that a mistake has shown is never the next try's. That every plea has a second letter
// is only tested.
pub proof fn a_mistake_changes_the_letter(seed: Int, baker: Baker, before: Size, after: Size) {
  require after == before + 1 and letters_in(baker.plea().words).size >= 2
  claim false_letter(seed, baker, after).letter != false_letter(seed, baker, before).letter
}

// This is none once the round is over.
pub fn Round.baker(self) -> Baker? { Baker.all.get(@catches.size) }

pub fn Round.inquiry(self) -> Inquiry? {
  baker = try @baker()
  var inquiry = Inquiry(baker.plea(), false_letter(@seed, baker, @visit.apologies))
  for load in @visit.loads { inquiry.weigh(load) }
  inquiry
}

// This is none until a letter has been named.
pub fn Round.finding(self) -> Finding? {
  letter = try @visit.named
  (try @inquiry()).name(letter)
}

pub fn Round.has_caught_here(self) -> Bool {
  claim result == (@finding() is some(found) and found.named == found.truth.letter)

  @finding() is some(finding) and finding.verdict != :mistaken
}

// The letters that light the window, one to a pane.
pub fn Round.caught(self) -> List<Letter> {
  claim result.size == @catches.size + (if @has_caught_here() { 1 } else { 0 })

  var letters = @catches.map(earlier => earlier.letter)
  if @has_caught_here() and @visit.named is some(letter) { letters.push(letter) }
  letters
}

pub fn Round.weigh(edit self, load: [Place]) {
  claim if old @visit.named is not none { identical(self, old self) }

  inquiry = @inquiry() else return
  if @visit.named is none and inquiry.refusal(load) is none { @visit.loads.push(load) }
}

pub fn Round.toggle_crossed_out(edit self, letter: Letter) {
  if @visit.crossed_out.has(letter) {
    @visit.crossed_out.retain(other => other != letter)
  } else {
    @visit.crossed_out.push(letter)
  }
}

pub fn Round.name(edit self, letter: Letter) {
  // A letter that has been named can't be taken back.
  claim if old @visit.named is not none { identical(self, old self) }

  if @visit.named is none { @visit.named = letter }
}

// Goes on to the next stall after a catch, or begins this one again after a mistake.
pub fn Round.move_on(edit self) {
  claim @catches.size == old @catches.size + (if old @has_caught_here() { 1 } else { 0 })

  finding = @finding() else return
  if finding.verdict == :mistaken {
    @visit = Visit { apologies: @visit.apologies + 1 }
    return
  }

  caught = Catch {
    letter: finding.named,
    weighings: @visit.loads.size,
    is_certain: finding.verdict == :certain,
    apologies: @visit.apologies,
  }

  self = Round { seed: @seed, catches: @catches + [caught] }
}
