// What tests share that needs no page: ways to make a round, and to play it.
import ../bakers { Baker }
import ../balance { Load, Place, Tilt, empty_load, positions_on }
import ../history { PastTry }
import ../inquiry { Inquiry, is_settled }
import ../round { Round, answer_at }
import ../salim/strategy { sure_load }
import ../words { Flaw, Letter, words_of }

pub fn as_letters(text: Str) -> List<Letter> { text.bytes.filter_map(byte => Letter.of(byte)) }

// The first morning on which these are the false letters of this baker's first tries.
pub fn morning_hiding(baker: Baker, letters: Str) -> Int {
  var seed = 1
  while List.filled_by(letters.size, at => answer_at(seed, baker, apologies: at))
      != as_letters(letters) {
    seed += 1
  }

  seed
}

fn guess_past(stalls: Int, seed: Int) -> Round {
  var round = Round { seed }
  for baker in Baker.all[..stalls] {
    round.name(answer_at(seed, baker))
    round.move_on()
  }

  round
}

// The round of an inspector who has guessed right at each earlier stall, and weighed nothing. On
// morning no. 1, the false letters are C, E, E, H, R, I and N.
pub fn arriving_at(baker: Baker, seed: Int = 1) -> Round { guess_past(Int(baker), seed) }

pub fn finished_round() -> Round { guess_past(Baker.all.size, 1) }

// The round as a page with no casebook would have saved it.
pub fn without_casebook(round: Round) -> Round { Round { ..round, tries: [] } }

// Reads a load such as "no one against short", whose first words are the left pan's. Of a word that
// was said twice, it takes the first strip that's still on the counter.
pub fn load_at(baker: Baker, text: Str) -> Load {
  words = baker.plea().words
  (left, some(right)) = text.cut_text(" against ") else panic("a load has two pans")
  var load = empty_load(words)
  for (heap, pan) in [(left, Place.left), (right, Place.right)] {
    for word in words_of(heap) {
      at = positions_on(load, :counter).first_where(position => words[position] == word)
      load[at else panic("the word is on the counter")] = pan
    }
  }

  load
}

// Weighs these loads at the present stall, and names a letter.
pub fn played(take round: Round, loads: [Str], named: Letter) -> Round {
  baker = round.scene().baker else panic("the round isn't over")
  for load in loads { round.weigh(load_at(baker, load)) }
  round.name(named)
  round
}

pub fn last_try(round: Round, baker: Baker) -> PastTry {
  round.part(baker).tries.last() else panic("a letter was named")
}

// Follows the search's advice with each of these as the false letter. They've all tilted the beam
// alike so far, so they get the same advice. Returns how many end in a certain answer.
pub fn count_caught(inquiry: Inquiry, truths: [Flaw]) -> Int {
  if is_settled(inquiry.suspects) {
    return truths.count(
      truth => inquiry.name(inquiry.suspects[0].letter, truth).verdict == :certain
    )
  }

  load = sure_load(inquiry.plea.words, inquiry.suspects, inquiry.weighings_left()) else return 0
  expect inquiry.refusal(load) is none
  Tilt.all.sum(seen => {
    alike = truths.filter(truth => after_weighing(inquiry, load, truth).reading(load) == seen)
    first = alike.first() else return 0
    count_caught(after_weighing(inquiry, load, first), alike)
  })
}

pub fn after_weighing(take inquiry: Inquiry, load: Load, truth: Flaw) -> Inquiry {
  inquiry.weigh(load, truth)
  inquiry
}
