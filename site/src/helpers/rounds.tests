// What tests share that needs no page: ways to make a round, and to play it.
import ../bakers { Baker }
import ../balance { Load, Tilt, from_marks }
import ../history { PastTry }
import ../inquiry { Inquiry, is_settled }
import ../round { Catch, Round }
import ../strategy { sure_load }
import ../words { Flaw, Letter }

pub fn as_letters(text: Str) -> List<Letter> { text.bytes.filter_map(byte => Letter.of(byte)) }

// Morning no. 1 at this baker's stall, as a page with no casebook saved it.
pub fn arriving_at(baker: Baker) -> Round {
  catches = "CEEHRIN"[..Int(baker)].bytes.map(letter => Catch {
    letter,
    weighings: 0,
    is_certain: false,
    apologies: 0,
  })

  Round { seed: 1, catches }
}

// Weighs the loads that have these marks, and names a letter.
pub fn played(take round: Round, loads: Str, named: Letter) -> Round {
  for marks in loads.words() { round.weigh(from_marks(marks)) }
  round.name(named)
  round
}

pub fn last_try(round: Round, baker: Baker) -> PastTry {
  round.part(baker).tries.last() else panic("a letter was named")
}

// Follows the search's advice with each of these as the false letter. They've all tilted the beam
// alike so far, so they get the same advice. Returns how many end in a certain answer.
pub fn count_caught(inquiry: Inquiry, truths: [Flaw]) -> Int {
  if is_settled(inquiry.suspects) {
    return truths.count(
      truth => inquiry.name(inquiry.suspects[0].letter, truth).verdict == :certain
    )
  }

  load = sure_load(inquiry.plea.words, inquiry.suspects, inquiry.weighings_left()) else return 0
  expect inquiry.refusal(load) is none
  Tilt.all.sum(seen => {
    alike = truths.filter(truth => after_weighing(inquiry, load, truth).reading(load) == seen)
    first = alike.first() else return 0
    count_caught(after_weighing(inquiry, load, first), alike)
  })
}

pub fn after_weighing(take inquiry: Inquiry, load: Load, truth: Flaw) -> Inquiry {
  inquiry.weigh(load, truth)
  inquiry
}
