// What Salim makes of a try that's over. He judges each weighing by what was known before it.
import ../balance { Load, Tilt, explaining }
import ../history { PastTry }
import ../inquiry { are_too_many, is_settled, letters_of }
import ../words { Flaw }
import ./last_weighing { can_be_told_apart }
import ./strategy { is_solvable, needs_no_luck, sure_load }

// A tilt that loses his way, with the suspects and weighings that it leaves.
pub data Doubt { tilt: Tilt, suspects: List<Flaw>, remaining: Size, instead: Load? }

pub type Judgment = sure | doubtful(Doubt)

// A letter was named too soon.
pub data Haste { unspent: Size, instead: Load? }

// A tilt that couldn't have come leaves no suspects, and so counts as settled.
fn sees_a_way(words: [Text], suspects: [Flaw], weighings: Size) -> Bool {
  claim if result { is_solvable(words, suspects, weighings) }

  is_settled(suspects) or sure_load(words, suspects, weighings) is not none
}

// Judges the weighing at this position, counting from 0.
pub fn judge(past: PastTry, at: Size) -> Judgment {
  require at < past.weighings.size
  spec known = past.left_after(at)
  spec in_hand = past.plea.allowed_weighings - at
  spec weighed = past.weighings[at].load
  claim if result == :sure { needs_no_luck(past.plea.words, known, weighed, in_hand) }
  claim if result is :doubtful(doubt) and doubt.instead is some(load) {
    needs_no_luck(past.plea.words, known, load, in_hand)
  }

  // A doubt is about a tilt that could have come, and would have left several letters.
  claim if result is :doubtful(doubt) {
    doubt.suspects == explaining(past.plea.words, known, weighed, doubt.tilt)
      and doubt.remaining == in_hand - 1
      and not is_settled(doubt.suspects)
      and sure_load(past.plea.words, doubt.suspects, doubt.remaining) is none
  }

  // With one weighing to come, there really was no sure way from there.
  claim if result is :doubtful(doubt) and doubt.remaining == 1 {
    not can_be_told_apart(past.plea.words, doubt.suspects)
  }

  (words, weighing) = (past.plea.words, past.weighings[at])
  before = past.left_after(at)
  remaining = past.plea.allowed_weighings - at - 1
  leaves = Tilt.all.map(seen => explaining(words, before, weighing.load, seen))

  // The sort is stable, so a tie goes to left, then level, then right.
  in_order =
    Tilt.all.sorted_by(seen => (seen != weighing.tilt, -letters_of(leaves[Int(seen)]).size))
  for tilt in in_order {
    suspects = leaves[Int(tilt)]
    if sees_a_way(words, suspects, remaining) { continue }
    instead = sure_load(words, before, remaining + 1)
    return :doubtful(Doubt { tilt, suspects, remaining, instead })
  }

  :sure
}

pub fn Doubt.has_too_many(self) -> Bool { are_too_many(@suspects, @remaining) }

pub fn haste(past: PastTry) -> Haste? {
  spec known = past.left_after(past.weighings.size)
  spec in_hand = past.plea.allowed_weighings - past.weighings.size
  claim (result is not none) == (in_hand > 0 and not is_settled(known))
  claim if result is some(hasty) { hasty.unspent == in_hand }
  claim if result?.instead is some(load) { needs_no_luck(past.plea.words, known, load, in_hand) }

  suspects = past.left_after(past.weighings.size)
  unspent = past.plea.allowed_weighings - past.weighings.size
  if unspent == 0 or is_settled(suspects) { return none }
  Haste { unspent, instead: sure_load(past.plea.words, suspects, unspent) }
}
