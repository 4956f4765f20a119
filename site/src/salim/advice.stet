// What Salim decides at a stall. He goes by the inquiry alone, which doesn't hold the false letter.
import ../bakers { Baker }
import ../balance { Load }
import ../inquiry { Inquiry, are_too_many, is_settled, letters_of }
import ../words { Letter }
import ./last_weighing { can_be_told_apart, four_are_too_many, tells_apart }
import ./strategy { sure_load }

pub type Advice = name(Letter) | father_against_never | narrow_down(letters: Int, aim: Aim)

// What to aim for while several letters are left.
pub type Aim = guess | too_many | last_weighing | no_sure_way | tell_two_apart | split_three_ways

pub fn advise(inquiry: Inquiry) -> Advice {
  letters = letters_of(inquiry.suspects)
  if letters is [only] { return :name(only) }
  if inquiry.weighings.is_empty() and inquiry.plea == Baker.yusuf.plea() {
    return :father_against_never
  }

  :narrow_down(letters: letters.size, aim: aim_for(inquiry))
}

fn aim_for(inquiry: Inquiry) -> Aim {
  // When he asks for a last weighing, there is one, and the balance would take it.
  claim if result == :last_weighing and not is_settled(inquiry.suspects) {
    any load: Load {
      inquiry.refusal(load) is none and tells_apart(inquiry.plea.words, inquiry.suspects, load)
    }
  }

  // And with one weighing left, he asks for it whenever there is one.
  claim if inquiry.weighings_left() == 1
      and can_be_told_apart(inquiry.plea.words, inquiry.suspects) {
    result == :last_weighing
  }

  prove if are_too_many(inquiry.suspects, 1) {
    not can_be_told_apart(inquiry.plea.words, inquiry.suspects)
  } by {
    four_are_too_many(inquiry.plea.words, inquiry.suspects)
  }

  match inquiry.weighings_left() {
    0 => :guess
    left if are_too_many(inquiry.suspects, left) => :too_many
    1 if hint(inquiry) is not none => :last_weighing
    1 => :no_sure_way
    _ if letters_of(inquiry.suspects).size == 2 => :tell_two_apart
    else => :split_three_ways
  }
}

// Whether he offers to load the pans.
pub fn offers_a_hint(inquiry: Inquiry) -> Bool {
  inquiry.weighings_left() > 0 and not is_settled(inquiry.suspects)
}

// What he puts on the pans, if he can see a sure way.
pub fn hint(inquiry: Inquiry) -> Load? {
  sure_load(inquiry.plea.words, inquiry.suspects, inquiry.weighings_left())
}
