// The sentences in which the page reports on an inquiry.
import ./bakers { Baker }
import ./balance { Load, Place, Tilt }
import ./history { Reason }
import ./inquiry { Inquiry, Verdict, are_too_many, is_settled, letters_of }
import ./salim/hindsight { Doubt }
import ./salim/last_weighing { can_be_told_apart, four_are_too_many, tells_apart }
import ./salim/strategy { sure_load }
import ./words { Fault, Letter }

pub table tilt_phrase(tilt: Tilt) -> Str {
  :left  => "The left pan sinks"
  :level => "The beam stays level"
  :right => "The right pan sinks"
}

pub fn beam_report(inquiry: Inquiry, load: [Place]) -> Text {
  if inquiry.reading(load) is some(seen) { return "{tilt_phrase(seen)}." }
  match inquiry.refusal(load) {
    none => "The beam is pinned until you weigh."
    some(:none_left) => "No weighings are left. Name the letter."
    else => "Put at least one word on each pan."
  }
}

pub fn what_to_find(faults: [Fault]) -> Text {
  ways = faults.map(fault => match fault {
    :hollow => "hollow and weighs nothing"
    :heavy => "heavy and weighs double"
  })

  "One of these letters is {ways.join(", or else is ")}."
}

pub table forecast_heading(tilt: Tilt) -> Str {
  :left  => "If the left sinks, suspect"
  :level => "If it stays level, suspect"
  :right => "If the right sinks, suspect"
}

const send_each_apart = "The last weighing must send each a different way."

// What Salim says to aim for, while several letters are left.
fn aim(inquiry: Inquiry) -> Str {
  // When he asks for such a weighing, there is one, and the balance would take it.
  claim if result == send_each_apart and not is_settled(inquiry.suspects) {
    any load: Load {
      inquiry.refusal(load) is none and tells_apart(inquiry.plea.words, inquiry.suspects, load)
    }
  }

  // And with one weighing left, he asks for it whenever there is one.
  claim if inquiry.weighings_left() == 1
      and can_be_told_apart(inquiry.plea.words, inquiry.suspects) {
    result == send_each_apart
  }

  prove if are_too_many(inquiry.suspects, 1) {
    not can_be_told_apart(inquiry.plea.words, inquiry.suspects)
  } by {
    four_are_too_many(inquiry.plea.words, inquiry.suspects)
  }

  match inquiry.weighings_left() {
    0 => "With no weighings left, you will have to guess."
    left if are_too_many(inquiry.suspects, left) =>
      "That is too many for the weighings left, so we may need luck."
    1 if sure_load(inquiry.plea.words, inquiry.suspects, 1) is not none => send_each_apart
    1 => "I can’t see a sure way from here."
    _ if letters_of(inquiry.suspects).size == 2 => "Look for words that tell them apart."
    else => "Look for words that split them three ways, as evenly as you can."
  }
}

pub fn advice(inquiry: Inquiry) -> Text {
  letters = letters_of(inquiry.suspects)
  if letters is [only] { return "Only {Char(only)} is left. You can name it safely." }
  if inquiry.weighings.is_empty() and inquiry.plea == Baker.yusuf.plea() {
    return "Try ‘father’ against ‘never.’ Six letters should outweigh five, "
      + "unless one of the six is hollow."
  }

  "{letters.size} letters could still be false. {aim(inquiry)}"
}

pub table verdict_phrase(verdict: Verdict) -> Str {
  :certain  => "Proved by the balance"
  :lucky    => "A lucky guess"
  :mistaken => "A mistake"
}

pub table past_tilt(tilt: Tilt) -> Str {
  :left  => "The left pan sank"
  :level => "The beam stayed level"
  :right => "The right pan sank"
}

pub table unseen_tilt(tilt: Tilt) -> Str {
  :left  => "Had the left pan sunk"
  :level => "Had the beam stayed level"
  :right => "Had the right pan sunk"
}

// Ends the sentence that counts or lists a doubt's letters.
pub fn doubt_phrase(doubt: Doubt) -> Text {
  if not doubt.has_too_many() { return ". I can’t see a sure way from there." }
  if doubt.remaining == 0 { return ", too many with no weighings left." }
  ", too many for {doubt.remaining.with_noun("weighing", "weighings")}."
}

pub fn unspent_phrase(unspent: Int) -> Text {
  "{unspent.with_noun("weighing", "weighings")} went unspent."
}

pub fn reason_phrase(named: Letter, reason: Reason) -> Text {
  match reason {
    :shown_by_apology => "The apology just before had shown {Char(named)}."
    :cleared_by(number) => "Weighing {number} had cleared {Char(named)}."
    :still_suspected => "{Char(named)} could still have been false."
    :never_said => "The plea has no {Char(named)}."
  }
}

pub fn unkept_note(tries: Int) -> Text {
  match tries {
    1 => "Try 1 came before the casebook, so its weighings weren’t kept."
    2 => "Tries 1 and 2 came before the casebook, so their weighings weren’t kept."
    else => "Tries 1 to {tries} came before the casebook, so their weighings weren’t kept."
  }
}
