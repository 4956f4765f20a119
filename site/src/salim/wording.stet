// All that Salim says. What to say is decided in advice.stet and hindsight.stet.
import ../balance { Tilt }
import ../inquiry { letters_of }
import ../words { Flaw }
import ./advice { Advice, Aim }
import ./hindsight { Doubt, Haste, Judgment }

pub fn advice_phrase(advice: Advice) -> Text {
  match advice {
    :name(letter) => "Only {Char(letter)} is left. You can name it safely."
    :father_against_never => "Try ‘father’ against ‘never.’ Six letters should outweigh five, "
      + "unless one of the six is hollow."
    :narrow_down(letters, aim) => "{letters} letters could still be false. {aim_phrase(aim)}"
  }
}

table aim_phrase(aim: Aim) -> Str {
  :guess            => "With no weighings left, you will have to guess."
  :too_many         => "That is too many for the weighings left, so we may need luck."
  :last_weighing    => "The last weighing must send each a different way."
  :no_sure_way      => "I can’t see a sure way from here."
  :tell_two_apart   => "Look for words that tell them apart."
  :split_three_ways => "Look for words that split them three ways, as evenly as you can."
}

pub const no_hint_phrase = "I can’t see a sure way from here. We may need luck."

pub table forecast_heading(tilt: Tilt) -> Str {
  :left  => "If the left sinks, suspect"
  :level => "If it stays level, suspect"
  :right => "If the right sinks, suspect"
}

// A remark on a weighing is in pieces, so that its first word can be stressed, and the suspects
// that it lists can be drawn with the slate's marks.
pub data JudgmentPhrase {
  first_word: Text,
  before_list: Text = "",
  listed: List<Flaw> = [],
  ending: Text,
}

// He counts the letters for the tilt that `came`, and lists them for one that didn't.
pub fn judgment_phrase(judgment: Judgment, came: Tilt) -> JudgmentPhrase {
  match judgment {
    :sure => JudgmentPhrase { first_word: "Sure.", ending: " No tilt would have left it to luck." }
    :doubtful(doubt) if doubt.tilt == came => JudgmentPhrase {
      first_word: "Doubtful.",
      ending: " It left {letters_of(doubt.suspects).size} letters{doubt_ending(doubt)}",
    }
    :doubtful(doubt) => JudgmentPhrase {
      first_word: "Doubtful.",
      before_list: " {unseen_tilt(doubt.tilt)}, it would have left ",
      listed: doubt.suspects,
      ending: doubt_ending(doubt),
    }
  }
}

table unseen_tilt(tilt: Tilt) -> Str {
  :left  => "Had the left pan sunk"
  :level => "Had the beam stayed level"
  :right => "Had the right pan sunk"
}

fn doubt_ending(doubt: Doubt) -> Text {
  if not doubt.has_too_many() { return ". I can’t see a sure way from there." }
  if doubt.remaining == 0 { return ", too many with no weighings left." }
  ", too many for {doubt.remaining.with_noun("weighing", "weighings")}."
}

pub fn haste_phrase(haste: Haste) -> Text {
  "{haste.unspent.with_noun("weighing", "weighings")} went unspent."
}
