import ../bakers { Baker }
import ../balance { Place }
import ../helpers/rounds { arriving_at, count_caught, last_try, played }
import ../inquiry { Inquiry }
import ../round { Round, Visit }

fn suspected(suspects: [Flaw]) -> Text {
  letters_of(suspects).map(letter => "{Char(letter)}").join("")
}

fn offer(instead: Load?) -> Str {
  if instead is none { "no load" } else { "a load" }
}

// What Salim decides about a first try of morning no. 1, in brief.
fn judgments(baker: Baker, loads: [Str]) -> Text {
  past = last_try(played(arriving_at(baker), loads, 'E'), baker)
  var said = List.filled_by(past.weighings.size, at => match judge(past, at) {
    :sure => "sure"
    :doubtful(doubt) => {
      many = if doubt.has_too_many() { "too many" } else { "no way" }
      "{doubt.tilt.name} {suspected(doubt.suspects)}, {many}, {offer(doubt.instead)}"
    }
  })

  if haste(past) is some(it) { said.push("{it.unspent} unspent, {offer(it.instead)}") }
  said.join("; ")
}

test judgments {
  :dawud, ["sit against eat", "eat against rest"]   => "sure; sure"
  :dawud, ["here against eat", "here against rest"] => "left AIST, too many, a load; level AI, too many, no load"
  :dawud, []                                        => "2 unspent, a load"
  :dawud, ["sit against eat"]                       => "sure; 1 unspent, a load"
  :zaynab, ["is against she", "mind against well"]  => "right ADGILMNORSTW, too many, a load; sure"
  :umm_khalil, ["no against one", "goes against here"] =>
    "right EGHMNORST, no way, a load; level MNT, no way, no load; 1 unspent, no load"
}

// A weighing is sure if every tilt leaves one letter, or a sure way that Salim can see. Otherwise
// he gives a tilt that doesn't: the one that came, or else the first that leaves most letters. This
// model goes by the inquiry as it stood before the weighing.
fn plain_judgment(inquiry: Inquiry, load: Load, came: Tilt) -> Judgment {
  words = inquiry.plea.words
  remaining = inquiry.weighings_left() - 1
  var worst: Doubt? = none
  for tilt in [Tilt.left, Tilt.level, Tilt.right] {
    suspects = explaining(words, inquiry.suspects, load, tilt)
    letters = suspected(suspects).size
    if letters <= 1 or sure_load(words, suspects, remaining) is not none { continue }
    instead = sure_load(words, inquiry.suspects, inquiry.weighings_left())
    doubt = Doubt { tilt, suspects, remaining, instead }
    if tilt == came { return :doubtful(doubt) }
    if letters > (worst.map(other => suspected(other.suspects).size) else 0) { worst = doubt }
  }

  if worst is some(doubt) { :doubtful(doubt) } else { :sure }
}

// Whichever suspect is false, this load and then Salim's button end in a certain answer.
fn expect_no_luck(inquiry: Inquiry, load: Load) {
  expect inquiry.refusal(load) is none
  for truth in inquiry.suspects {
    var after = copy inquiry
    after.weigh(load, truth)
    expect count_caught(after, [truth]) == 1
  }
}

// Each load is of the last baker's seven words, of which Dawud takes the first four.
test "Salim judges by the plain rule, and what he calls sure or shows needs no luck" (
  seed: Int,
  apologies: u8,
  loads: [[Place; 7]; 4],
) {
  set_time_limit(120s)
  baker = each(Baker.dawud, Baker.umm_khalil)
  var round = Round { ..arriving_at(baker, seed: seed), visit: Visit { apologies } }
  var stages = List<Inquiry>()
  for load in loads {
    before = round.scene().inquiry else panic("a stall has an inquiry")
    round.weigh(load[..before.plea.words.size])
    if round.scene().inquiry != before { stages.push(before) }
  }

  round.name('E')
  past = last_try(round, baker)
  for at, inquiry in stages {
    (load, judgment) = (past.weighings[at].load, judge(past, at))
    expect judgment == plain_judgment(inquiry, load, past.weighings[at].tilt)
    match judgment {
      :sure => expect_no_luck(inquiry, load)
      :doubtful(doubt) => {
        expect doubt.has_too_many() == (suspected(doubt.suspects).size > [1, 3, 9][doubt.remaining])
        if doubt.instead is some(instead) { expect_no_luck(inquiry, instead) }
      }
    }
  }

  last = round.scene().inquiry else panic("a stall has an inquiry")
  is_hasty = last.weighings_left() > 0 and suspected(last.suspects).size > 1
  expect haste(past)?.unspent == if is_hasty { last.weighings_left() } else { none }
  if haste(past)?.instead is some(instead) { expect_no_luck(last, instead) }
}
