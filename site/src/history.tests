import ./balance { Load, Place, compare, empty_load, positions_on }
import ./helpers/rounds { arriving_at, as_letters, last_try, played }
import ./inquiry { letters_of }
import ./round { Catch, Round, Visit, answer_at }

// Dawud's false letters are I, H and R.
test "a try has its paid weighings, and the letters that each left" {
  past = last_try(
    played(arriving_at(:dawud), ["sit against eat", "eat against sit", "eat against rest"], 'I'),
    :dawud,
  )
  expect past.weighings.map(weighing => weighing.tilt) == [:right, :right]
  expect [0, 1, 2].map(count => letters_of(past.left_after(count)))
    == [as_letters("AEHIRST"), as_letters("IS"), as_letters("I")]
  expect (past.number, past.false_letter, past.verdict) == (1, 'I', :certain)
}

fn reason_at_dawuds(apologies: Size, loads: [Str], named: Letter) -> Reason {
  round = Round { ..arriving_at(:dawud), visit: Visit { apologies } }
  last_try(played(round, loads, named), :dawud).reason()
}

test reason_at_dawuds {
  0, ["sit against eat", "eat against rest"], 'E' => :cleared_by(1)
  0, ["sit against eat", "eat against rest"], 'S' => :cleared_by(2)
  0, ["sit against eat"], 'S'                     => :still_suspected
  0, [], 'A'                                      => :still_suspected
  1, [], 'I'                                      => :shown_by_apology
  1, ["sit against eat"], 'I'                     => :shown_by_apology
  2, ["sit against eat"], 'I'                     => :cleared_by(1)
  0, ["sit against eat"], 'Z'                     => :never_said
}

// The weights of a baker's first try, with the left pan's before the right's.
fn first_weights(round: Round, baker: Baker) -> List<Int?> {
  part = round.part(baker)
  var weights = List<Int?>()
  for at in 0..part.tries[0].weighings.size {
    for pan in [Place.left, Place.right] {
      weights.push(part.tries[0].weight_on(at, pan, part.known_fault()))
    }
  }

  weights
}

test "a pan is weighed by its try's false letter, and not by the one named or a later one" {
  var round = played(arriving_at(:dawud), ["sit against eat", "here against rest"], 'E')
  expect first_weights(round, :dawud) == [2, 3, 4, 4]
  round.move_on()
  expect first_weights(played(round, ["here against rest"], 'H'), :dawud) == [2, 3, 4, 4]
}

// Her first false letter is N.
test "the weights that would tell the last baker's secret wait until she's caught" {
  var round = played(arriving_at(:umm_khalil), ["no against go", "home against one"], 'T')
  expect first_weights(round, :umm_khalil) == [none, 2, 4, none]
  round.move_on()
  expect first_weights(round, :umm_khalil) == [none, 2, 4, none]
  round.name(answer_at(1, :umm_khalil, apologies: 1))
  expect first_weights(round, :umm_khalil) == [3, 2, 4, 4]
}

// The model counts the letters on a pan, and then allows for the false ones.
test "any weight is its pan's, fits the tilt, and is held back only for the secret" (
  seed: Int,
  baker: Baker,
  places: [Place; 23],
  apologies: u8,
  is_caught: Bool,
) {
  words = baker.plea().words
  var load = places[..words.size].map(place => place)
  (load[0], load[1]) = (:left, :right)
  answer = answer_at(seed, baker, apologies: apologies)
  var round = Round { ..arriving_at(baker, seed: seed), visit: Visit { apologies } }
  round.weigh(load)
  round.name(if is_caught { answer } else { 'Z' })

  is_secret = not is_caught and baker is :farrukh | :umm_khalil
  expected = [Place.left, Place.right].map(pan => {
    letters = positions_on(load, pan).map(at => words[at]).join("")
    false_ones = letters.bytes.count(letter => letter == answer)
    if is_secret and false_ones > 0 { return none }
    some(if baker == :umm_khalil { letters.size + false_ones } else { letters.size - false_ones })
  })

  weights = first_weights(round, baker)
  expect weights == expected
  if weights is [some(left), some(right)] {
    expect compare(left, right) == last_try(round, baker).weighings[0].tilt
  }
}

type Move = weigh(left: u8, right: u8) | name(pick: u8) | name_rightly | move_on | cross_out

// The model is a diary of what each try's scene showed, written as it's played.
test "the casebook has every try as it was shown, and nothing more" (seed: Int, moves: [Move; 40]) {
  set_time_limit(120s)
  var round = Round { seed }, diary = List<(Baker, PastTry)>()
  var slates = List<List<Flaw>>()
  for move in moves {
    scene = round.scene()
    (some(baker), some(inquiry)) = (scene.baker, scene.inquiry) else break
    if inquiry.weighings.size == slates.size { slates.push(inquiry.suspects) }
    match move {
      :weigh(left, right) => {
        var load = empty_load(inquiry.plea.words)
        load[Int(left) % load.size] = :left
        load[Int(right) % load.size] = :right
        round.weigh(load)
      }
      :name(pick) => round.name('A' + pick % 26)
      :name_rightly => round.name(answer_at(seed, baker, apologies: scene.apologies))
      :move_on => round.move_on()
      :cross_out => round.toggle_crossed_out('E')
    }

    if scene.finding is none and round.scene().finding is some(finding) {
      past = PastTry {
        number: diary.count(((other, _)) => other == baker) + 1,
        plea: inquiry.plea,
        ruled_out: inquiry.ruled_out,
        weighings: inquiry.weighings,
        named: finding.named,
        false_letter: finding.truth.letter,
        verdict: finding.verdict,
      }

      for count, slate in slates { expect past.left_after(count) == slate }
      diary.push((baker, past))
    }

    if scene.finding is not none and move is :move_on { slates.clear() }
    for other in Baker.all[..min(Int(baker) + 2, 7)] {
      part = round.part(other)
      expect part.tries == diary.filter(entry => entry.0 == other).map(entry => entry.1)
      expect part.unkept == 0
      caught = part.tries.first_where(past => past.verdict != :mistaken)
      expect part.confession.map(it => (it.flaw.letter, it.is_certain))
        == caught.map(past => (past.named, past.verdict == :certain))
    }
  }
}
