import ../balance { empty_load }
import ../helpers/rounds { load_at }

fn Round.answer(self) -> Letter {
  false_letter(@seed, @baker() else panic("the round is over"), @visit.apologies).letter
}

test "each catch lights one pane, and seven end the round" (seed: Int) {
  var round = Round { seed }
  for stall in 0..7 {
    round.move_on()
    expect round.caught().size == stall
    round.name(round.answer())
    expect round.caught().size == stall + 1
    round.move_on()
  }

  expect round.baker() is none and round.caught().size == 7
}

test "a mistake lights nothing, and the stall begins again" {
  var round = Round { seed: 1 }
  load = load_at(:yusuf, "my against father")
  round.weigh(load)
  round.weigh(load)
  expect round.visit.loads.size == 1
  round.name('Z')
  round.name(round.answer())
  expect round.finding()?.verdict == :mistaken and round.caught().size == 0
  round.move_on()
  expect round == Round {
    seed: 1,
    visit: Visit { apologies: 1, earlier_weighings: 1 },
    tries: [KeptTry { stall: 0, apologies: 0, loads: ["LR" + ".".repeat(21)], named: 'Z' }],
  }
}

test "each try is kept as the inspector moves on, and not before a letter is named" {
  var round = Round { seed: 1 }
  for letter in "FZ".bytes {
    round.move_on()
    round.name(letter)
    round.move_on()
  }

  for _ in 0..2 {
    round.name(round.answer())
    round.move_on()
  }

  expect round.tries.map(kept => (kept.stall, kept.apologies)) == [(0, 0), (0, 1), (0, 2), (1, 0)]
  expect round.tries.map(kept => kept.named) == ['F', 'Z', answer_at(1, :yusuf, apologies: 2), 'E']
}

// How often the inspector presses Weigh, which may be more often than the stall allows.
type Presses = Int where 0 <= it <= 6
data Try { presses: Presses, is_right: Bool }

test "the catches add up to every weighing and apology of the round" (seed: Int, tries: [Try; 9]) {
  var round = Round { seed }, weighings = 0, apologies = 0
  for attempt in tries[..] + List.filled(7, Try { presses: 1, is_right: true }) {
    baker = round.baker() else break
    for press in 0..attempt.presses {
      var load = empty_load(baker.plea().words)
      load[0] = :left
      load[(press + 1) % load.size] = :right
      round.weigh(load)
    }

    weighings += (round.inquiry() else panic("a stall has an inquiry")).weighings.size
    if not attempt.is_right { apologies += 1 }
    round.name(if attempt.is_right { round.answer() } else { 'Z' })
    round.move_on()
  }

  expect round.catches.sum(caught => caught.weighings) == weighings
  expect round.catches.sum(caught => caught.apologies) == apologies
}
