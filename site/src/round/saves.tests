import ../helpers/rounds { arriving_at, last_try, load_at, without_casebook }

expect pack_load([:counter, :left, :right, :counter]) == ".LR."

test "a packed load reads back as that load" (load: Load) {
  expect unpack_load(pack_load(load)) == load
}

test "a save can't keep a try that's still to be played" {
  (stall, apologies, is_read) = each((0, 0, true), (0, 1, false), (1, 0, false))
  kept = json.encode(KeptTry { stall, apologies, loads: [], named: 'A' })
  text = `{"seed":1,"visit":{"apologies":1},"tries":[` + kept + "]}"
  expect (json.try_decode<Round>(text) is not none) == is_read
}

test "a saved load that was never weighed isn't counted in the totals" {
  var round = Round { seed: 1, visit: Visit { loads: [[:left, :right]] } }
  round.name(answer_at(1, :yusuf))
  round.move_on()
  expect round.catches[0].weighings == 0
}

test "an older save's tries are counted, and the one that it was saved in is kept" {
  var round =
    without_casebook(Round { ..arriving_at(:dawud), visit: Visit { apologies: 2, named: 'R' } })
  for _ in 0..2 {
    expect Baker.all.map(baker => round.part(baker).unkept) == [1, 1, 1, 1, 1, 2, 0]
    expect round.part(:dawud).tries.map(past => (past.number, past.verdict)) == [(3, :lucky)]
    round.move_on()
  }
}

test "a repeat that an older page charged for is among a finished try's weighings" {
  visit = Visit {
    loads: ["sit against eat", "eat against sit"].map(load => load_at(:dawud, load)),
    named: 'I',
  }

  past = last_try(without_casebook(Round { ..arriving_at(:dawud), visit }), :dawud)
  expect past.weighings.map(weighing => weighing.tilt) == [:right, :left]
}
