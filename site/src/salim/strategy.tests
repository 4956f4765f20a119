import ../bakers { Baker }
import ../helpers/rounds { after_weighing, count_caught, load_at }
import ../inquiry { Inquiry, Plea }
import ../words { words_of }

test "every plea is solved in its weighings without luck, whichever letter is false" {
  set_time_limit(120s)
  stall = each(0..Baker.all.size)
  plea = Baker.all[stall].plea()

  // These are each plea's letters, counted twice where they may be false either way.
  expect plea.suspects().size == [19, 22, 14, 16, 24, 7, 18][stall]
  expect count_caught(Inquiry(plea), plea.suspects()) == plea.suspects().size
}

test "every plea is solved without luck after a mistake, whichever letter that showed" {
  set_time_limit(300s)
  plea = Baker.all[each(0..Baker.all.size)].plea()
  for shown in letters_of(plea.suspects()) {
    truths = plea.suspects().filter(flaw => flaw.letter != shown)
    expect count_caught(Inquiry(plea, ruled_out: shown), truths) == truths.size
  }
}

fn has_sure_load(said: Str, weighings: Size) -> Bool {
  plea = Plea { words: words_of(said), faults: [:hollow], allowed_weighings: weighings }
  sure_load(plea.words, plea.suspects(), weighings) is not none
}

// M and N only appear together, so no number of weighings tells them apart.
expect not has_sure_load("I bake. Men eat.", 4)
expect not has_sure_load("Here. Sit. Eat. Rest.", 1)
expect has_sure_load("Here. Sit. Eat. Rest.", 2)

test "the opening that the page suggests, father against never, needs no luck afterward" {
  set_time_limit(120s)
  plea = Baker.yusuf.plea()
  load = load_at(:yusuf, "father against never")
  for seen in Tilt.all {
    rest = explaining(plea.words, plea.suspects(), load, seen)
    expect is_settled(rest) or sure_load(plea.words, rest, plea.allowed_weighings - 1) is not none
  }
}

// A load of the last baker's seven words, of which Dawud takes the first four.
type Places = [Place; 7]

test "after any opening, the balance accepts a hint, and hints end in certainty" (
  places: Places,
  pick: u8,
) {
  plea = each(Baker.dawud, Baker.umm_khalil).plea()
  truth = plea.suspects()[Int(pick) % plea.suspects().size]
  inquiry = after_weighing(Inquiry(plea), places[..plea.words.size], truth)
  if sure_load(plea.words, inquiry.suspects, inquiry.weighings_left()) is not none {
    expect count_caught(inquiry, inquiry.suspects) == inquiry.suspects.size
  }
}
