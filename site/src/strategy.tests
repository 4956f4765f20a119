import ./bakers { Baker }
import ./inquiry { Inquiry, Plea }
import ./words { words_of }

// Each inquiry has a different truth, but they've all seen the same so far, so they get the same
// advice. Returns how many end in a certain answer.
fn count_caught(inquiries: [Inquiry]) -> Int {
  first = inquiries.first() else return 0
  if is_settled(first.suspects) {
    return inquiries.count(inquiry => inquiry.name(first.suspects[0].letter).verdict == :certain)
  }

  load = sure_load(first.plea.words, first.suspects, first.weighings_left()) else return 0
  var weighed: List<Inquiry> = copy inquiries
  for edit inquiry in weighed { inquiry.weigh(load) }
  Tilt.all.sum(seen => count_caught(weighed.filter(inquiry => inquiry.reading(load) == seen)))
}

test "every plea is solved in its weighings without luck, whichever letter is false" {
  set_time_limit(120s)
  plea = Baker.all[each(0..Baker.all.size)].plea()
  inquiries = plea.suspects().map(truth => Inquiry(plea, truth))
  expect inquiries.size >= 7
  expect count_caught(inquiries) == inquiries.size
}

fn has_sure_load(said: Str, weighings: Size) -> Bool {
  plea = Plea { words: words_of(said), faults: [:hollow], allowed_weighings: weighings }
  sure_load(plea.words, plea.suspects(), weighings) is not none
}

// M and N only appear together, so no number of weighings tells them apart.
expect not has_sure_load("I bake. Men eat.", 4)
expect not has_sure_load("Here. Sit. Eat. Rest.", 1)
expect has_sure_load("Here. Sit. Eat. Rest.", 2)

test "the opening that the page suggests, father against never, needs no luck afterward" {
  set_time_limit(120s)
  plea = Baker.yusuf.plea()
  load: Load = plea.words.map(word => match word {
    "FATHER" => Place.left
    "NEVER" => Place.right
    else => Place.counter
  })

  for seen in Tilt.all {
    rest = explaining(plea.words, plea.suspects(), load, seen)
    expect is_settled(rest) or sure_load(plea.words, rest, plea.allowed_weighings - 1) is not none
  }
}
