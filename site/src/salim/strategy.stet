// Finds weighings that are sure to catch the false letter. It sees the suspects, and never the
// truth.
import ../balance { Load, Place, Tilt, compare, empty_load, explaining, is_weighable, true_tilt }
import ../inquiry { is_settled, letters_of, most_letters_for }
import ../words { Flaw, weight }
import ./last_weighing { can_be_told_apart, last_load, tells_apart }

// Trying every load of a long plea would take hours. This many handfuls covers every load of up to
// eight words, and those with one or two words to a pan for the longest plea.
const max_handfuls = 280

// After a wasted weighing, following up every candidate load could freeze the page for a minute.
const max_candidates = 8

// Whether some way of weighing finds the letter in time, whatever the beam does.
pub spec fn is_solvable(words: [Text], suspects: [Flaw], weighings: Int) -> Bool {
  decreases (max(weighings, 0), 1)

  if is_settled(suspects) { return true }
  any load: Load {
    is_weighable(words, load) and needs_no_luck(words, suspects, load, weighings)
  }
}

// Whether the letter can be found in this many weighings, of which this load is the first, whatever
// the beam does.
pub spec fn needs_no_luck(words: [Text], suspects: [Flaw], load: [Place], weighings: Int) -> Bool {
  decreases (max(weighings, 0), 0)

  weighings > 0 and every seen: Tilt {
    is_solvable(words, explaining(words, suspects, load, seen), weighings - 1)
  }
}

// Returns a load after which the letter can still be found without luck, if the search finds one.
pub fn sure_load(words: [Text], suspects: [Flaw], weighings: Int) -> Load? {
  claim if result is some(load) {
    is_weighable(words, load) and needs_no_luck(words, suspects, load, weighings)
  }

  claim if result is not none { is_solvable(words, suspects, weighings) }
  claim if weighings == 1 and result is some(load) { tells_apart(words, suspects, load) }

  // With one weighing left, he never speaks of luck while there's a sure way.
  claim if weighings == 1 { (result is not none) == can_be_told_apart(words, suspects) }

  if weighings <= 0 { return none }
  for load in promising_loads(words, suspects, weighings) {
    is_sure = is_weighable(words, load) and Tilt.all.all(seen => {
      rest = explaining(words, suspects, load, seen)
      is_settled(rest) or sure_load(words, rest, weighings - 1) is not none
    })

    if is_sure { return load }
  }

  if weighings > 1 { return none }

  // The short search went first, since it's quick and its loads have few words.
  last_load(words, suspects)
}

// The rest of this file only proposes loads, so it needs no proof.

// Words for one pan, by position, with what they would weigh under each suspect in turn.
data Handful { positions: List<Int>, weights: List<Int> }

// Returns the smallest handfuls first.
fn handfuls(words: [Text], suspects: [Flaw]) -> List<Handful> {
  var found: List<Handful> = [Handful { positions: [], weights: List.filled(suspects.size, 0) }]
  var next = 0
  while next < found.size and found.size < max_handfuls {
    after_last = (found[next].positions.last() else -1) + 1
    for at in after_last..words.size {
      var larger = copy found[next]
      larger.positions.push(at)
      for i, flaw in suspects { larger.weights[i] += weight(words[at], flaw) }
      found.push(larger)
    }

    next += 1
  }

  found[1..]
}

// The most letters that could be left after weighing these against each other. A letter's suspects
// are always side by side.
fn worst_case(suspects: [Flaw], left: Handful, right: Handful) -> Int {
  var counts = [0; 3], latest = [u8(0); 3]
  for i, flaw in suspects {
    outcome = Int(compare(left.weights[i], right.weights[i]))
    if latest[outcome] != flaw.letter { counts[outcome] += 1 }
    latest[outcome] = flaw.letter
  }

  max(counts[0], max(counts[1], counts[2]))
}

// The most suspects that could be left. It's the better guide where a letter may be false either
// way.
fn largest_group(left: Handful, right: Handful) -> Int {
  var counts = [0; 3]
  for i, left_weight in left.weights { counts[Int(compare(left_weight, right.weights[i]))] += 1 }
  max(counts[0], max(counts[1], counts[2]))
}

data Split { load: Load, largest_group: Int, word_count: Int }

// Returns loads for the few most even ways to split the suspects, each with as few words as will
// do.
fn promising_loads(words: [Text], suspects: [Flaw], weighings: Int) -> List<Load> {
  // Whatever the beam does, a load has to clear a letter, and not leave too many for the later
  // ones.
  most_letters = min(most_letters_for(weighings - 1), letters_of(suspects).size - 1)
  choices = handfuls(words, suspects)
  var splits = Map<Int, Split>()
  for i, right in choices {
    for left in choices[..i] {
      worst = worst_case(suspects, left, right)
      if worst > most_letters or left.positions.any(at => right.positions.has(at)) { continue }
      key = outcomes_key(left, right)
      word_count = left.positions.size + right.positions.size
      if splits.get(key) is some(known) and known.word_count <= word_count { continue }
      splits[key] = Split {
        load: load_of(words, left, right),
        largest_group: largest_group(left, right),
        word_count,
      }
    }
  }

  var best = splits.values().sorted_by(split => (split.largest_group, split.word_count))
  best.truncate(max_candidates)
  best.map(split => split.load)
}

// Packs the tilt under each suspect into the digits of a number, in base three.
fn outcomes_key(left: Handful, right: Handful) -> Int {
  var key = 0
  for i, left_weight in left.weights { key = key * 3 + Int(compare(left_weight, right.weights[i])) }
  key
}

fn load_of(words: [Text], left: Handful, right: Handful) -> Load {
  var load = empty_load(words)
  for at in left.positions { load[at] = :left }
  for at in right.positions { load[at] = :right }
  load
}
