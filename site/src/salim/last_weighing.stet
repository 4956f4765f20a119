// The search for a last weighing, which misses none.
import ../balance { Load, Place, Tilt, compare, is_weighable, true_tilt, true_weight }
import ../inquiry { are_too_many, letters_of }
import ../words { Flaw, Letter, letter_weight, weight }

// Whether no two of the suspects' letters could tilt the beam the same way.
pub spec fn tells_apart(words: [Text], suspects: [Flaw], load: [Place]) -> Bool {
  every a in suspects {
    every b in suspects {
      a.letter == b.letter or true_tilt(words, load, a) != true_tilt(words, load, b)
    }
  }
}

// Whether there's a sure last weighing, with however many words.
pub spec fn can_be_told_apart(words: [Text], suspects: [Flaw]) -> Bool {
  any load: Load {
    is_weighable(words, load) and tells_apart(words, suspects, load)
  }
}

// Returns a load that tells the suspects' letters apart, if there is one.
pub fn last_load(words: [Text], suspects: [Flaw]) -> Load? {
  claim if result is some(load) {
    is_weighable(words, load) and tells_apart(words, suspects, load)
  }

  claim (result is not none) == can_be_told_apart(words, suspects)

  if are_too_many(suspects, 1) {
    proof four_are_too_many(words, suspects)
    return none
  }

  leans = suspects.map(flaw => Lean { flaw, so_far: 0, unplaced: total_weight(words, flaw) })
  place_words(words, leans, false, false)
}

fn total_weight(words: [Text], flaw: Flaw) -> Int {
  claim result == whole_weight(words, flaw)

  var total = 0
  for word in words { total += weight(word, flaw) }
  total
}

// Under one suspect, how far the left pan outweighs the right, and what the other words weigh.
data Lean { flaw: Flaw, so_far: Int, unplaced: Int }

fn Lean.after(self, word: Str, place: Place) -> Lean {
  claim result.flaw == @flaw and result.unplaced == @unplaced - word_weight(word, @flaw)
  claim result.so_far == @so_far + pull_of(word_weight(word, @flaw), place)

  amount = weight(word, @flaw)
  pull = match place {
    :counter => 0
    :left => amount
    :right => -amount
  }

  Lean { flaw: @flaw, so_far: @so_far + pull, unplaced: @unplaced - amount }
}

// Whether the beam will tilt as it does now, wherever the other words go.
fn Lean.is_bound(self) -> Bool {
  @unplaced == 0 or @so_far > @unplaced or @so_far < -@unplaced
}

fn Lean.tilt(self) -> Tilt { compare(@so_far, 0) }

// Whether two letters are already bound to tilt the beam the same way.
fn is_hopeless(leans: [Lean]) -> Bool {
  claim result == any a in leans {
    any b in leans {
      a.flaw.letter != b.flaw.letter and a.is_bound() and b.is_bound() and a.tilt() == b.tilt()
    }
  }

  for a in leans {
    if not a.is_bound() { continue }
    for b in leans {
      if b.flaw.letter != a.flaw.letter and b.is_bound() and b.tilt() == a.tilt() { return true }
    }
  }

  false
}

// Tries each place for each word, from the last to the first, until the letters are told apart.
fn place_words(words: [Text], leans: [Lean], has_left: Bool, has_right: Bool) -> Load? {
  proved require every lean in leans { lean.unplaced == whole_weight(words, lean.flaw) }
  claim if result is some(load) { completes(words, load, leans, has_left, has_right) }
  claim if result is none {
    every load: Load { not completes(words, load, leans, has_left, has_right) }
  }

  if is_hopeless(leans) {
    prove every load: Load {
      if load.size == words.size { not will_tell_apart(words, load, leans) }
    } by {
      bound_tilts_stay(words, load, leans)
    }

    return none
  }

  if words.is_empty() {
    return if has_left and has_right { Load() } else { none }
  }

  last = words.size - 1
  for at, place in Place.all {
    // No load that would do has the last word in a place that's been tried.
    invariant every load: Load {
      if completes(words, load, leans, has_left, has_right) { Int(load[last]) >= at }
    }

    next = leans.map(lean => lean.after(words[last], place))
    found =
      place_words(words[..last], next, has_left or place == :left, has_right or place == :right)
    if found is some(rest) {
      load = rest + [place]
      proof places_the_last(words, load, leans, next, has_left, has_right)
      return load
    }

    prove every load: Load {
      if load.size == words.size and load[last] == place {
        not completes(words, load, leans, has_left, has_right)
      }
    } by {
      places_the_last(words, load, leans, next, has_left, has_right)
    }
  }

  none
}

// The rest of this file is the proof that no load is missed.

spec fn word_weight(word: Str, flaw: Flaw) -> Int {
  claim result >= 0

  word.bytes.sum(letter => letter_weight(letter, flaw))
}

spec fn whole_weight(words: [Text], flaw: Flaw) -> Int {
  words.sum(word => word_weight(word, flaw))
}

spec fn pull_of(amount: Int, place: Place) -> Int {
  match place {
    :counter => 0
    :left => amount
    :right => -amount
  }
}

spec fn imbalance(words: [Text], load: [Place], flaw: Flaw) -> Int {
  true_weight(words, load, :left, flaw) - true_weight(words, load, :right, flaw)
}

spec fn final_tilt(words: [Text], load: [Place], lean: Lean) -> Tilt {
  total = lean.so_far + imbalance(words, load, lean.flaw)
  if total > 0 { :left } else if total < 0 { :right } else { :level }
}

// This is `tells_apart` for a load of the words that aren't yet placed.
spec fn will_tell_apart(words: [Text], load: [Place], leans: [Lean]) -> Bool {
  every i in 0..leans.size {
    every j in 0..leans.size {
      leans[i].flaw.letter == leans[j].flaw.letter
        or final_tilt(words, load, leans[i]) != final_tilt(words, load, leans[j])
    }
  }
}

// Whether this load of the words that aren't yet placed fills both pans and tells the letters
// apart.
spec fn completes(
  words: [Text],
  load: [Place],
  leans: [Lean],
  has_left: Bool,
  has_right: Bool,
) -> Bool {
  load.size == words.size
    and (has_left or load.has(:left))
    and (has_right or load.has(:right))
    and will_tell_apart(words, load, leans)
}

spec fn follows(next: [Lean], leans: [Lean], word: Str, place: Place) -> Bool {
  next.size == leans.size and every i in 0..leans.size {
    next[i].flaw == leans[i].flaw
      and next[i].so_far == leans[i].so_far + pull_of(word_weight(word, leans[i].flaw), place)
  }
}

// A beam has three tilts, so two of any four letters share one.
pub proof fn four_are_too_many(words: [Text], suspects: [Flaw]) {
  require are_too_many(suspects, 1)
  claim not can_be_told_apart(words, suspects)

  spec letters = letters_of(suspects)
  if suspects.first_where(flaw => flaw.letter == letters[0]) is some(a)
      and suspects.first_where(flaw => flaw.letter == letters[1]) is some(b)
      and suspects.first_where(flaw => flaw.letter == letters[2]) is some(c)
      and suspects.first_where(flaw => flaw.letter == letters[3]) is some(d) {
    prove every load: Load { not tells_apart(words, suspects, load) } by {
      prove not [a, b, c, d].all_distinct(flaw => true_tilt(words, load, flaw))
    }
  }
}

proof fn last_word_pulls(words: [Text], load: [Place], flaw: Flaw) {
  require load.size == words.size > 0

  spec n = words.size - 1
  claim imbalance(words, load, flaw)
    == imbalance(words[..n], load[..n], flaw) + pull_of(word_weight(words[n], flaw), load[n])
}

// Words can't pull the beam further than they weigh, so giving up early loses no load.
proof fn bound_tilts_stay(words: [Text], load: [Place], leans: [Lean]) {
  require load.size == words.size
  require every lean in leans { lean.unplaced == whole_weight(words, lean.flaw) }
  claim every lean in leans {
    if lean.is_bound() { final_tilt(words, load, lean) == lean.tilt() }
  }
}

// Placing one word leaves the same problem, with a word fewer.
proof fn places_the_last(
  words: [Text],
  load: [Place],
  leans: [Lean],
  next: [Lean],
  has_left: Bool,
  has_right: Bool,
) {
  require load.size == words.size > 0

  spec n = words.size - 1

  require follows(next, leans, words[n], load[n])

  claim completes(words, load, leans, has_left, has_right) == completes(
    words[..n],
    load[..n],
    next,
    has_left or load[n] == :left,
    has_right or load[n] == :right,
  )

  prove every i in 0..leans.size {
    final_tilt(words, load, leans[i]) == final_tilt(words[..n], load[..n], next[i])
  } by {
    last_word_pulls(words, load, leans[i].flaw)
  }
}
