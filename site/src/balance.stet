// The inspector's balance, which always tells the truth.
import json { Json }
import ./words { Flaw, letter_weight, weight }

pub type Place = counter | left | right
pub Place is Json

// The pan that sinks, if either does.
pub type Tilt = left | level | right

// A load gives the place of each of the baker's words, by position. It holds no words of its own,
// so it can't weigh one that wasn't said, or put one strip on both pans.
pub type Load = List<Place>

pub fn empty_load(words: [Text]) -> Load { List.filled(words.size, Place.counter) }

// Whether a load has a place for each of the words, and something on both pans.
pub fn is_weighable(words: [Text], load: [Place]) -> Bool {
  load.size == words.size and load.has(:left) and load.has(:right)
}

// Returns the positions of the words that are in one place.
pub fn positions_on(load: [Place], place: Place) -> List<Int> {
  claim result == range_list(0, load.size).filter(at => load[at] == place)

  var found = List<Int>()
  for at, other in load {
    if other == place { found.push(at) }
  }

  found
}

// The words on one pan, for the claims. A word is there once for each of its strips.
spec fn heap_on(words: [Text], load: [Place], pan: Place) -> [Text] {
  range_list(0, min(words.size, load.size)).filter(at => load[at] == pan).map(at => words[at])
}

// Whether two loads set the same words against each other, each as many times, on either side.
pub spec fn is_repeat(words: [Text], load: [Place], earlier: [Place]) -> Bool {
  (left, right) = (heap_on(words, load, :left), heap_on(words, load, :right))
  (old_left, old_right) = (heap_on(words, earlier, :left), heap_on(words, earlier, :right))
  (is_permutation(left, old_left) and is_permutation(right, old_right))
    or (is_permutation(left, old_right) and is_permutation(right, old_left))
}

// This weighs a pan letter by letter, for the claims.
pub spec fn true_weight(words: [Text], load: [Place], pan: Place, flaw: Flaw) -> Int {
  range_list(0, min(words.size, load.size)).sum(at => {
    if load[at] == pan { words[at].bytes.sum(letter => letter_weight(letter, flaw)) } else { 0 }
  })
}

pub spec fn is_on_pan(words: [Text], load: [Place], pan: Place, letter: u8) -> Bool {
  any at in 0..min(words.size, load.size) { load[at] == pan and words[at].bytes.has(letter) }
}

pub fn pan_weight(words: [Text], load: [Place], pan: Place, flaw: Flaw) -> Int {
  claim result == true_weight(words, load, pan, flaw)

  var total = 0
  for at in 0..min(words.size, load.size) {
    if load[at] == pan { total += weight(words[at], flaw) }
  }

  total
}

pub fn compare(left: Int, right: Int) -> Tilt {
  if left > right { :left } else if left < right { :right } else { :level }
}

// What the beam would do, for the claims, even under a load that the code never weighs.
pub spec fn true_tilt(words: [Text], load: [Place], flaw: Flaw) -> Tilt {
  (left, right) = (true_weight(words, load, :left, flaw), true_weight(words, load, :right, flaw))
  if left > right { :left } else if left < right { :right } else { :level }
}

pub fn tilt(words: [Text], load: [Place], flaw: Flaw) -> Tilt {
  spec left = true_weight(words, load, :left, flaw)
  spec right = true_weight(words, load, :right, flaw)
  claim (result == :left) == (left > right)
  claim (result == :level) == (left == right)
  claim (result == :right) == (left < right)
  claim result == true_tilt(words, load, flaw)

  compare(pan_weight(words, load, :left, flaw), pan_weight(words, load, :right, flaw))
}

spec fn heap_weight(heap: [Text], flaw: Flaw) -> Int {
  heap.sum(word => word.bytes.sum(letter => letter_weight(letter, flaw)))
}

fn words_on(words: [Text], load: [Place], pan: Place) -> List<Text> {
  claim result == heap_on(words, load, pan)
  claim every flaw: Flaw {
    heap_weight(result, flaw) == true_weight(words, load, pan, flaw)
  }

  var found = List<Text>()
  for at in 0..min(words.size, load.size) {
    if load[at] == pan { found.push(words[at]) }
  }

  found
}

fn are_same_words(one: [Text], other: [Text]) -> Bool {
  claim result == is_permutation(one, other)
  claim if result {
    every flaw: Flaw { heap_weight(one, flaw) == heap_weight(other, flaw) }
  }

  one.sorted() == other.sorted()
}

table swapped(tilt: Tilt) -> Tilt {
  :left  => :right
  :level => :level
  :right => :left
}

// The tilt of a load that repeats an `earlier` one, under which the beam did what was `seen`.
pub fn repeated_tilt(words: [Text], load: [Place], earlier: [Place], seen: Tilt) -> Tilt? {
  claim (result is not none) == is_repeat(words, load, earlier)
  claim if result is some(shown) {
    every flaw: Flaw {
      if seen == true_tilt(words, earlier, flaw) { shown == true_tilt(words, load, flaw) }
    }
  }

  (left, right) = (words_on(words, load, :left), words_on(words, load, :right))
  (old_left, old_right) = (words_on(words, earlier, :left), words_on(words, earlier, :right))
  if are_same_words(left, old_left) and are_same_words(right, old_right) { return seen }
  if are_same_words(left, old_right) and are_same_words(right, old_left) { return swapped(seen) }
  none
}

// Returns the suspects that would make the beam do this.
pub fn explaining(words: [Text], suspects: [Flaw], load: [Place], seen: Tilt) -> List<Flaw> {
  claim every flaw: Flaw {
    result.has(flaw) == (suspects.has(flaw) and true_tilt(words, load, flaw) == seen)
  }

  suspects.filter(flaw => tilt(words, load, flaw) == seen)
}
