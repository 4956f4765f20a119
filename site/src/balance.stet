// The inspector's balance, which always tells the truth.
import json { Json }
import ./words { Flaw, letter_weight, weight }

pub type Place = counter | left | right
pub Place is Json

// The pan that sinks, if either does.
pub type Tilt = left | level | right

// A load gives the place of each of the baker's words, by position. It holds no words of its own,
// so it can't weigh one that wasn't said, or put one strip on both pans.
pub type Load = List<Place>

pub fn empty_load(words: [Text]) -> Load { List.filled(words.size, Place.counter) }

// Returns the positions of the words that are in one place.
pub fn positions_on(load: [Place], place: Place) -> List<Int> {
  claim result == range_list(0, load.size).filter(at => load[at] == place)

  var found = List<Int>()
  for at, other in load {
    if other == place { found.push(at) }
  }

  found
}

// The words on one pan, for the claims. A word is there once for each of its strips.
spec fn heap_on(words: [Text], load: [Place], pan: Place) -> [Text] {
  range_list(0, min(words.size, load.size)).filter(at => load[at] == pan).map(at => words[at])
}

// Whether two loads set the same words against each other, each as many times, on either side.
pub spec fn is_repeat(words: [Text], load: [Place], earlier: [Place]) -> Bool {
  (left, right) = (heap_on(words, load, :left), heap_on(words, load, :right))
  (old_left, old_right) = (heap_on(words, earlier, :left), heap_on(words, earlier, :right))
  (is_permutation(left, old_left) and is_permutation(right, old_right))
    or (is_permutation(left, old_right) and is_permutation(right, old_left))
}

// This weighs a pan letter by letter, for the claims.
pub spec fn true_weight(words: [Text], load: [Place], pan: Place, flaw: Flaw) -> Int {
  range_list(0, min(words.size, load.size)).sum(at => {
    if load[at] == pan { words[at].bytes.sum(letter => letter_weight(letter, flaw)) } else { 0 }
  })
}

fn pan_weight(words: [Text], load: [Place], pan: Place, flaw: Flaw) -> Int {
  claim result == true_weight(words, load, pan, flaw)

  var total = 0
  for at in 0..min(words.size, load.size) {
    if load[at] == pan { total += weight(words[at], flaw) }
  }

  total
}

pub fn compare(left: Int, right: Int) -> Tilt {
  if left > right { :left } else if left < right { :right } else { :level }
}

pub fn tilt(words: [Text], load: [Place], flaw: Flaw) -> Tilt {
  spec left = true_weight(words, load, :left, flaw)
  spec right = true_weight(words, load, :right, flaw)
  claim (result == :left) == (left > right)
  claim (result == :level) == (left == right)
  claim (result == :right) == (left < right)

  compare(pan_weight(words, load, :left, flaw), pan_weight(words, load, :right, flaw))
}

// Returns the suspects that would make the beam do this.
pub fn explaining(words: [Text], suspects: [Flaw], load: [Place], seen: Tilt) -> List<Flaw> {
  claim every flaw: Flaw {
    result.has(flaw) == (suspects.has(flaw) and tilt(words, load, flaw) == seen)
  }

  suspects.filter(flaw => tilt(words, load, flaw) == seen)
}
