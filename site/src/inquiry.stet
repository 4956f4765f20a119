// One stall's puzzle: a plea, the weighings made so far, and the suspects that they leave.
import ./balance {
  Load, Place, Tilt, explaining, is_repeat, is_weighable, repeated_tilt, tilt, true_tilt,
}
import ./words { Fault, Flaw, Letter, is_said, letters_in }

// All that the inspector knows on arriving. `faults` are the ways in which the letter may be false.
pub data Plea { words: List<Text>, faults: List<Fault>, allowed_weighings: Size }

pub data Weighing { load: Load, tilt: Tilt }

pub type Refusal = none_left | wrong_words | empty_pan | already_weighed

// A right answer is `certain` if the weighings left no other letter, and `lucky` if they did.
pub type Verdict = certain | lucky | mistaken

// Whether the inspector has to allow for both a hollow letter and a heavy one.
pub fn Plea.may_be_either_way(self) -> Bool { @faults.size > 1 }

// Every flaw that the inspector has to allow for before the first weighing.
pub fn Plea.suspects(self) -> List<Flaw> {
  claim every flaw: Flaw {
    result.has(flaw) == (is_said(@words, flaw.letter) and @faults.has(flaw.fault))
  }

  letters_in(@words).flat_map(letter => @faults.map(fault => Flaw { letter, fault }))
}

pub fn Plea.suspects_except(self, letter: Letter?) -> List<Flaw> {
  claim every flaw: Flaw {
    result.has(flaw) == (@suspects().has(flaw) and flaw.letter != letter)
  }

  @suspects().filter(flaw => flaw.letter != letter)
}

// Whether the suspects agree on the letter, which is all that has to be named.
pub fn is_settled(suspects: [Flaw]) -> Bool {
  claim result == every a in suspects {
    every b in suspects { a.letter == b.letter }
  }

  suspects.all(flaw => flaw.letter == suspects[0].letter)
}

// Returns each of the suspects' letters once.
pub fn letters_of(suspects: [Flaw]) -> List<Letter> {
  claim every letter: Letter {
    result.has(letter) == any flaw in suspects { flaw.letter == letter }
  }

  claim result.all_distinct(letter => letter)

  var letters = List<Letter>()
  for flaw in suspects {
    if not letters.has(flaw.letter) { letters.push(flaw.letter) }
  }

  letters
}

// The most letters that this many weighings could tell apart, since each has three outcomes.
pub fn most_letters_for(weighings: Int) -> Int { 3.pow(weighings) }

pub fn are_too_many(suspects: [Flaw], weighings: Int) -> Bool {
  letters_of(suspects).size > most_letters_for(weighings)
}

// Whether the beam would have done all this, if `flaw` were the false letter.
pub spec fn explains(flaw: Flaw, words: [Text], weighings: [Weighing]) -> Bool {
  every weighing in weighings { weighing.tilt == true_tilt(words, weighing.load, flaw) }
}

spec fn left_after(plea: Plea, suspects: [Flaw], weighings: [Weighing]) -> [Flaw] {
  suspects.filter(flaw => explains(flaw, plea.words, weighings))
}

proof fn one_more_weighing(plea: Plea, suspects: [Flaw], earlier: [Weighing], latest: Weighing) {
  claim left_after(plea, suspects, earlier + [latest])
    == left_after(plea, suspects, earlier)
      .filter(flaw => true_tilt(plea.words, latest.load, flaw) == latest.tilt)

  if suspects.last() is some(flaw) {
    one_more_weighing(plea, suspects[..suspects.size - 1], earlier, latest)
  }
}

// All that the inspector knows at a stall. It doesn't hold the false letter, so whoever weighs or
// names has to bring that, and a view that's handed an inquiry has nothing to find in it.
pub type Inquiry {
  pub readonly plea: Plea,
  // On a new try, this is the last try's false letter, which he's been told won't be false again.
  pub readonly ruled_out: Letter?,
  pub readonly weighings: List<Weighing>,
  pub readonly suspects: List<Flaw>,
}
  // A suspect is cleared exactly when it would have moved the beam another way.
  claim @suspects == left_after(@plea, @plea.suspects_except(@ruled_out), @weighings)
  claim @weighings.size <= @plea.allowed_weighings
  // Every weighing is of the baker's own words.
  claim every weighing in @weighings { weighing.load.size == @plea.words.size }
  // No try pays twice for the same words against each other.
  claim every later in 0..@weighings.size {
    every earlier in 0..later {
      not is_repeat(@plea.words, @weighings[later].load, @weighings[earlier].load)
    }
  }

pub fn Inquiry.new(plea: Plea, ruled_out: Letter? = none) -> Inquiry {
  claim result.plea == plea and result.ruled_out == ruled_out
  claim result.weighings.is_empty() and result.suspects == plea.suspects_except(ruled_out)

  Inquiry { plea, ruled_out, weighings: [], suspects: plea.suspects_except(ruled_out) }
}

pub fn Inquiry.weighings_left(self) -> Size {
  claim result + @weighings.size == @plea.allowed_weighings

  @plea.allowed_weighings - @weighings.size
}

// The letters that are known to be true.
pub fn Inquiry.cleared(self) -> List<Letter> {
  claim every letter: Letter {
    result.has(letter)
      == (is_said(@plea.words, letter) and every flaw in @suspects { flaw.letter != letter })
  }

  letters_in(@plea.words).filter(letter => not @suspects.any(flaw => flaw.letter == letter))
}

// What the beam does under this load, if its words have been weighed against each other.
pub fn Inquiry.reading(self, load: [Place]) -> Tilt? {
  claim (result is none)
    == every weighing in @weighings { not is_repeat(@plea.words, load, weighing.load) }

  // A reading is true of any flaw that fits the tilts that were paid for, so it tells nothing new.
  claim if result is some(seen) {
    every flaw: Flaw {
      if explains(flaw, @plea.words, @weighings) { seen == true_tilt(@plea.words, load, flaw) }
    }
  }

  for weighing in @weighings {
    if repeated_tilt(@plea.words, load, weighing.load, weighing.tilt) is some(seen) { return seen }
  }

  none
}

pub fn Inquiry.refusal(self, load: [Place]) -> Refusal? {
  claim (result is none)
    == (@weighings.size < @plea.allowed_weighings
      and load.size == @plea.words.size
      and load.has(:left)
      and load.has(:right)
      and every weighing in @weighings { not is_repeat(@plea.words, load, weighing.load) })

  // The player is never told that the weighings have run out while one is left.
  claim if result == :none_left { @weighings.size == @plea.allowed_weighings }

  // What Salim takes for a weighable load is one to the balance too.
  claim if is_weighable(@plea.words, load) { result != :wrong_words and result != :empty_pan }

  if load.size != @plea.words.size { return :wrong_words }
  if @reading(load) is not none { return :already_weighed }
  if @weighings_left() == 0 { return :none_left }
  if not load.has(:left) or not load.has(:right) { return :empty_pan }
  none
}

// Makes a weighing, unless there's a reason to refuse it. One that's refused costs nothing.
pub fn Inquiry.weigh(edit self, load: [Place], truth: Flaw) {
  spec is_refused = old @refusal(load) is not none
  spec shown = tilt((old @plea).words, load, truth)
  claim @plea == old @plea and @ruled_out == old @ruled_out
  claim if is_refused { identical(self, old self) }
  claim if not is_refused {
    @weighings == old @weighings + [Weighing { load, tilt: shown }]
  }

  // A suspect is cleared exactly when it would have moved the beam another way.
  claim if not is_refused {
    every flaw: Flaw {
      @suspects.has(flaw) == (old @suspects.has(flaw) and tilt(@plea.words, load, flaw) == shown)
    }
  }

  if @refusal(load) is not none { return }
  seen = tilt(@plea.words, load, truth)
  spec first_suspects = @plea.suspects_except(@ruled_out)
  proof one_more_weighing(@plea, first_suspects, @weighings, Weighing { load, tilt: seen })
  @suspects = explaining(@plea.words, @suspects, load, seen)
  @weighings.push(Weighing { load, tilt: seen })
}

pub data Finding { named: Letter, truth: Flaw, verdict: Verdict }

pub fn Finding.is_catch(self) -> Bool { @verdict != :mistaken }

pub fn Inquiry.name(self, letter: Letter, truth: Flaw) -> Finding {
  proved require @suspects.has(truth)
  claim result.named == letter and result.truth == truth
  claim (result.verdict == :mistaken) == (letter != truth.letter)

  // Whoever names the only letter that's left never wrongs a baker.
  claim (result.verdict == :certain) == every flaw in @suspects { flaw.letter == letter }

  verdict: Verdict = if letter != truth.letter {
    :mistaken
  } else if is_settled(@suspects) {
    :certain
  } else {
    :lucky
  }

  Finding { named: letter, truth, verdict }
}
