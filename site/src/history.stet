// What the casebook holds of a baker.
import ./bakers { Baker, Story }
import ./balance { Place, explaining, is_on_pan, pan_weight, true_weight }
import ./inquiry { Plea, Verdict, Weighing, explains }
import ./words { Fault, Flaw, Letter }

// A try that's over. Like an inquiry, it doesn't hold which way the letter was false.
pub data PastTry {
  number: Int,
  plea: Plea,
  // The letter that the apology just before had shown.
  ruled_out: Letter?,
  weighings: List<Weighing>,
  named: Letter,
  false_letter: Letter,
  verdict: Verdict,
} where weighings.size <= plea.allowed_weighings

// All that's learned by catching a baker.
pub data Confession { flaw: Flaw, is_certain: Bool, story: Story }

pub data Part {
  baker: Baker,
  // This many tries came first, before there was a casebook.
  unkept: Int,
  tries: List<PastTry>,
  confession: Confession?,
}

// Which way this baker's letters are false, if the slate or the baker's confession has said so.
pub fn Part.known_fault(self) -> Fault? {
  if @confession is some(told) { return told.flaw.fault }
  if @baker.plea().faults is [only] { only } else { none }
}

// What a pan of the weighing at this position really weighed. While the fault isn't known, this is
// none for a pan whose weight would give it away.
pub fn PastTry.weight_on(self, at: Size, pan: Place, known: Fault?) -> Int? {
  require at < @weighings.size
  spec weighed = @weighings[at].load
  claim (result is none) == (known is none and is_on_pan(@plea.words, weighed, pan, @false_letter))

  // A weight is right for any fault that's still possible, so it doesn't tell them apart.
  claim every fault: Fault {
    if result is some(shown) and (known is none or known == fault) {
      shown == true_weight(@plea.words, weighed, pan, Flaw { letter: @false_letter, fault })
    }
  }

  (words, load, letter) = (@plea.words, @weighings[at].load, @false_letter)
  if known is some(fault) { return pan_weight(words, load, pan, Flaw { letter, fault }) }
  if_hollow = pan_weight(words, load, pan, Flaw { letter, fault: :hollow })
  if_heavy = pan_weight(words, load, pan, Flaw { letter, fault: :heavy })
  if if_hollow == if_heavy { if_hollow } else { none }
}

pub fn PastTry.holds_back_a_weight(self, known: Fault?) -> Bool {
  for at in 0..@weighings.size {
    if @weight_on(at, :left, known) is none or @weight_on(at, :right, known) is none { return true }
  }

  false
}

// The suspects that Salim's slate had after this many of the weighings.
pub fn PastTry.left_after(self, count: Size) -> List<Flaw> {
  require count <= @weighings.size
  claim every flaw: Flaw {
    result.has(flaw)
      == (@plea.suspects().has(flaw)
        and flaw.letter != @ruled_out
        and explains(flaw, @plea.words, @weighings[..count]))
  }

  var suspects = @plea.suspects_except(@ruled_out)
  for weighing in @weighings[..count] {
    suspects = explaining(@plea.words, suspects, weighing.load, weighing.tilt)
  }

  suspects
}

// What the inspector had been told of the letter that he named. Only an edited save names one that
// was `never_said`.
pub type Reason = shown_by_apology | cleared_by(number: Int) | still_suspected | never_said

fn PastTry.suspects_named(self, count: Size) -> Bool {
  @left_after(count).any(flaw => flaw.letter == @named)
}

pub fn PastTry.reason(self) -> Reason {
  claim (result == :shown_by_apology) == (@named == @ruled_out)
  claim (result == :still_suspected) == @suspects_named(@weighings.size)

  // The letter was on the slate until that weighing, and not after it.
  claim if result is :cleared_by(number) {
    1 <= number <= @weighings.size and @suspects_named(number - 1) and not @suspects_named(number)
  }

  claim if result == :never_said { not @suspects_named(0) }

  if @named == @ruled_out { return :shown_by_apology }
  if not @suspects_named(0) { return :never_said }
  for number in 1..=@weighings.size {
    if not @suspects_named(number) { return :cleared_by(number) }
  }

  :still_suspected
}
