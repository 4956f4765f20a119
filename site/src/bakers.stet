// The seven bakers of the round: what they say, and why.
//
// A plea is also a puzzle, and changing one word can leave two letters that no weighing tells
// apart. The tests try every letter of every plea.
import ./inquiry { Plea }
import ./words { Fault, words_of }

// They're in the order of the round. Where `is_fault_known` is false, the inspector has to allow
// for both a hollow letter and a heavy one.
pub table Baker | called: Str  | allowed_weighings: Size | fault: Fault | is_fault_known: Bool {
  yusuf         | "Yusuf"      | 5                       | :hollow      | true
  maryam        | "Maryam"     | 4                       | :hollow      | true
  zaynab        | "Zaynab"     | 3                       | :hollow      | true
  ishaq         | "Ishaq"      | 3                       | :hollow      | true
  farrukh       | "Farrukh"    | 4                       | :hollow      | false
  dawud         | "Dawud"      | 2                       | :hollow      | true
  umm_khalil    | "Umm Khalil" | 3                       | :heavy       | false
}

// Only the last baker's letter is heavy.
claim every baker: Baker { (baker.fault == :heavy) == (Baker.all.last() == baker) }

pub table speech(baker: Baker) -> Str {
  :yusuf      => "My father left me these weights, and I have never had a complaint. I polish them every night. Come, see how they shine."
  :maryam     => "The river took the mill last spring. Flour costs double now, but my price has not moved."
  :zaynab     => "Mother is resting. I mind the stall. She is almost well."
  :ishaq      => "I weigh by hand, as I always did. Old fingers do not forget bread."
  :farrukh    => "I am a stranger here. At home, these stones are true."
  :dawud      => "Here. Sit. Eat. Rest."
  :umm_khalil => "No one goes short here. Go home."
}

pub fn Baker.plea(self) -> Plea {
  // A stall allows two to five weighings.
  claim 2 <= result.allowed_weighings <= 5
  claim result.allowed_weighings == @allowed_weighings
  claim result.words == words_of(speech(self))

  // The inspector is never misled about which way the letter is false.
  claim result.faults.has(@fault)

  // He isn't told which way at the last stall, nor at Farrukh's, so that hers doesn't stand out.
  claim result.faults == if self is :farrukh | :umm_khalil { [:hollow, :heavy] } else { [:hollow] }

  faults: List<Fault> = if @is_fault_known { [@fault] } else { [:hollow, :heavy] }
  Plea { words: words_of(speech(self)), faults, allowed_weighings: @allowed_weighings }
}

pub data Story { trade: Text, arrival: Text, reason: Text, ruling: Text }

pub fn Baker.story(self) -> Story {
  match self {
    :yusuf => Story {
      trade: "Flatbread, at the Basra Gate",
      arrival: "He talks while he works. His loaf feels light in your hand.",
      reason: "Yusuf turns the little weight over. His father polished it every night for thirty years, and he has done the same for twenty. Between them, they have loved the brass away.",
      ruling: "You write him an order for a new set, and no fine. The old ones go on the shelf above the oven, where he may polish them all he likes.",
    }
    :maryam => Story {
      trade: "Sesame rings, by the bridge of boats",
      arrival: "She has her answer ready before you ask. The rings feel light.",
      reason: "Maryam does not look away. “The porters have one copper each. I could raise the price and watch them walk past, or shave the ring and watch them eat.”",
      ruling: "She may sell a smaller ring, so long as she calls it one. You letter the new sign yourself, and add a line to the governor about the mill.",
    }
    :zaynab => Story {
      trade: "Barley loaves, at the ferry steps",
      arrival: "She is twelve, and stands on a crate. The loaves are neat, and light.",
      reason: "Zaynab’s chin trembles once. She sold one weight to pay the physician, and made another of river clay. It was exactly right, she says, until it dried.",
      ruling: "You find that your satchel holds one weight more than you will need tomorrow. Salim runs to the hospital, where the physicians take no fee.",
    }
    :ishaq => Story {
      trade: "White bread, under the date palms",
      arrival: "He greets the place where your voice was. His loaf is a little light.",
      reason: "Ishaq is quiet for a while. He has not seen the pointer of his scale for three winters, and has told no one. His hands remembered for him. Lately everything feels heavier than it is.",
      ruling: "You file a notch where the pointer stands true, deep enough for a thumb to find. He tries it twice, and asks you to stand out of his customers’ way.",
    }
    :farrukh => Story {
      trade: "Stamped rounds, below the Green Dome",
      arrival: "His loaves are a shape you have never held. Light or heavy? You cannot tell.",
      reason: "Farrukh carried the stones from Samarkand, when he could carry nothing else. They are perfectly true, to the measure of a street that has since burned down.",
      ruling: "You show him Baghdad’s measure, and enter him in the register. Where it asks for his city, he thinks for a moment, and says, “Put this one.”",
    }
    :dawud => Story {
      trade: "Soldier’s bread, behind the minaret",
      arrival: "Four words, which is more than he gave you last year. The loaf feels light.",
      reason: "Dawud lifts a cloth. Under the counter are jars and jars of dried crusts, a pinch from every loaf. He was a baker in the siege, and once had to tell a line of people that there was no more.",
      ruling: "You give him your pass to the city granary, so that he can go and see it full whenever he needs to. He puts the pinch back in the dough.",
    }
    :umm_khalil => Story {
      trade: "Plain bread, at the end of the poorest lane",
      arrival: "You have eaten her bread since you were a boy. It feels the way bread should, so your hand is no judge.",
      reason: "It is too heavy. Every loaf, every morning, for longer than you have carried the balance. “They would never take charity,” she says. “They will take a loaf they have paid for. You did.”",
      ruling: "The law says that a false weight must be broken. You look for a long time at the last line of your last ledger. Then you write, “No one goes short here,” and buy a loaf.",
    }
  }
}
