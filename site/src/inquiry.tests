import ./helpers/rounds { as_letters }
import ./words { words_of }

const four_words = Plea {
  words: words_of("Here. Sit. Eat. Rest."),
  faults: [:hollow],
  allowed_weighings: 2,
}

const hollow_s = Flaw { letter: 'S', fault: :hollow }

const sit_against_eat: Load = [:counter, :left, :right, :counter]
const here_against_rest: Load = [:left, :counter, :counter, :right]

test "each weighing narrows the suspects, until the answer is certain" {
  var inquiry = Inquiry(four_words)
  expect letters_of(inquiry.suspects) == as_letters("AEHIRST")
  inquiry.weigh(sit_against_eat, hollow_s)
  expect inquiry.reading(sit_against_eat) == :right
  expect letters_of(inquiry.suspects) == as_letters("IS")
  expect inquiry.cleared() == as_letters("AEHRT")
  expect inquiry.name('S', hollow_s).verdict == :lucky
  inquiry.weigh(here_against_rest, hollow_s)
  expect inquiry.name('S', hollow_s).verdict == :certain
  expect inquiry.name('I', hollow_s).verdict == :mistaken
}

test "a weighing that makes no sense is refused, and costs nothing" {
  var inquiry = Inquiry(four_words)
  inquiry.weigh(sit_against_eat, hollow_s)
  expect inquiry.refusal(sit_against_eat) == :already_weighed
  expect inquiry.refusal([:left, :left, :counter, :counter]) == :empty_pan
  expect inquiry.refusal([:left, :right, :counter, :counter, :left]) == :wrong_words
  inquiry.weigh(sit_against_eat, hollow_s)
  expect inquiry.weighings_left() == 1
  inquiry.weigh(here_against_rest, hollow_s)
  expect inquiry.refusal([:left, :right, :counter, :counter]) == :none_left
}

test "a letter that may be false either way is suspected twice, and listed once" {
  plea = Plea { words: words_of("No, no."), faults: [:hollow, :heavy], allowed_weighings: 1 }
  expect plea.suspects().size == 4
  expect letters_of(plea.suspects()) == as_letters("NO")
}

// One word is said twice, and another has the same letters, so it always weighs as much.
const alike_words = Plea {
  words: words_of("Eat, sit, eat. Tea?"),
  faults: [:hollow, :heavy],
  allowed_weighings: 3,
}

// How many times each word is on each pan, whichever way round the pans are.
fn tally(load: [Place]) -> List<List<Int>> {
  [Place.left, Place.right]
    .map(pan => ["EAT", "SIT", "TEA"].map(word => {
      var times = 0
      for at, place in load {
        if place == pan and alike_words.words[at] == word { times += 1 }
      }

      times
    }))
    .sorted()
}

test "a load is paid for just when it's new, and every repeat shows its true tilt" (
  loads: [[Place; 4]; 8],
  pick: u8,
) {
  truth = alike_words.suspects()[Int(pick) % alike_words.suspects().size]
  var inquiry = Inquiry(alike_words), paid = List<List<List<Int>>>()
  for load in loads {
    if paid.size < 3 and load.has(:left) and load.has(:right) and not paid.has(tally(load)) {
      paid.push(tally(load))
    }

    inquiry.weigh(load, truth)
    expect inquiry.weighings.map(weighing => tally(weighing.load)) == paid
  }

  // Each number's digits, in base three, are one of the 81 loads.
  for number in 0..81 {
    load = [1, 3, 9, 27].map(unit => Place.all[number / unit % 3])
    seen = tilt(alike_words.words, load, truth)
    expect inquiry.reading(load) == if paid.has(tally(load)) { seen } else { none }
  }
}
