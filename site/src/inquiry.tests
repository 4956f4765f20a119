import ./words { spelling, words_of }

const four_words = Plea {
  words: words_of("Here. Sit. Eat. Rest."),
  faults: [:hollow],
  allowed_weighings: 2,
}

const hollow_s = Flaw { letter: 'S', fault: :hollow }

const sit_against_eat: Load = [:counter, :left, :right, :counter]
const here_against_rest: Load = [:left, :counter, :counter, :right]

test "each weighing narrows the suspects, until the answer is certain" {
  var inquiry = Inquiry(four_words)
  expect letters_of(inquiry.suspects) == spelling("AEHIRST")
  inquiry.weigh(sit_against_eat, hollow_s)
  expect inquiry.reading(sit_against_eat) == :right
  expect letters_of(inquiry.suspects) == spelling("IS")
  expect inquiry.cleared() == spelling("AEHRT")
  expect inquiry.name('S', hollow_s).verdict == :lucky
  inquiry.weigh(here_against_rest, hollow_s)
  expect inquiry.name('S', hollow_s).verdict == :certain
  expect inquiry.name('I', hollow_s).verdict == :mistaken
}

test "a weighing that makes no sense is refused, and costs nothing" {
  var inquiry = Inquiry(four_words)
  inquiry.weigh(sit_against_eat, hollow_s)
  expect inquiry.refusal(sit_against_eat) == :already_weighed
  expect inquiry.refusal([:left, :left, :counter, :counter]) == :empty_pan
  expect inquiry.refusal([:left, :right, :counter, :counter, :left]) == :wrong_words
  inquiry.weigh(sit_against_eat, hollow_s)
  expect inquiry.weighings_left() == 1
  inquiry.weigh(here_against_rest, hollow_s)
  expect inquiry.refusal([:left, :right, :counter, :counter]) == :none_left
}

test "a letter that may be false either way is suspected twice, and listed once" {
  plea = Plea { words: words_of("No, no."), faults: [:hollow, :heavy], allowed_weighings: 1 }
  expect plea.suspects().size == 4
  expect letters_of(plea.suspects()) == spelling("NO")
}
