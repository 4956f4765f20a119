import ./helpers/rounds { as_letters }
import ./words { Fault, Letter, words_of }

const said = words_of("Father said never.")
const father_against_never: Load = [:left, :counter, :right]

fn letters_that(fault: Fault, seen: Tilt) -> List<Letter> {
  suspects = as_letters("FATHERNVS").map(letter => Flaw { letter, fault })
  explaining(said, suspects, father_against_never, seen).map(flaw => flaw.letter)
}

test "six letters balance five if one of the six is hollow" {
  expect letters_that(:hollow, :level) == as_letters("FATH")
  expect letters_that(:hollow, :left) == as_letters("ERNVS")
  expect letters_that(:hollow, :right).is_empty()
}

test "six letters balance five if the five have one more heavy letter" {
  expect letters_that(:heavy, :level) == as_letters("ENV")
  expect letters_that(:heavy, :left) == as_letters("FATHRS")
}

test "the words on a pan add up" {
  expect tilt(said, [:left, :right, :right], Flaw { letter: 'S', fault: :hollow }) == :right
  expect positions_on([:left, :right, :right], :right) == [1, 2]
}
