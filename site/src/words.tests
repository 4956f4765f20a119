import ./helpers/rounds { as_letters }

expect words_of("Go home, son. Go!") == ["GO", "HOME", "SON", "GO"]
expect words_of("no full stop") == ["NO", "FULL", "STOP"]
expect words_of(" … ").is_empty()

expect letters_in(words_of("Never, ever.")) == as_letters("ENRV")

test "the false letter is false wherever it appears" {
  expect weight("NEVER", Flaw { letter: 'E', fault: :hollow }) == 3
  expect weight("NEVER", Flaw { letter: 'E', fault: :heavy }) == 7
  expect weight("NEVER", Flaw { letter: 'A', fault: :hollow }) == 5
}
