pub fn spelling(word: Str) -> List<Letter> { word.bytes.filter_map(byte => Letter.of(byte)) }

expect words_of("Go home, son. Go!") == ["GO", "HOME", "SON", "GO"]
expect words_of("no full stop") == ["NO", "FULL", "STOP"]
expect words_of(" … ").is_empty()

expect letters_in(words_of("Never, ever.")) == spelling("ENRV")

test "the false letter is false wherever it appears" {
  expect weight("NEVER", Flaw { letter: 'E', fault: :hollow }) == 3
  expect weight("NEVER", Flaw { letter: 'E', fault: :heavy }) == 7
  expect weight("NEVER", Flaw { letter: 'A', fault: :hollow }) == 5
}
