// A baker's words, and what they weigh.

pub type Letter = u8 where 'A' <= it <= 'Z'

// A true letter weighs one. A hollow letter weighs nothing, and a heavy one weighs two, so even
// words of different lengths are worth setting against each other.
pub type Fault = hollow | heavy

// The false letter of a stall, or a guess at it.
pub data Flaw { letter: Letter, fault: Fault }

// Returns the words of a plea in capitals, in the order that they were said. A word that was said
// twice is there twice.
pub fn words_of(plea: Str) -> List<Text> {
  var words = List<Text>(), word = ""
  for byte in "{plea.upper_ascii()} ".bytes {
    if byte is 'A'..='Z' {
      word.push(byte)
    } else if not word.is_empty() {
      words.push(replace(edit word, ""))
    }
  }

  words
}

pub spec fn is_said(words: [Text], letter: Letter) -> Bool {
  any word in words { word.bytes.has(letter) }
}

// Returns each letter that the words use, once, in the alphabet's order.
pub fn letters_in(words: [Text]) -> List<Letter> {
  claim every letter: Letter { result.has(letter) == is_said(words, letter) }
  claim result.all_distinct(letter => letter)

  var letters = List<Letter>()
  for byte in u8('A')..='Z' {
    invariant letters.all_distinct(letter => letter) and every letter in letters { letter < byte }

    if words.any(word => word.bytes.has(byte)) { letters.push(byte) }
  }

  letters
}

// This is the definition that the claims go by.
pub spec fn letter_weight(letter: u8, flaw: Flaw) -> Int {
  if letter != flaw.letter { 1 } else if flaw.fault == :hollow { 0 } else { 2 }
}

pub fn weight(word: Str, flaw: Flaw) -> Int {
  claim result == word.bytes.sum(letter => letter_weight(letter, flaw))

  // A word without the false letter gives nothing away.
  claim if not word.bytes.has(flaw.letter) { result == word.size }

  error = if flaw.fault == :heavy { 1 } else { -1 }
  var total = 0
  for letter in word.bytes {
    total += 1
    if letter == flaw.letter { total += error }
  }

  total
}
