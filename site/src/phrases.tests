import ./inquiry { Plea }

test "Salim speaks of luck just when the beam hasn't enough ways to tell the letters apart" {
  for weighings, ways in [1, 3, 9, 27, 81, 243] {
    for letters in 1..=26 {
      word = "ABCDEFGHIJKLMNOPQRSTUVWXYZ"[..letters]
      said = advice(Inquiry(Plea {
        words: [word],
        faults: [:hollow, :heavy],
        allowed_weighings: weighings,
      }))

      expect (said.contains("luck") or said.contains("guess")) == (letters > ways)
    }
  }
}
