expect Baker.all.filter(baker => baker.fault == :heavy) == [Baker.umm_khalil]
expect Baker.all.last() == Baker.umm_khalil

test "the strips spell out just what the baker said" {
  for baker in Baker.all {
    said = speech(baker).replace(",", "").replace(".", "").upper_ascii()
    expect baker.plea().words.join(" ") == said
  }
}

test "the inspector is never told that a heavy letter is hollow" {
  for baker in Baker.all { expect baker.plea().faults.has(baker.fault) }
}
