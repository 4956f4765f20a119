import ../bakers { Baker }
import ../balance { explaining }
import ../inquiry { is_settled }
import ./strategy { sure_load }

// Whether any load at all leaves one letter or none, whatever the beam does.
fn has_last_load(words: [Text], suspects: [Flaw]) -> Bool {
  for number in 0..3.pow(words.size) {
    load = List.filled_by(words.size, at => Place.all[number / 3.pow(at) % 3])
    if not load.has(:left) or not load.has(:right) { continue }
    if Tilt.all.all(seen => is_settled(explaining(words, suspects, load, seen))) { return true }
  }

  false
}

test "the search finds a last weighing just when trying every load does" (picks: [u8; 5]) {
  plea = each(Baker.dawud, Baker.umm_khalil).plea()
  suspects = picks.map(pick => plea.suspects()[Int(pick) % plea.suspects().size])
  expect (last_load(plea.words, suspects) is not none) == has_last_load(plea.words, suspects)
}

// Only an empty pan could tell A from I here, and the balance won't take one.
expect last_load(
  ["I"],
  [Flaw { letter: 'A', fault: :hollow }, Flaw { letter: 'I', fault: :hollow }],
) is none

// Showing that a long plea has no last weighing would freeze the page, so none may need that.
test "at the long pleas, one weighing tells any two or three letters apart" {
  set_time_limit(300s)
  plea = each(Baker.yusuf, Baker.maryam, Baker.ishaq).plea()
  suspects = plea.suspects()
  for i, first in suspects {
    for j, second in suspects[..i] {
      expect sure_load(plea.words, [first, second], 1) is not none
      for third in suspects[..j] {
        expect sure_load(plea.words, [first, second, third], 1) is not none
      }
    }
  }
}
