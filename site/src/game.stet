// The page's state, which is saved at every change so that a reload gives no weighing back.
import json { Json }
import storage
import ./balance { Load }
import ./round { Round }
import ./words { Letter }

// A morning's number is the seed of its round.
pub type Morning = Int where 1 <= it <= 99_999, "Choose a number from 1 to 99999."

data Saved is Json { round: Round? = none, has_apprentice: Bool = true, has_sound: Bool = true }

live saved = storage.slot("bakers-words", Saved {})

pub live scene = @saved.value.round?.scene()
pub live morning_number = @saved.value.round?.seed
pub live has_apprentice = @saved.value.has_apprentice
pub live has_sound = @saved.value.has_sound

pub fn toggle_sound() { @saved.change(it => it.has_sound = not it.has_sound) }

pub fn set_apprentice(is_helping: Bool) { @saved.change(it => it.has_apprentice = is_helping) }

fn seed_for(morning: Morning?) -> Morning {
  claim if morning is some(chosen) { result == chosen }

  // A blank morning is drawn from all of them.
  claim if morning is none {
    any Random.below(count) returned drawn { count == 99_999 and result == drawn + 1 }
  }

  morning else (1 + Random.below(99_999))
}

pub fn begin(morning: Morning?) {
  seed = seed_for(morning)
  @saved.change(it => it.round = Round { seed })
}

pub fn abandon() { @saved.change(it => it.round = none) }

pub fn weigh(load: Load) {
  @saved.change(it => if edit it.round is some(current) { current.weigh(load) })
}

pub fn name(letter: Letter) {
  @saved.change(it => if edit it.round is some(current) { current.name(letter) })
}

pub fn move_on() {
  @saved.change(it => if edit it.round is some(current) { current.move_on() })
}

pub fn toggle_crossed_out(letter: Letter) {
  @saved.change(it => if edit it.round is some(current) { current.toggle_crossed_out(letter) })
}
