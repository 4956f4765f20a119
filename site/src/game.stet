// The page's state, which is saved at every change so that a reload gives no weighing back.
import json { Json }
import storage
import widgets/dialog
import ./bakers { Baker }
import ./balance { Load }
import ./history { Part }
import ./round { Round }
import ./words { Letter }

// A morning's number is the seed of its round.
pub type Morning = Int where 1 <= it <= 99_999, "Choose a number from 1 to 99999."

data Saved is Json { round: Round? = none, has_apprentice: Bool = true, has_sound: Bool = true }

live saved = storage.slot("bakers-words", Saved {})

pub live scene = @saved.value.round?.scene()
pub live morning_number = @saved.value.round?.seed
pub live has_apprentice = @saved.value.has_apprentice
pub live has_sound = @saved.value.has_sound

// This isn't in the scene, so that no move has to wait for it.
pub fn part(baker: Baker) -> Part? { @saved.value.round?.part(baker) }

pub fn set_sound(is_on: Bool) { @saved.change(it => it.has_sound = is_on) }

pub fn set_apprentice(is_helping: Bool) { @saved.change(it => it.has_apprentice = is_helping) }

fn seed_for(morning: Morning?) -> Morning {
  claim if morning is some(chosen) { result == chosen }

  // A blank morning is drawn from all of them.
  claim if morning is none {
    any Random.below(count) returned drawn { count == 99_999 and result == drawn + 1 }
  }

  morning else (1 + Random.below(99_999))
}

// A tab that was asleep may show a round that another has gone on with. A press there was meant for
// what it shows, so it only brings that tab up to date.
fn change_round(change: pure fn(edit Round?)) {
  shown = copy @saved.value.round
  @saved.change(it => if it.round == shown { change(edit it.round) })
}

fn play(move: pure fn(edit Round)) {
  change_round(round => if edit round is some(current) { move(edit current) })
}

pub fn begin(morning: Morning?) {
  seed = seed_for(morning)
  change_round(round => {
    claim if old round is not none { round == old round }

    if round is none { round = Round { seed } }
  })
}

fn abandon() { change_round(round => round = none) }

pub action ask_to_leave() {
  skip if running

  asked_about = copy @saved.value.round
  is_sure = await dialog.confirm(
    "Leave this round?",
    detail: "This morning’s casebook will be erased, and the window will go dark again.",
    accept: "Leave it",
    decline: "Stay",
    is_destructive: true,
  )

  // Another tab may have played on, or begun a new round, while the question was open.
  if is_sure and @saved.value.round == asked_about { abandon() }
}

pub fn weigh(load: Load) { play(round => round.weigh(load)) }

pub fn name(letter: Letter) { play(round => round.name(letter)) }

pub fn move_on() { play(round => round.move_on()) }

pub fn toggle_crossed_out(letter: Letter) { play(round => round.toggle_crossed_out(letter)) }
