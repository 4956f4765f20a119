// Naming the false letter. It can't be taken back, so it takes a choice and then a second press.
import widgets/dialog { Dialog }
import ./game
import ./inquiry { Inquiry }
import ./sound
import ./words { Letter, letters_in }

pub view Naming(inquiry: Inquiry, cleared: [Letter]) {
  var is_open = false
  live letters = letters_in(inquiry.plea.words)
  live standing = @letters.filter(letter => not cleared.has(letter))
  live last_standing = if @standing.size == 1 { @standing.first() } else { none }

  <button
    class.primary={@last_standing is not none or inquiry.weighings_left() == 0}
    on.click={@is_open = true}
  >
    "Name the false letter"
  </button>
  if @is_open {
    <Choice
      letters={@letters}
      cleared={cleared}
      first_choice={@last_standing}
      on.close={@is_open = false}
    />
  }
}

fn accuse(letter: Letter) {
  game.name(letter)
  scene = game.scene else return
  if scene.finding is some(finding) and finding.is_catch() { sound.kindle(scene.caught.size) }
}

view Choice(letters: [Letter], cleared: [Letter], first_choice: Letter?, on.close) {
  var chosen = first_choice

  <Dialog aria-label="Name the false letter" on.close={on.close()}>
    <div class="choice">
      <h2>"Which letter is false?"</h2>
      <div class="letters">
        for letter in letters {
          is_crossed_out = cleared.has(letter)
          <button
            class="plain"
            class.cleared={is_crossed_out}
            aria-label={if is_crossed_out { "{Char(letter)}, crossed out" } else { none }}
            aria-pressed={@chosen == letter}
            on.click={@chosen = letter}
          >
            "{Char(letter)}"
          </button>
        }
      </div>
      <p class="muted">"Name a true letter, and you must apologize and begin this stall again."</p>
      <div class="row">
        <button on.click={on.close()}>"Not yet"</button>
        if @chosen is some(letter) {
          <button class="primary end" on.click={accuse(letter)}>"Name {Char(letter)}"</button>
        }
      </div>
    </div>
  </Dialog>
}
