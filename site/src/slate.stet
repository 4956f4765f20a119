// The slate, on which letters are crossed out as they're cleared.
import ./game
import ./inquiry { Inquiry }
import ./phrases { what_to_find }
import ./words { Letter, letters_in }

pub view Slate(inquiry: Inquiry, cleared: [Letter]) {
  <section class="slate" aria-label="The slate">
    <p>{what_to_find(inquiry.plea.faults)}</p>
    <div class="chalk">
      for letter in letters_in(inquiry.plea.words) {
        <button
          class="plain"
          aria-label="Cross out {Char(letter)}"
          aria-pressed={cleared.has(letter)}
          on.click={game.toggle_crossed_out(letter)}
        >
          <b>"{Char(letter)}"</b>
        </button>
      }
    </div>
    <small>"Tap a letter to cross it out."</small>
  </section>
}
