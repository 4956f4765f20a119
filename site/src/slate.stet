// The slate, on which letters are crossed out as they're cleared, by Salim or else by hand.
import ./game
import ./inquiry { Inquiry }
import ./phrases { what_to_find }
import ./words { Flaw, Letter, letters_in }

pub view Slate(inquiry: Inquiry, cleared: [Letter]) {
  live shows_faults = game.has_apprentice and inquiry.plea.faults.size > 1

  <section class="slate" aria-label="The slate">
    <p>{what_to_find(inquiry.plea.faults)}</p>
    <div class="chalk">
      for letter in letters_in(inquiry.plea.words) {
        <button
          class="plain"
          aria-label="Cross out {Char(letter)}"
          aria-pressed={cleared.has(letter)}
          disabled={game.has_apprentice}
          on.click={game.toggle_crossed_out(letter)}
        >
          <b>"{Char(letter)}"</b>
          if @shows_faults {
            <FaultMarks letter={letter} suspects={inquiry.suspects}/>
          }
        </button>
      }
    </div>
    if @shows_faults { <small>"○ may be hollow · ● may be heavy"</small> }
    if not game.has_apprentice { <small>"Tap a letter to cross it out."</small> }
  </section>
}

pub view FaultMarks(letter: Letter, suspects: [Flaw]) {
  <span class="marks">
    if suspects.has(Flaw { letter, fault: :hollow }) {
      <span role="img" aria-label="hollow">"○"</span>
    }
    if suspects.has(Flaw { letter, fault: :heavy }) {
      <span role="img" aria-label="heavy">"●"</span>
    }
  </span>
}
