// The slate, on which letters are crossed out as they're cleared, by Salim or else by hand.
import ./game
import ./inquiry { Inquiry }
import ./phrases { what_to_find }
import ./words { Flaw, Letter, letters_in }

pub view Slate(inquiry: Inquiry, cleared: [Letter]) {
  live shows_marks = game.has_apprentice and inquiry.plea.may_be_either_way()

  <section class="slate" aria-label="The slate">
    <p>{what_to_find(inquiry.plea.faults)}</p>
    <div class="chalk">
      for letter in letters_in(inquiry.plea.words) {
        <button
          class="plain"
          aria-label="Cross out {Char(letter)}"
          aria-pressed={cleared.has(letter)}
          disabled={game.has_apprentice}
          on.click={game.toggle_crossed_out(letter)}
        >
          <b>"{Char(letter)}"</b>
          if @shows_marks {
            <FaultMarks letter={letter} suspects={inquiry.suspects}/>
          }
        </button>
      }
    </div>
    if @shows_marks { <small>{key_to_marks}</small> }
    if not game.has_apprentice { <small>"Tap a letter to cross it out."</small> }
  </section>
}

pub const key_to_marks = "○ may be hollow · ● may be heavy"

// A letter's marks, which say in which ways it could still be false.
pub view FaultMarks(letter: Letter, suspects: [Flaw]) {
  <span class="marks">
    if suspects.has(Flaw { letter, fault: :hollow }) {
      <span role="img" aria-label="hollow">"○"</span>
    }
    if suspects.has(Flaw { letter, fault: :heavy }) {
      <span role="img" aria-label="heavy">"●"</span>
    }
  </span>
}
