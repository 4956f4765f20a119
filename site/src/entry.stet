// One try, as it's written in the casebook.
import ./balance { Load, Tilt, positions_on }
import ./history { PastTry }
import ./inquiry { Plea, letters_of }
import ./ledger { Strips }
import ./phrases { past_tilt, reason_phrase, verdict_phrase }
import ./slate { FaultMarks }
import ./words { Flaw }

pub view Entry(past: PastTry) {
  <article class="entry">
    <header>
      <h4>"Try {past.number}"</h4>
      <p class="verdict {past.verdict.name}">{verdict_phrase(past.verdict)}</p>
    </header>
    if past.weighings.is_empty() { <p class="muted">"Nothing was weighed."</p> }
    <ol>
      for i, weighing in past.weighings key i {
        <li>
          <Pans words={past.plea.words} load={weighing.load} tilt={weighing.tilt}/>
          <p class="result">
            "{past_tilt(weighing.tilt)}, leaving "
            <Letters plea={past.plea} suspects={past.left_after(i + 1)}/>
            "."
          </p>
        </li>
      }
    </ol>
    <p class="named">
      "You named {Char(past.named)}. The false letter was {Char(past.false_letter)}."
      if past.verdict == :mistaken { " {reason_phrase(past.named, past.reason())}" }
    </p>
  </article>
}

// A load in glass. One that was never weighed has no tilt.
view Pans(words: [Text], load: Load, tilt: Tilt?) {
  <div class="pans" data-tilt={tilt?.name}>
    <div class="dish left"><Strips words={words} positions={positions_on(load, :left)}/></div>
    <svg viewBox="-24 -16 48 40" role="img" aria-label="against">
      <path class="post" d="M0 0v21M-8 22h16"/>
      <path class="arm" d="M-22 0h44M0 0v-12"/>
      <circle r="3.5"/>
    </svg>
    <div class="dish right"><Strips words={words} positions={positions_on(load, :right)}/></div>
  </div>
}

// Lists the suspects' letters, with the slate's marks where a letter may be false either way.
view Letters(plea: Plea, suspects: [Flaw]) {
  live letters = letters_of(suspects)

  for i, letter in @letters key i {
    if i > 0 { if i == @letters.size - 1 { " and " } else { ", " } }
    <b>
      "{Char(letter)}"
      if plea.faults.size > 1 { <FaultMarks letter={letter} suspects={suspects}/> }
    </b>
  }
}
