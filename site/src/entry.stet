// One try, as it's written in the casebook.
import ./balance { Load, Place, Tilt, positions_on }
import ./game
import ./history { PastTry, Reason }
import ./inquiry { Plea, letters_of }
import ./ledger { Strips }
import ./phrases { verdict_phrase }
import ./salim/hindsight { Haste, Judgment, haste, judge }
import ./salim/wording { haste_phrase, judgment_phrase }
import ./slate { FaultMarks }
import ./words { Fault, Flaw, Letter }

// Long enough for the page to be drawn, and to hear a press.
const breath = 20ms

pub view Entry(past: PastTry, known_fault: Fault?, is_last: Bool) {
  var judgments = List<Judgment>()
  var hasty: Haste? = none

  // Each remark takes a search or more, so the try is drawn first, and they follow one at a time.
  task think_back {
    run while game.has_apprentice
    restart on past

    @judgments.clear()
    @hasty = none
    for at in 0..past.weighings.size {
      await sleep(breath)
      @judgments.push(judge(past, at))
    }

    await sleep(breath)
    @hasty = haste(past)
  }

  <article class="entry" class.last={is_last}>
    <header>
      <h4 id="try-{past.number}" tabindex="-1">"Try {past.number}"</h4>
      <p class="verdict {past.verdict.name}">{verdict_phrase(past.verdict)}</p>
    </header>
    if past.weighings.is_empty() { <p class="muted">"Nothing was weighed."</p> }
    <ol>
      for i, weighing in past.weighings key i {
        <li>
          <Pans words={past.plea.words} load={weighing.load} tilt={weighing.tilt}>
            view pan(side) {
              <Pan
                words={past.plea.words}
                load={weighing.load}
                side={side}
                weight={past.weight_on(i, side, known_fault)}
                false_letter={past.false_letter}
              />
            }
          </Pans>
          <p class="result">
            "{past_tilt(weighing.tilt)}, leaving "
            <Letters plea={past.plea} suspects={past.left_after(i + 1)}/>
            "."
          </p>
          if game.has_apprentice {
            <Remark past={past} came={weighing.tilt} judgment={@judgments.get(i)}/>
          }
        </li>
      }
    </ol>
    <p class="named">
      "You named {Char(past.named)}. The false letter was {Char(past.false_letter)}."
      if past.verdict == :mistaken { " {reason_phrase(past.named, past.reason())}" }
    </p>
    if past.holds_back_a_weight(known_fault) {
      <small class="muted">
        "A pan that held {Char(past.false_letter)} will show its weight once this baker is caught."
      </small>
    }
    if game.has_apprentice and @hasty is some(hasty) {
      <div class="remark">
        <p>"Salim: " <i>"“{haste_phrase(hasty)}”"</i></p>
        if hasty.instead is some(load) { <Instead words={past.plea.words} load={load}/> }
      </div>
    }
  </article>
}

table past_tilt(tilt: Tilt) -> Str {
  :left  => "The left pan sank"
  :level => "The beam stayed level"
  :right => "The right pan sank"
}

fn reason_phrase(named: Letter, reason: Reason) -> Text {
  match reason {
    :shown_by_apology => "The apology just before had shown {Char(named)}."
    :cleared_by(number) => "Weighing {number} had cleared {Char(named)}."
    :still_suspected => "{Char(named)} could still have been false."
    :never_said => "The plea has no {Char(named)}."
  }
}

view Remark(past: PastTry, came: Tilt, judgment: Judgment?) {
  <div class="remark" class.doubtful={judgment is some(:doubtful(_))}>
    if judgment is some(made) {
      said = judgment_phrase(made, came)
      <p>
        "Salim: "
        <i>
          "“" <strong>{said.first_word}</strong> {said.before_list}
          <Letters plea={past.plea} suspects={said.listed}/>
          "{said.ending}”"
        </i>
      </p>
      if made is :doubtful(doubt) and doubt.instead is some(load) {
        <Instead words={past.plea.words} load={load}/>
      }
    } else {
      <p class="muted">"Salim is thinking it over…"</p>
    }
  </div>
}

view Instead(words: [Text], load: Load) {
  <figure class="instead">
    <figcaption>"He would have weighed"</figcaption>
    <Pans words={words} load={load} tilt={none}>
      view pan(side) { <Pan words={words} load={load} side={side}/> }
    </Pans>
  </figure>
}

// A heap can wrap and a word can't, so the pans need room for the longest word on each.
fn letters_across(words: [Text], load: Load) -> Int {
  [Place.left, Place.right].sum(
    side => positions_on(load, side).map(at => words[at].size).max() else 0
  )
}

// A load in glass. One that was never weighed gets no beam, which would be taken for a level one.
view Pans(words: [Text], load: Load, tilt: Tilt?, pan: view(Place)) {
  <div class="pans" data-tilt={tilt?.name} style.--letters={letters_across(words, load)}>
    pan(:left)
    if tilt is none {
      <em>"against"</em>
    } else {
      <svg viewBox="-24 -16 48 40" role="img" aria-label="against">
        <path d="M0 0v21M-8 22h16"/>
        <path class="arm" d="M-22 0h44M0 0v-12"/>
        <circle r="3.5"/>
      </svg>
    }
    pan(:right)
  </div>
}

// The box round the false letter is there to explain the weight, so a pan has it only if it has a
// weight.
view Pan(
  words: [Text],
  load: Load,
  side: Place,
  weight: Int? = none,
  false_letter: Letter? = none,
) {
  <div class="dish {side.name}">
    <Strips
      words={words}
      positions={positions_on(load, side)}
      boxed={if weight is none { none } else { false_letter }}
    />
  </div>
  if weight is some(total) {
    <p class="weight {side.name}">
      <span class="sr-only">"The {side.name} pan weighed "</span>
      "{total}"
    </p>
  }
}

// Lists the suspects' letters, with the slate's marks where a letter may be false either way.
view Letters(plea: Plea, suspects: [Flaw]) {
  live letters = letters_of(suspects)

  for i, letter in @letters key i {
    if i > 0 {
      if i == @letters.size - 1 { " and " } else { ", " }
    }
    <b>
      "{Char(letter)}"
      if plea.may_be_either_way() { <FaultMarks letter={letter} suspects={suspects}/> }
    </b>
  }
}
