// Draws Salim's help: his switch, his advice, his button and his forecast.
import ./balance { Load, Tilt, explaining }
import ./game
import ./inquiry { Inquiry, letters_of }
import ./salim/advice { advise, hint, offers_a_hint }
import ./salim/wording { advice_phrase, forecast_heading, no_hint_phrase }
import ./slate { FaultMarks }
import ./words { Flaw }

pub view Apprentice(inquiry: Inquiry, edit load: Load) {
  var is_stumped = false

  // His advice may take a search, which shouldn't run again each time that a word is moved.
  live said = advice_phrase(advise(inquiry))

  fn load_pans() {
    match hint(inquiry) {
      some(sure) => {
        @load = sure
        Window.scroll_into_view("scales")
      }
      none => @is_stumped = true
    }
  }

  <section class="apprentice" aria-label="Your apprentice">
    <ApprenticeSwitch label="Salim, your apprentice, helps"/>
    if game.has_apprentice {
      <p class="advice" role="status">
        if @is_stumped { "“{no_hint_phrase}”" } else { "“{@said}”" }
      </p>
      if offers_a_hint(inquiry) {
        <button class="small" on.click={load_pans()}>"Let Salim load the pans"</button>
      }
    }
  </section>
}

pub view ApprenticeSwitch(label: Str) {
  <label>
    <input
      type="checkbox"
      role="switch"
      checked={game.has_apprentice}
      on.change={game.set_apprentice(checked)}
    />
    {label}
  </label>
}

// Shows which suspects each tilt would leave, before a weighing is spent, and afterward
// picks out the one that came true.
pub view Forecast(inquiry: Inquiry, load: Load) {
  live can_weigh = inquiry.refusal(load) is none
  live reading = inquiry.reading(load)

  <dl class="forecast">
    for seen in Tilt.all {
      is_shown = @can_weigh or @reading == seen
      <div class.idle={not is_shown} class.came-true={@reading == seen}>
        <dt>{forecast_heading(seen)}</dt>
        <dd>
          if is_shown {
            <Suspects
              flaws={explaining(inquiry.plea.words, inquiry.suspects, load, seen)}
              shows_marks={inquiry.plea.may_be_either_way()}
            />
          }
        </dd>
      </div>
    }
  </dl>
}

view Suspects(flaws: [Flaw], shows_marks: Bool) {
  if flaws.is_empty() { <i class="muted">"none"</i> }
  for letter in letters_of(flaws) {
    <b>
      "{Char(letter)}" if shows_marks { <FaultMarks letter={letter} suspects={flaws}/> }
    </b>
  }
}
