// Where the weighing is done: the balance, the counter and their buttons.
import ./apprentice { Forecast }
import ./balance { Load, empty_load }
import ./counter { Counter, Move }
import ./game
import ./inquiry { Inquiry }
import ./phrases { beam_report }
import ./scales { Scales }
import ./words { Letter }

pub view Bench(inquiry: Inquiry, cleared: [Letter], edit load: Load) {
  live words = inquiry.plea.words
  live reading = inquiry.reading(@load)

  fn put(move: Move) { @load[move.position] = move.to }

  fn weigh() {
    game.weigh(@load)

    // The button that was pressed is now disabled, and would lose the focus.
    Window.focus("clear-pans")
  }

  <section class="bench" aria-label="The balance">
    <Scales
      words={@words}
      load={@load}
      reading={@reading}
      cleared={cleared}
      on.take_off={put(Move { position: value, to: :counter })}
    />
    <Counter words={@words} load={@load} cleared={cleared} on.move={put(value)}/>
    if game.has_apprentice { <Forecast inquiry={inquiry} load={@load}/> }
    <div class="controls">
      <div class="standing">
        <p class="report" class.is-read={@reading is not none} role="status">
          {beam_report(inquiry, @load)}
        </p>
        <Tokens left={inquiry.weighings_left()} allowed={inquiry.plea.allowed_weighings}/>
      </div>
      <button
        id="clear-pans"
        disabled={@load == empty_load(@words)}
        on.click={@load = empty_load(@words)}
      >
        "Clear the pans"
      </button>
      <button class="primary" disabled={inquiry.refusal(@load) is not none} on.click={weigh()}>
        "Weigh"
      </button>
    </div>
  </section>
}

view Tokens(left: Int, allowed: Int) {
  <p class="tokens">
    for token in 0..allowed { <span class="token" class.spent={token >= left}></span> }
    <span class="muted">"{left.with_noun("weighing", "weighings")} left"</span>
  </p>
}
