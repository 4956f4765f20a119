// Where the weighing is done: the balance, the counter and their buttons.
import page
import extra/sortable/dragging { Point }
import ./apprentice { Forecast }
import ./balance { Load, Place, empty_load }
import ./counter { Counter, Move }
import ./game
import ./glass { Glass, Grip }
import ./inquiry { Inquiry }
import ./phrases { beam_report }
import ./scales { Scales }
import ./sound
import ./words { Letter }

// A browser still takes a touch for a tap if the finger strays by about this many pixels.
const tap_reach = 16.0

pub view Bench(inquiry: Inquiry, cleared: [Letter], edit load: Load) {
  live words = inquiry.plea.words
  live reading = inquiry.reading(@load)

  // The word that's being dragged.
  var held: Grip? = none
  live drag = dragging.drag<Grip>(
    on.lift: @held = value,
    on.follow: {},
    on.drop: put_down(),
    on.cancel: @held = none,
  )

  task call_off_drag {
    run while @held is not none

    await Window.wait_for_key("Escape")
    @held = none
  }

  fn put(move: Move) {
    @load[move.position] = move.to
    sound.clink(@words[move.position])
  }

  fn put_down() {
    grip = @held.take() else return

    // A slow tap lifts the strip too, and it's the click that follows which moves it.
    if is_where_it_began(grip, @drag.pointer) { return }
    put(Move { position: grip.position, to: place_under(@drag.pointer) })
  }

  fn weigh() {
    game.weigh(@load)
    if game.scene?.inquiry?.reading(@load) is some(seen) { sound.swing(seen) }

    // The button that was pressed is now disabled, and would lose the focus.
    Window.focus("clear-pans")
    Window.scroll_into_view("scales")
  }

  fn clear_pans() {
    @load = empty_load(@words)

    // This button is now disabled too.
    Window.focus("strip-0")
  }

  <section
    class="bench"
    class.dragging={@drag.is_lifted}
    aria-label="The balance"
    on.touchmove={if @drag.is_lifted { event.prevent_default() }}
  >
    <Scales
      words={@words}
      load={@load}
      reading={@reading}
      cleared={cleared}
      on.grip={@drag.begin(value, value.press.handle)}
      on.take_off={put(Move { position: value, to: :counter })}
    />
    <Counter
      words={@words}
      load={@load}
      cleared={cleared}
      on.move={put(value)}
      on.grip={@drag.begin(value, value.press.handle)}
    />
    if @held?.position is some(position) {
      <div class="held" style.left="{@drag.pointer.x}px" style.top="{@drag.pointer.y}px">
        <Glass word={@words[position]} position={position} cleared={cleared}/>
      </div>
    }
    if game.has_apprentice { <Forecast inquiry={inquiry} load={@load}/> }
    <div class="controls">
      <div class="standing">
        <p class="report" class.is-read={@reading is not none} role="status">
          {beam_report(inquiry, @load)}
        </p>
        <Tokens left={inquiry.weighings_left()} allowed={inquiry.plea.allowed_weighings}/>
      </div>
      <button id="clear-pans" disabled={@load == empty_load(@words)} on.click={clear_pans()}>
        "Clear the pans"
      </button>
      <button class="primary" disabled={inquiry.refusal(@load) is not none} on.click={weigh()}>
        "Weigh"
      </button>
    </div>
  </section>
}

fn is_where_it_began(grip: Grip, pointer: Point) -> Bool {
  max((pointer.x - grip.press.client_x).abs(), (pointer.y - grip.press.client_y).abs()) <= tap_reach
}

// A word that's dropped anywhere but on a pan goes back to the counter.
fn place_under(pointer: Point) -> Place {
  for side in [Place.left, Place.right] {
    pan = page.rect(".pan-{side.name}") else continue
    if 0.0 <= pointer.x - pan.x <= pan.width and 0.0 <= pointer.y - pan.y <= pan.height {
      return side
    }
  }

  :counter
}

view Tokens(left: Int, allowed: Int) {
  <p class="tokens">
    for token in 0..allowed { <span class="token" class.spent={token >= left}></span> }
    <span class="muted">"{left.with_noun("weighing", "weighings")} left"</span>
  </p>
}
