// The baker's counter. A word that's on a pan leaves its shadow here, so that nothing shifts under
// the pointer, and a second tap finds the same word.
import ./balance { Load, Place }
import ./glass { Glass, Grip }
import ./words { Letter }

pub data Move { position: Int, to: Place }

table after_tap(place: Place) -> Place {
  :counter => :left
  :left    => :right
  :right   => :counter
}

pub view Counter(words: [Text], load: Load, cleared: [Letter], on.move: Move, on.grip: Grip) {
  <div class="counter" class.sparse={words.size < 12} role="group" aria-label="The counter">
    for position, word in words key position {
      place = load[position]
      <button
        id="strip-{position}"
        class="plain strip"
        class.away={place != :counter}
        style.--order={position}
        on.pointerdown={on.grip(Grip { position, press: event })}
        on.click={on.move(Move { position, to: after_tap(place) })}
        on.keydown.left.prevent={on.move(Move { position, to: :left })}
        on.keydown.right.prevent={on.move(Move { position, to: :right })}
        on.keydown.down.prevent={on.move(Move { position, to: :counter })}
      >
        <Glass word={word} position={position} cleared={cleared}/>
        if place != :counter { <span class="whereabouts">{place.name}</span> }
      </button>
    }
    <p class="how">"Tap a word once for the left pan, twice for the right, or drag it."</p>
  </div>
}
