// A word as a strip of colored glass, with a cell for each letter.
import ./words { Letter }

// A press on a strip, which may turn into a drag.
pub data Grip { position: Int, press: PointerEvent }

const hues = [80, 200, 15, 155, 300, 50, 250, 340, 125]

// A strip keeps the color of its position in the plea, wherever it's drawn.
pub view Glass(word: Str, position: Int, cleared: [Letter] = [], boxed: Letter? = none) {
  <span
    class="glass"
    role="img"
    aria-label={word.lower_ascii()}
    style.--hue={hues[position % hues.size]}
  >
    for i, letter in word.chars.list() key i {
      <span
        class="cell"
        class.cleared={cleared.any(other => Char(other) == letter)}
        class.boxed={boxed is some(other) and Char(other) == letter}
      >
        "{letter}"
      </span>
    }
  </span>
}
