// The window of the waking city, which has a pane for each baker.
import ./bakers { Baker }
import ./city { City }
import ./words { Letter }

const frame = "M2 538V212C2 100 104 56 180 2C256 56 358 100 358 212V538Z"

// A pane's outline, and the place where its letter is set.
data Pane { outline: Text, x: Int, y: Int }

fn square(left: Int) -> Pane {
  Pane { outline: "M{left} 408h104v116h-104Z", x: left + 52, y: 522 }
}

fn lancet(left: Int) -> Pane {
  outline = "M{left} 400v-122c0 -22 32 -26 52 -39c20 13 52 17 52 39v122Z"
  Pane { outline, x: left + 52, y: 402 }
}

const crown = "M16 232V212C16 108 110 70 180 19C250 70 344 108 344 212V232Z"

table pane_of(baker: Baker) -> Pane {
  :yusuf      => square(16)
  :maryam     => square(128)
  :zaynab     => square(240)
  :ishaq      => lancet(16)
  :farrukh    => lancet(128)
  :dawud      => lancet(240)
  :umm_khalil => Pane { outline: crown, x: 180, y: 150 }
}

const stonework = frame + Baker.all.map(baker => pane_of(baker).outline).join("")

// With `is_kindling`, the newest pane is seen to light up.
pub view CityWindow(caught: [Letter], is_kindling: Bool = false) {
  <svg
    class="window"
    viewBox="0 0 360 540"
    role="img"
    aria-label="A window of the city, with {caught.size} of {Baker.all.size} panes lit"
    style.--lit={caught.size}
  >
    <clipPath id="window-frame"><path d={frame}/></clipPath>
    <radialGradient id="window-light">
      <stop offset="0" stop-color="#fff6d6" stop-opacity="0.3"/>
      <stop offset="0.65" stop-color="#fff6d6" stop-opacity="0"/>
      <stop offset="1" stop-color="#2a1030" stop-opacity="0.16"/>
    </radialGradient>
    <g clip-path="url(#window-frame)"><City/></g>
    for i, baker in Baker.all key baker {
      <path d={pane_of(baker).outline} fill="url(#window-light)"/>
      <path
        class="pane"
        class.lit={i < caught.size}
        class.kindling={is_kindling and i == caught.size - 1}
        data-baker={baker.name}
        d={pane_of(baker).outline}
      />
    }
    <path class="stonework" d={stonework} fill-rule="evenodd"/>
    for i, letter in caught key i {
      pane = pane_of(Baker.all[i])
      <g class="seal" transform="translate({pane.x} {pane.y})">
        <circle r="13"/>
        <text y="5.5">"{Char(letter)}"</text>
      </g>
    }
  </svg>
}
