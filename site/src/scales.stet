// The drawing of the balance.
import ./balance { Load, Place, Tilt, positions_on }
import ./glass { Glass, Grip }
import ./words { Letter }

// While `reading` is none, the beam is drawn pinned, so that nobody takes it for a level one.
pub view Scales(
  words: [Text],
  load: Load,
  reading: Tilt?,
  cleared: [Letter],
  on.take_off: Int,
  on.grip: Grip,
) {
  <div id="scales" class="scales" data-tilt={reading?.name else "pinned"}>
    <Stand/>
    <div class="beam">
      <Beam/>
      for side in [Place.left, Place.right] {
        <Pan
          side={side}
          words={words}
          positions={positions_on(load, side)}
          cleared={cleared}
          on.take_off={on.take_off(value)}
          on.grip={on.grip(value)}
        />
      }
    </div>
    <svg class="pin" viewBox="0 0 700 270" aria-hidden="true">
      <path d="M333 19h40" stroke="#ef6a6a" stroke-width="5" stroke-linecap="round"/>
      <circle cx="381" cy="19" r="7" fill="none" stroke="#ef6a6a" stroke-width="3.5"/>
    </svg>
  </div>
}

view Stand() {
  <svg class="stand" viewBox="0 0 700 270" aria-hidden="true">
    <linearGradient id="brass">
      <stop offset="0" stop-color="#8f6224"/>
      <stop offset="0.38" stop-color="#f8dc92"/>
      <stop offset="0.62" stop-color="#d9a648"/>
      <stop offset="1" stop-color="#7c521d"/>
    </linearGradient>
    <g fill="url(#brass)" stroke="#3a2410" stroke-width="1.2">
      <path d="M318 16q32 -20 64 0l-4 7q-28 -17 -56 0Z"/>
      <path d="M350 6v8M339 7l2 8M361 7l-2 8"/>
      <path d="M345 52h10l3 170h-16Z"/>
      <path d="M350 112q26 22 0 44q-26 -22 0 -44Z"/>
      <path d="M340 214h20q2 34 46 44h-112q44 -10 46 -44Z"/>
      <rect x="334" y="208" width="32" height="9" rx="4"/>
      <rect x="284" y="257" width="132" height="13" rx="4"/>
    </g>
    <path d="M350 124l6 10l-6 10l-6 -10Z" fill="#2aa5b4" stroke="#3a2410"/>
  </svg>
}

view Beam() {
  <svg class="arms" viewBox="-210 -50 420 100" aria-hidden="true">
    <g fill="url(#brass)" stroke="#3a2410" stroke-width="1.2">
      <path d="M-5 0L0 -46L5 0Z"/>
      <path d="M-210 -3Q-60 -3 0 -12Q60 -3 210 -3v6Q60 3 0 12Q-60 3 -210 3Z"/>
      <circle cx="-210" r="7"/>
      <circle cx="210" r="7"/>
      <path d="M-14 -14h28v28h-28Z"/>
      <path d="M0 -20L20 0L0 20L-20 0Z"/>
      <circle r="6.5" fill="#2aa5b4"/>
    </g>
  </svg>
}

// The size of a pan's letters, in hundredths of the balance's width. They shrink to fit a big heap.
fn letter_size(words: [Text], positions: [Int]) -> F64 {
  longest = positions.map(at => words[at].size).max() else 1
  total = max(positions.sum(at => words[at].size), 1)
  min(23.0 / F64(longest), 12.0 / F64(total).sqrt())
}

view Pan(
  side: Place,
  words: [Text],
  positions: [Int],
  cleared: [Letter],
  on.take_off: Int,
  on.grip: Grip,
) {
  live letter_count = positions.sum(at => words[at].size)

  <div class="pan pan-{side.name}" role="group" aria-label="The {side.name} pan" tabindex="-1">
    <svg viewBox="-130 0 260 186" aria-hidden="true">
      <path class="chains" d="M-124 150L0 4L124 150"/>
      <g fill="url(#brass)" stroke="#3a2410" stroke-width="1.2">
        <path d="M-125 153Q-100 185 0 185Q100 185 125 153Z"/>
        <rect x="-129" y="149" width="258" height="6" rx="3"/>
      </g>
    </svg>
    <div class="heap" style.--size={letter_size(words, positions)}>
      for at in positions {
        <button
          class="plain"
          aria-label="Take off {words[at].lower_ascii()}"
          on.pointerdown={on.grip(Grip { position: at, press: event })}
          on.click={on.take_off(at)}
        >
          <Glass word={words[at]} position={at} cleared={cleared}/>
        </button>
      }
    </div>
    <p class="tally">
      if @letter_count > 0 { {@letter_count.with_noun("letter", "letters")} }
    </p>
  </div>
}
