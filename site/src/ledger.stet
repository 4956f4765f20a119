// The record of this stall's weighings.
import ./balance { Tilt, positions_on }
import ./glass { Glass }
import ./inquiry { Inquiry }
import ./words { Letter }

table relation(tilt: Tilt) -> Str {
  :left  => "outweighed"
  :level => "balanced"
  :right => "weighed less than"
}

pub view Ledger(inquiry: Inquiry) {
  <section class="ledger">
    <h2 class="eyebrow">"Your ledger"</h2>
    if inquiry.weighings.is_empty() { <p class="muted">"Nothing weighed yet."</p> }
    <ol>
      for i, weighing in inquiry.weighings key i {
        <li>
          <Strips words={inquiry.plea.words} positions={positions_on(weighing.load, :left)}/>
          <em>" {relation(weighing.tilt)} "</em>
          <Strips words={inquiry.plea.words} positions={positions_on(weighing.load, :right)}/>
        </li>
      }
    </ol>
  </section>
}

pub view Strips(words: [Text], positions: [Int], boxed: Letter? = none) {
  for at in positions {
    <Glass word={words[at]} position={at} boxed={boxed}/>
  }
}
