// The rules, for whoever asks.
import widgets/dialog { Dialog }
import ./glass { Glass }

pub view Help(on.close) {
  <Dialog aria-label="How to weigh words" on.close={on.close()}>
    <div class="stack">
      <h2 tabindex="-1" autofocus>"How to weigh words"</h2>
      <p>
        "A true letter weighs one. At each stall, one letter is false wherever it appears. "
        "A hollow letter weighs nothing, and a heavy one weighs two. "
        "The slate says which to look for."
      </p>
      <p class="row">
        <Glass word="FATHER" position={1}/>
        "against"
        <Glass word="NEVER" position={0}/>
      </p>
      <p>
        "Six letters should outweigh five. If you’re hunting a hollow letter and these balance, "
        "it must be F, A, T or H."
      </p>
      <p>
        "A pan takes as many words as you like. Tap them, drag them, or use the keys ←, → and ↓. "
        "Nothing is spent until you press Weigh."
      </p>
      <p>
        "A repeat is free. Set the same words against each other again, on either side, "
        "and the beam shows their tilt at once."
      </p>
      <p>
        "The casebook keeps every try of the morning, and the story of each baker you catch. "
        "Open it whenever you like, since reading costs nothing."
      </p>
      <p>"Well chosen, your weighings are always enough to be sure of the letter."</p>
      <button class="primary" on.click={on.close()}>"Back to the market"</button>
    </div>
  </Dialog>
}
