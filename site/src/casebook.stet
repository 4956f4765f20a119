// The casebook, which has a part for each baker at whose stall a letter has been named.
import widgets/dialog { Dialog }
import widgets/tabs
import ./apprentice { ApprenticeSwitch }
import ./bakers { Baker, speech }
import ./entry { Entry }
import ./game
import ./history { Confession, Part }
import ./phrases { verdict_phrase }
import ./portrait { Portrait }
import ./scene { Scene }
import ./slate { key_to_marks }

// Where the casebook opens.
pub type Bookmark = last_part | last_try | part_of(Baker)

fn bakers_with_parts(scene: Scene) -> List<Baker> {
  has_named_here = scene.apologies > 0 or scene.finding is not none
  Baker.all.filter(baker => {
    Int(baker) < scene.catches.size or (baker == scene.baker and has_named_here)
  })
}

pub view Casebook(scene: Scene, bookmark: Bookmark, on.close) {
  var chosen = if bookmark is :part_of(baker) { baker } else { bakers_with_parts(scene).last() }
  live bakers = bakers_with_parts(scene)
  live selected = @bakers.first_where(baker => baker == @chosen) else @bakers.last()

  task look_back {
    if bookmark != :last_try { return }
    number = scene.apologies + 1

    // This goes a little past the top of the try. If a sliver of the one above showed, the browser
    // would hold that one still as its remarks came in.
    Window.scroll_to_row("tries", "{number}", 2.0)
    Window.focus("try-{number}")
  }

  <Dialog class="casebook" aria-label="The casebook" on.close={on.close()}>
    <header class="cover">
      <h2 tabindex="-1" autofocus>"Casebook"</h2>
      if @selected is not none {
        <ApprenticeSwitch label="Salim helps"/>
      }
      <button class="small" on.click={on.close()}>"Close"</button>
    </header>
    if @selected is some(baker) and game.part(baker) is some(part) {
      <tabs.Tabs
        id="parts"
        class="thumbs"
        aria-label="The bakers"
        items={@bakers}
        selected={baker}
        on.select={@chosen = value}
      >
        view label(other) {
          <Portrait baker={other}/>
          <span class="called">{other.called}</span>
        }
      </tabs.Tabs>
      <tabs.Panel id="parts" class="leaf" key={baker}><BakersPart part={part}/></tabs.Panel>
    } else {
      <p class="blank">
        "Nothing is written here yet. Once you name a letter, the casebook will hold that try: "
        "each weighing, the letters it left, and the verdict. Catch a baker, and it will hold "
        "their story too."
      </p>
    }
  </Dialog>
}

view BakersPart(part: Part) {
  live last_number = part.tries.last()?.number
  live known_fault = part.known_fault()

  <header class="who">
    <h3>{part.baker.called}</h3>
    <p class="eyebrow">{part.baker.story().trade}</p>
    <p class="plea">"“{speech(part.baker)}”"</p>
    if part.baker.plea().may_be_either_way() and not part.tries.is_empty() {
      <small class="muted">"On the slate: {key_to_marks}"</small>
    }
  </header>
  if part.unkept > 0 { <p class="unkept">{unkept_note(part.unkept)}</p> }
  <div id="tries" class.several={part.tries.size > 1}>
    for past in part.tries key past.number row_height 480 {
      <Entry past={past} known_fault={@known_fault} is_last={past.number == @last_number}/>
    }
  </div>
  if part.confession is some(confession) { <Story confession={confession}/> }
}

fn unkept_note(tries: Int) -> Text {
  match tries {
    1 => "Try 1 came before the casebook, so its weighings weren’t kept."
    2 => "Tries 1 and 2 came before the casebook, so their weighings weren’t kept."
    else => "Tries 1 to {tries} came before the casebook, so their weighings weren’t kept."
  }
}

view Story(confession: Confession) {
  <section class="story">
    <p class="eyebrow">
      {verdict_phrase(if confession.is_certain { :certain } else { :lucky })}
    </p>
    <h4>"The {Char(confession.flaw.letter)} is {confession.flaw.fault.name}."</h4>
    <p>{confession.story.reason}</p>
    <p class="ruling">{confession.story.ruling}</p>
  </section>
}
