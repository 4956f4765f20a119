// What follows the naming of a letter: the baker's story, or the inspector's apology.
import ./bakers { Baker }
import ./city_window { CityWindow }
import ./game
import ./inquiry { Finding }
import ./phrases { verdict_phrase }
import ./portrait { Portrait }
import ./scene { Scene }
import ./single_click { SingleClickButton }

pub view Outcome(scene: Scene, baker: Baker, finding: Finding, on.look_back) {
  live is_caught = finding.is_catch()

  <main class="spread">
    <CityWindow caught={scene.caught} is_kindling={@is_caught}/>
    <div class="tale">
      if @is_caught {
        <Confession baker={baker} finding={finding}/>
      } else {
        <Apology baker={baker} finding={finding}/>
      }
      <div class="row">
        <SingleClickButton class="primary" on.press={game.move_on()}>
          if not @is_caught {
            "Hear the plea again"
          } else if Baker.all.last() == baker {
            "Close the ledger"
          } else {
            "Walk on"
          }
        </SingleClickButton>
        <SingleClickButton on.press={on.look_back()}>"Look back"</SingleClickButton>
      </div>
    </div>
  </main>
}

view Heading(baker: Baker, above: Str, title: Str) {
  <header class="heading">
    <Portrait baker={baker}/>
    <div>
      <p class="eyebrow">{above}</p>
      <h1 tabindex="-1" autofocus>{title}</h1>
    </div>
  </header>
}

view Confession(baker: Baker, finding: Finding) {
  <Heading
    baker={baker}
    above={verdict_phrase(finding.verdict)}
    title="The {Char(finding.named)} is {finding.truth.fault.name}."
  />
  <p>{baker.story().reason}</p>
  <p class="ruling">{baker.story().ruling}</p>
}

view Apology(baker: Baker, finding: Finding) {
  <Heading
    baker={baker}
    above={verdict_phrase(finding.verdict)}
    title="The {Char(finding.named)} is true."
  />
  <p>
    "{baker.called} waits while you try it again, and is kind enough to say nothing. "
    "The false letter was {Char(finding.truth.letter)}."
  </p>
  <p class="ruling">
    "You beg pardon, sweep the counter, and ask to hear it all once more. "
    "The words will fall the same, but a different letter will be false."
  </p>
}
