// The last screen, with the whole window alight.
import ./bakers { Baker }
import ./city_window { CityWindow }
import ./game
import ./onward { Onward }
import ./portrait { Portrait }
import ./round { Catch }
import ./scene { Scene }

pub view Finale(scene: Scene) {
  <main class="spread">
    <CityWindow caught={scene.caught}/>
    <div class="tale">
      <p class="eyebrow">"Sunrise"</p>
      <h1 tabindex="-1" autofocus>"The city is awake."</h1>
      <p>
        "In forty years, the balance never once lied to you, and never once told you why. "
        "You hand it to Salim, your apprentice, and walk home along the river with a warm loaf "
        "under your arm. It is a little too heavy."
      </p>
      <ol class="bakers">
        for i, caught in scene.catches key i {
          <li>
            <Portrait baker={Baker.all[i]}/>
            <b class.lucky={not caught.is_certain}>"{Char(caught.letter)}"</b>
            {Baker.all[i].called}
          </li>
        }
      </ol>
      <p class="summary">{summary(scene.catches)}</p>
      <Onward on.press={game.abandon()}>"Walk another morning"</Onward>
    </div>
  </main>
}

fn summary(catches: [Catch]) -> Text {
  proved = catches.count(caught => caught.is_certain)
  weighings = catches.sum(caught => caught.weighings).with_noun("weighing", "weighings")
  apologies = catches.sum(caught => caught.apologies).with_noun("apology", "apologies")
  "{proved} of {catches.size} proved by the balance, with {weighings} and {apologies}."
}
