// The last screen, with the whole window alight.
import ./bakers { Baker }
import ./city_window { CityWindow }
import ./game
import ./portrait { Portrait }
import ./round { Catch }
import ./scene { Scene }
import ./single_click { SingleClickButton }

pub view Finale(scene: Scene, on.read: Baker) {
  <main class="spread">
    <CityWindow caught={scene.caught}/>
    <div class="tale">
      <p class="eyebrow">"Sunrise"</p>
      <h1 tabindex="-1" autofocus>"The city is awake."</h1>
      <p>
        "In forty years, the balance never once lied to you, and never once told you why. "
        "You hand it to Salim, your apprentice, and walk home along the river with a warm loaf "
        "under your arm. It is a little too heavy."
      </p>
      <ol class="bakers">
        for i, caught in scene.catches key i {
          <li>
            <SingleClickButton class="plain" on.press={on.read(Baker.all[i])}>
              <Portrait baker={Baker.all[i]}/>
              <b class.lucky={not caught.is_certain}>"{Char(caught.letter)}"</b>
              {Baker.all[i].called}
              if not caught.is_certain { <small>"lucky"</small> }
            </SingleClickButton>
          </li>
        }
      </ol>
      <small class="muted">"Choose a baker to read their part of the casebook."</small>
      <p class="summary">{summary(scene.catches)}</p>
      <div>
        <SingleClickButton class="primary" on.press={game.ask_to_leave()}>
          "Walk another morning"
        </SingleClickButton>
      </div>
    </div>
  </main>
}

fn summary(catches: [Catch]) -> Text {
  proved = catches.count(caught => caught.is_certain)
  weighings = catches.sum(caught => caught.weighings).with_noun("weighing", "weighings")
  apologies = catches.sum(caught => caught.apologies).with_noun("apology", "apologies")
  "{proved} of {catches.size} proved by the balance, with {weighings} and {apologies}."
}
