// The screen for one stall.
import ./apprentice { Apprentice }
import ./bakers { Baker, speech }
import ./balance { empty_load }
import ./bench { Bench }
import ./city_window { CityWindow }
import ./game
import ./inquiry { Inquiry }
import ./ledger { Ledger }
import ./naming { Naming }
import ./portrait { Portrait }
import ./scene { Scene }
import ./slate { Slate }

pub view Stall(scene: Scene, baker: Baker, inquiry: Inquiry) {
  var load = empty_load(inquiry.plea.words)
  live cleared = if game.has_apprentice { inquiry.cleared() } else { scene.crossed_out }

  <main class="stall">
    <Greeting baker={baker}/>
    <Bench inquiry={inquiry} cleared={@cleared} load={edit @load}/>
    <div class="notes">
      <Slate inquiry={inquiry} cleared={@cleared}/>
      <Naming inquiry={inquiry} cleared={@cleared}/>
      <Apprentice inquiry={inquiry} load={edit @load} key={inquiry.weighings.size}/>
      <Ledger inquiry={inquiry}/>
    </div>
    <aside class="progress">
      <CityWindow caught={scene.caught}/>
      <p class="eyebrow">"Stall {Int(baker) + 1} of {Baker.all.size}"</p>
    </aside>
  </main>
}

view Greeting(baker: Baker) {
  <header class="greeting">
    <Portrait baker={baker}/>
    <div class="who">
      <h1 tabindex="-1" autofocus>{baker.called}</h1>
      <p class="eyebrow">{baker.story().trade}</p>
    </div>
    <p class="plea">"“{speech(baker)}”"</p>
    <p class="arrival">{baker.story().arrival}</p>
  </header>
}
