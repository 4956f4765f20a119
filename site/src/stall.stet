// The screen for one stall.
import ./bakers { Baker, speech }
import ./balance { empty_load }
import ./bench { Bench }
import ./city_window { CityWindow }
import ./inquiry { Inquiry }
import ./naming { Naming }
import ./portrait { Portrait }
import ./round { Round }

pub view Stall(round: Round, baker: Baker, inquiry: Inquiry) {
  var load = empty_load(inquiry.plea.words)

  <main class="stall">
    <Greeting baker={baker}/>
    <Bench inquiry={inquiry} load={edit @load}/>
    <div class="notes"><Naming inquiry={inquiry}/></div>
    <aside class="progress">
      <CityWindow caught={round.caught()}/>
      <p class="eyebrow">"Stall {Int(baker) + 1} of {Baker.all.size}"</p>
      <p class="arrival">{baker.story().arrival}</p>
    </aside>
  </main>
}

view Greeting(baker: Baker) {
  <header class="greeting">
    <Portrait baker={baker}/>
    <div class="who">
      <h1 tabindex="-1" autofocus>{baker.called}</h1>
      <p class="eyebrow">{baker.story().trade}</p>
    </div>
    <p class="plea">"“{speech(baker)}”"</p>
  </header>
}
