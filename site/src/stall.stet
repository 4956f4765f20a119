// The screen for one stall.
import ./bakers { Baker, speech }
import ./city_window { CityWindow }
import ./glass { Glass }
import ./inquiry { Inquiry }
import ./portrait { Portrait }
import ./round { Round }

pub view Stall(round: Round, baker: Baker, inquiry: Inquiry) {
  <main class="stall">
    <Greeting baker={baker}/>
    <div class="bench">
      for position, word in inquiry.plea.words key position {
        <Glass word={word} position={position}/>
      }
    </div>
    <aside class="progress">
      <CityWindow caught={round.catches.map(caught => caught.letter)}/>
      <p class="eyebrow">"Stall {Int(baker) + 1} of {Baker.all.size}"</p>
      <p class="arrival">{baker.story().arrival}</p>
    </aside>
  </main>
}

view Greeting(baker: Baker) {
  <header class="greeting">
    <Portrait baker={baker}/>
    <div class="who">
      <h1 tabindex="-1" autofocus>{baker.called}</h1>
      <p class="eyebrow">{baker.story().trade}</p>
    </div>
    <p class="plea">"“{speech(baker)}”"</p>
  </header>
}
