// The first screen.
import ./apprentice { ApprenticeSwitch }
import ./city_window { CityWindow }
import ./game { Morning }
import ./glass { Glass }

pub view Title() {
  var morning: Morning? = none

  <main class="spread">
    <CityWindow caught={[]}/>
    <div class="tale">
      <p class="eyebrow">"Baghdad, an hour before dawn"</p>
      <h1 aria-label="Weigh the Baker’s Words" tabindex="-1" autofocus>
        for position, word in ["WEIGH", "THE", "BAKER’S", "WORDS"] key position {
          <Glass word={word} position={position}/>
        }
      </h1>
      <p>
        "You are the market inspector, and this is your last round. Seven bakers have seven excuses, "
        "and every word they say drops onto the counter as a strip of colored glass."
      </p>
      <p>
        "Every letter weighs the same, except for one that is false wherever it appears. "
        "Set word against word, watch the beam, and name it."
      </p>
      <form class="setting-out" on.submit={game.begin(@morning)}>
        <ApprenticeSwitch label="Bring Salim, your apprentice, to keep track of the letters"/>
        <div class="row">
          <button class="primary">"Begin the round"</button>
          <label class="morning">
            "Morning no."
            <input inputmode="numeric" placeholder="any" value={edit @morning}/>
          </label>
        </div>
        <small class="muted">"Friends who choose the same morning hunt the same letters."</small>
      </form>
    </div>
  </main>
}
