import icons { Icon }
import widgets/dialog
import ./finale { Finale }
import ./game
import ./help { Help }
import ./outcome { Outcome }
import ./round { Round }
import ./stall { Stall }
import ./title { Title }

view Page() {
  <div class="market dark" style.--dawn={game.round.map(round => round.caught().size) else 0}>
    if game.round is some(round) {
      <TopBar round={round}/>
      // The key gives each try at each stall a fresh screen, with empty pans.
      <Screen round={round} key="{round.seed} {round.catches.size} {round.visit.apologies}"/>
    } else {
      <Title/>
    }
    <dialog.ConfirmDialog/>
  </div>
}

view Screen(round: Round) {
  live inquiry = round.inquiry()
  live is_named = round.visit.named is not none

  task start_at_top {
    restart on @is_named

    Window.scroll("html", 0, 0)
  }

  if round.baker() is some(baker) and @inquiry is some(inquiry) {
    if round.finding() is some(finding) {
      <Outcome round={round} baker={baker} finding={finding}/>
    } else {
      <Stall round={round} baker={baker} inquiry={inquiry}/>
    }
  } else {
    <Finale round={round}/>
  }
}

view TopBar(round: Round) {
  var shows_help = false

  <header class="top-bar">
    <p>
      <span class="name">"Weigh the Baker’s Words"</span>
      <span class="muted">"Morning no. {round.seed}"</span>
    </p>
    <button
      class="ghost small"
      aria-label={if game.has_sound { "Mute" } else { "Unmute" }}
      on.click={game.toggle_sound()}
    >
      <Icon name={if game.has_sound { icons.volume_2 } else { icons.volume_x }}/>
    </button>
    <button class="ghost small" on.click={@shows_help = true}>"Rules"</button>
    <button class="ghost small" on.click={await start_over()}>"Start over"</button>
  </header>
  if @shows_help { <Help on.close={@shows_help = false}/> }
}

fn start_over() {
  is_sure = await dialog.confirm(
    "Leave this round?",
    detail: "The window will go dark again.",
    accept: "Leave it",
    decline: "Stay",
    is_destructive: true,
  )
  if is_sure { game.abandon() }
}
