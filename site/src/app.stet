import icons { Icon }
import widgets/dialog
import ./casebook { Bookmark, Casebook }
import ./finale { Finale }
import ./game
import ./help { Help }
import ./outcome { Outcome }
import ./scene { Scene }
import ./stall { Stall }
import ./title { Title }

// No press erases a casebook without asking first. The round's own moves only add to it, and
// beginning a round never replaces one.
claim before game.abandon() { dialog.confirm returned true }
claim never uses game.change_round except [game.abandon, game.begin, game.play]
claim never uses Storage.set except [game.change_round, game.set_sound, game.set_apprentice]

view Page() {
  <div class="market dark" style.--dawn={game.scene?.caught.size else 0}>
    if game.scene is some(scene) and game.morning_number is some(morning) {
      <Walk scene={scene} morning={morning}/>
    } else {
      <Title/>
    }
    <dialog.ConfirmDialog/>
  </div>
}

view Walk(scene: Scene, morning: Int) {
  var bookmark: Bookmark? = none

  <TopBar morning={morning} on.read={@bookmark = :last_part}/>

  // The key gives each try at each stall a fresh screen, with empty pans.
  <Screen
    scene={scene}
    on.read={@bookmark = value}
    key="{morning} {scene.catches.size} {scene.apologies}"
  />
  if @bookmark is some(bookmark) {
    <Casebook scene={scene} bookmark={bookmark} on.close={@bookmark = none}/>
  }
}

view Screen(scene: Scene, on.read: Bookmark) {
  live is_named = scene.finding is not none

  task start_at_top {
    restart on @is_named

    Window.scroll("html", 0, 0)
  }

  if scene.baker is some(baker) and scene.inquiry is some(inquiry) {
    if scene.finding is some(finding) {
      <Outcome scene={scene} baker={baker} finding={finding} on.look_back={on.read(:last_try)}/>
    } else {
      <Stall scene={scene} baker={baker} inquiry={inquiry}/>
    }
  } else {
    <Finale scene={scene} on.read={on.read(:part_of(value))}/>
  }
}

view TopBar(morning: Int, on.read) {
  var shows_help = false

  <header class="top-bar">
    <p>
      <span class="name">"Weigh the Baker’s Words"</span>
      <span class="muted">"Morning no. {morning}"</span>
    </p>
    <button
      class="ghost small"
      aria-label={if game.has_sound { "Mute" } else { "Unmute" }}
      on.click={game.set_sound(not game.has_sound)}
    >
      <Icon name={if game.has_sound { icons.volume_2 } else { icons.volume_x }}/>
    </button>
    <button class="ghost small" on.click={on.read()}>"Casebook"</button>
    <button class="ghost small" on.click={@shows_help = true}>"Rules"</button>
    <button class="ghost small" on.click={game.ask_to_leave()}>"Start over"</button>
  </header>
  if @shows_help { <Help on.close={@shows_help = false}/> }
}
