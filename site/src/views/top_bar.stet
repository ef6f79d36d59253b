import icons { Icon }
import ../game
import ../rules/level { Level }
import ../rules/race { Race }
import ../sound
import ./help { Help }
import ./stars { Stars }

pub view TopBar() {
  var shows_help = false

  fn open_help() {
    game.pause()
    @shows_help = true
  }

  <header>
    <h1>"The Walking Washer"</h1>
    <nav aria-label="Launderettes">
      for level in Level.all {
        race = Race { ..game.race, level }
        <button class="plain" aria-pressed={race == game.race} on.click={game.open(race)}>
          <b>{level.title}</b>
          <Stars count={game.best_ms(race).map(time => race.stars(time)) else 0}/>
        </button>
      }
    </nav>
    <div class="tools">
      <Tool label="Pause" disabled={game.phase != :running} on.click={game.pause()}>
        <Icon name={icons.pause}/>
      </Tool>
      <Tool label="Start over" on.click={game.restart()}><Icon name={icons.undo_2}/></Tool>
      <Tool label={if sound.is_muted { "Unmute" } else { "Mute" }} on.click={sound.toggle()}>
        <Icon name={if sound.is_muted { icons.volume_x } else { icons.volume_2 }}/>
      </Tool>
      <Tool label="How to play" on.click={open_help()}><b>"?"</b></Tool>
    </div>
  </header>
  if @shows_help { <Help on.close={@shows_help = false}/> }
}

view Tool(label: Str, children: view(), ...button) {
  <button class="plain tool" aria-label={label} data-tip={label} ...>children()</button>
}
