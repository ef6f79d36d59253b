import icons { Icon }
import ../game
import ../rules/level { Level }
import ./stars { Stars }

pub view TopBar() {
  <header>
    <h1>"The Walking Washer"</h1>
    <nav aria-label="Launderettes">
      for level in Level.all {
        <button class="plain" aria-pressed={level == game.level} on.click={game.open(level)}>
          <b>{level.title}</b>
          <Stars count={game.best_ms(level).map(time => level.stars(time)) else 0}/>
        </button>
      }
    </nav>
    <div class="tools">
      <Tool label="Pause" disabled={game.phase != :running} on.click={game.pause()}>
        <Icon name={icons.pause}/>
      </Tool>
      <Tool label="Start over" on.click={game.restart()}><Icon name={icons.undo_2}/></Tool>
    </div>
  </header>
}

view Tool(label: Str, children: view(), ...button) {
  <button class="plain tool" aria-label={label} title={label} ...>children()</button>
}
