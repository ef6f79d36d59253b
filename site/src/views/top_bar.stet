import ../game
import ../rules/level { Level }

pub view TopBar() {
  <header>
    <h1>"The Walking Washer"</h1>
    <nav aria-label="Launderettes">
      for level in Level.all {
        <button class="plain" aria-pressed={level == game.level} on.click={game.open(level)}>
          <b>{level.title}</b>
        </button>
      }
    </nav>
  </header>
}
