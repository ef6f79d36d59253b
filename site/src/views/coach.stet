// The words that lie over the launderette, or above it on a phone.
import widgets/shortcuts { KeyCaps }
import ../game
import ../rules/advice { Advice }
import ../words

pub view Coach(is_advice_low: Bool) {
  match game.phase {
    :ready => <Welcome/>
    :running => <p class="advice" class.low={is_advice_low} role="status">
      {words.sentence_for(Advice.on(game.run, game.dial))}
    </p>
    :paused => {
      <div class="notice">
        <h2>"Paused"</h2>
        <button class="primary" autofocus on.click={game.toggle_pause()}>"Carry on"</button>
      </div>
    }
    :over => {}
  }
}

view Welcome() {
  <div class="notice">
    <h2>{game.race.level.title}</h2>
    <p>{game.race.level.blurb}</p>
    <p class="load">{words.how_it_drives(game.race.load)}</p>
    <p class="call">
      "Turn the knob to start"
      <span class="wide-only">", or hold " <KeyCaps keys="up"/></span>
    </p>
  </div>
}
