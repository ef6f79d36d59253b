import widgets/dialog
import widgets/shortcuts
import ../input/keyboard
import ../paint/colors
import ../rules/gait { Gait }
import ../rules/load { Load }
import ../words

pub view Help(on.close) {
  <dialog.Dialog class="help" aria-label="How to play" on.close={on.close()}>
    <h2 tabindex="-1" autofocus>"How to walk a washer"</h2>
    <p>"All you have is the drum. Its speed picks the gait, and its direction steers."</p>
    <div class="columns">
      <dl class="gaits">
        <GaitNote gait={:creep}>"Spin right to inch forward, or left to back up."</GaitNote>
        <GaitNote gait={:pivot}>"It turns on the spot, the way the drum spins."</GaitNote>
        <GaitNote gait={:gallop}>"It bounds ahead, and veers the way the drum spins."</GaitNote>
        <GaitNote gait={:whirl}>"It's too fast to walk, and only sheds water."</GaitNote>
      </dl>
      <shortcuts.Sheet class="keys" commands={keyboard.commands}/>
    </div>
    <p><b>"Each load has its own records. "</b> {Load.all.map(words.how_it_drives).join(" ")}</p>
    <p>
      <b>"The load lightens. "</b>
      "As water spins out, every gait moves up the knob, and each liter leaves a puddle behind you."
    </p>
    <p>
      <b>"The cord is 3 meters long. "</b>
      "Moving the plug takes the nearest free outlet, and cuts the power for a moment. "
      "You can also tap or click that outlet to plug into it."
    </p>
    <p>
      <b>"Feet slide only when they're pushed harder than the floor grips. "</b>
      "Tile is quickest, mats drag, and puddles give you little to push on."
    </p>
    <p><b>"The time for three stars "</b> "is under the clock, beside your best."</p>
    <footer><button class="primary" on.click={on.close()}>"Got it"</button></footer>
  </dialog.Dialog>
}

view GaitNote(gait: Gait, children: view()) {
  <dt style.background-color={colors.of_gait(gait)}>{words.gait_name(gait)}</dt>
  <dd>children()</dd>
}
