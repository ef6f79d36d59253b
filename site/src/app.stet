import browser
import widgets/tooltips { Tooltips }
import ./game
import ./input/keyboard
import ./input/pointer
import ./sound
import ./views/finish { Finish }
import ./views/panel { Panel }
import ./views/stage { Stage }
import ./views/top_bar { TopBar }

// Only the end of a run and the mute button save anything, so no other control can erase a record.
claim never uses Storage.set except [game.finish, sound.toggle]

// Every note goes through `play`, which is where muting is checked.
claim never uses sound.Speaker except [sound.play]

with sound.Speaker = sound.WebAudio {}

view Page() {
  <main
    class="light"
    on.mount={pointer.watch()}
    on.keydown={
      sound.allow()
      keyboard.key_down(event)
    }
    on.keyup={keyboard.key_up(event)}
    on.pointerdown={sound.allow()}
    on.pointerup={sound.allow()}
  >
    <TopBar/>
    <Stage/>
    <Panel/>
    if game.outcome is some(outcome) { <Finish outcome={outcome}/> }
    <Tooltips/>
  </main>
}
