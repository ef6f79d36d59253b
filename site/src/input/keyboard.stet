// What each key does.
import widgets/shortcuts { Command }
import ../game
import ./held_keys { KnobKey }

pub type Order = faster | slower | left | right | plug | next_load | pause | restart

// No key leaves a dialog, so the finish listens for this one itself.
pub const restart_keys: shortcuts.Keys = "r"

pub const commands: List<Command<Order>> = [
  Command { id: :faster, label: "Speed the drum up", keys: "up" },
  Command { id: :slower, label: "Slow the drum down", keys: "down" },
  Command { id: :left, label: "Spin it left", keys: "left" },
  Command { id: :right, label: "Spin it right", keys: "right" },
  Command { id: :plug, label: "Move the plug", keys: "space" },
  Command { id: :next_load, label: "Take the next load", keys: "l" },
  Command { id: :pause, label: "Pause", keys: "p" },
  Command { id: :restart, label: "Start over", keys: restart_keys },
]

var listener = shortcuts.Listener()

pub fn key_down(event: KeyEvent) {
  // The focus can move while a key is held, and its repeats mustn't press the button that gets it.
  if event.repeat and event.key is " " | "Enter" { event.prevent_default() }

  // While the race is waiting, Space is left to press whichever button has the focus.
  if event.key == " " and game.phase is :ready | :paused { return }

  order = @listener.press(event, commands) else return
  if event.repeat { return }
  match order {
    :faster => {
      held_keys.hold(:faster)
      game.start()
    }
    :slower => held_keys.hold(:slower)
    :left => game.set_spin(:counterclockwise)
    :right => game.set_spin(:clockwise)
    :plug => game.change_plug()
    :next_load => game.next_load()
    :pause => game.toggle_pause()
    :restart => game.restart()
  }
}

pub fn key_up(event: KeyEvent) {
  key: KnobKey = match event.key {
    "ArrowUp" => :faster
    "ArrowDown" => :slower
    else => return
  }

  owed_rpm = held_keys.let_go(key)
  if game.phase == :running { game.set_speed(game.dial.speed + owed_rpm) }
}

// A key that's let go in another window is never reported.
task stop_on_leaving {
  loop {
    await Window.wait_for(["blur", "visibilitychange"])
    held_keys.forget()
    game.pause()
  }
}
