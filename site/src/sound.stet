// The machine's noises, which are all synthesized. They follow the game, and it knows nothing of
// them.
import browser
import storage
import ./game

live muted = storage.slot("muted", false)
pub live is_muted = @muted.value

var audio: AudioContext? = none

pub fn toggle() { @muted.set(not @is_muted) }

// A browser allows sound to begin only when a key or a mouse's button goes down, or a finger lifts.
pub action allow() {
  restart if running

  if @audio is none and window.supports("AudioContext") { @audio = AudioContext() }
  context = @audio else return
  if context.state != :running { await context.resume() }
}

task hum {
  run while game.phase == :running and not @is_muted

  // The hum is a chain of overlapping notes, so it dies away by itself when this task stops.
  loop {
    rpm = game.run.washer.drum.rpm.abs()
    if rpm > 5.0 and game.run.has_power() { play(70.0 + rpm, 70.0 + rpm, 0.3, 0.025, swell: 0.08) }
    await sleep(80ms)
  }
}

task thump {
  restart on game.run.stomps

  if game.run.stomps == 0 { return }
  loudness = 0.18 + 0.3 * game.run.washer.drum.strength_of(:gallop)
  match game.run.floor.surface_at(game.run.washer.pose.at) {
    :tile => play(170.0, 50.0, 0.14, loudness)
    :mat => play(90.0, 40.0, 0.14, loudness)
    :puddle => play(350.0, 1100.0, 0.1, loudness / 3.0)
  }
}

task click {
  restart on game.run.plug_changes

  if game.run.plug_changes > 0 { play(600.0, 1300.0, 0.12, 0.15) }
}

// This is the little tune that a washing machine plays when it's done.
task jingle {
  run while game.phase == :over and game.run.has_arrived()

  for pitch in [784.0, 1047.0, 988.0, 880.0, 784.0, 1047.0, 1319.0] {
    play(pitch, pitch, 0.4, 0.14)
    await sleep(150ms)
  }
}

// Plays a note that slides between two pitches, and takes `swell` seconds to reach its loudness.
fn play(from_hertz: F64, to_hertz: F64, seconds: F64, loudness: F64, swell: F64 = 0.005) {
  context = @audio else return
  if @is_muted or context.state != :running { return }

  Speaker.start(context, Note { from_hertz, to_hertz, seconds, loudness, swell })
}

pub data Note { from_hertz: F64, to_hertz: F64, seconds: F64, loudness: F64, swell: F64 }

// No test can hear the browser, so the notes go through a port, where a test can see them.
pub port Speaker {
  start(context: AudioContext, note: Note)
}

pub data WebAudio {}

pub WebAudio is Speaker {
  fn start(self, context: AudioContext, note: Note) {
    now = context.current_time
    tone = OscillatorNode(context, type: :triangle)
    tone.frequency.set_value_at_time(note.from_hertz, now)
    tone.frequency.exponential_ramp_to_value_at_time(note.to_hertz, now + note.seconds)
    volume = GainNode(context)
    volume.gain.set_value_at_time(0, now)
    volume.gain.linear_ramp_to_value_at_time(note.loudness, now + note.swell)
    volume.gain.exponential_ramp_to_value_at_time(0.001, now + note.seconds)
    tone.connect(volume)
    volume.connect(context.destination)
    tone.start(now)
    tone.stop(now + note.seconds)
  }
}
